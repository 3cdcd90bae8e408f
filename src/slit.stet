// At a square inward corner, the wider band's end lies along the other side of the corner, which is
// called the wall here. A sliver can hold the two apart, and so open a slit through the allowance.
import vectors { Vec2 }
import ./band { BandEnd, heading, slack }
import ./curves { vector }
import ./geometry { Point }
import ./stitching { CornerSide, longest_sliver }

// A slit may widen by this much from its sliver, since a sliver or an arc tilts its sides a little.
// Anything that opens wider is the notch of an ordinary inward corner.
const flare = F64(2 * longest_sliver)

// `up` is the unit vector along the wider band's end, away from the stitching line. `wall` has the
// end of each edge that's beside the slit, from its foot to its mouth.
pub type Slit { wider: BandEnd, narrower: BandEnd, up: Vec2<F64>, wall: List<Vec2<F64>> }

// Takes the bands at a sliver, which are measured from `origin`, and the narrower one's side of the
// corner. Returns none if there's no slit.
pub fn find(wider: BandEnd, narrower: BandEnd, side: CornerSide, origin: Point) -> Slit? {
  up = try (wider.outer - wider.base).normalize()  // With no allowance, there's nothing to slit.
  sliver = (wider.base - narrower.base).length()

  var wall = List<Vec2<F64>>()
  for edge in copy side {
    // An edge that's 45 degrees or more from the band's end has turned away from the slit.
    along = heading(edge)
    if along.dot(up) <= along.dot(wider.heading).abs() { break }

    // The slit ends where the wall comes level with the band's outer side.
    from = vector(edge.from) - vector(origin)
    to_level = (wider.outer - from).dot(up) / along.dot(up)
    if to_level <= 0.0 { break }

    // An edge that leans well into the band leaves no gap beside it.
    end = from + along * min(F64(edge.length()), to_level)
    if wider.gap_to(end) < -sliver - flare { break }

    // One that leans well away opens a notch, and then the only slit is the part at its foot that
    // would be shut without the sliver.
    if wider.gap_to(end) > sliver + flare {
      while wall.last() is some(at) and wider.gap_to(at) > sliver { wall.truncate(wall.size - 1) }
      break
    }

    wall.push(end)
  }

  if wall.is_empty() { none } else { Slit { wider, narrower, up, wall } }
}

// Leads from the narrower band's outer side to the wider one's, around the slit, which fills it.
pub fn Slit.path(self) -> List<Vec2<F64>> {
  // It keeps just behind the wall, so that rounding can't leave a crack along it.
  var path: List<Vec2<F64>> = [@narrower.outer, @narrower.base]
  path += @wall.map(at => at + @wider.heading * slack)

  // The band's outer side can run straight on to a mouth that's level with it, and beyond its end.
  // From any other, that would cut across the band or add to it, so the path goes by its end.
  mouth = @wall[@wall.size - 1]
  short_by = (@wider.outer - mouth).dot(@up)
  if short_by > slack or @wider.gap_to(mouth) < 0.0 {
    path.extend([@wider.outer - @up * short_by, @wider.outer])
  }

  path
}
