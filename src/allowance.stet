// Draws the cutting lines of a stitching line. Each edge has a band on its outside, and one line is
// led along all the bands' outer sides and around the corners between them. That line has loops
// wherever bands overlap, so the cutting lines are the boundary of all that it winds around.
import ./boundary
import ./corner { Corner }
import ./geometry { Point, Segment, closed_line }
import ./stitching { StitchingLine }

// The line mustn't meet itself, as the module crossings judges.
pub fn cutting_lines(take drawn: StitchingLine) -> List<List<Segment>> {
  claim boundary.is_sound(result)

  stitched = drawn.counterclockwise()
  var path = List<Point>(), patches = List<List<Segment>>()
  for position, part in stitched.parts {
    if not part.is_edge() { continue }
    corner = Corner(stitched, position)
    turn = corner.path()
    path += turn
    if corner.has_sliver { patches.push(corner.patch(turn)) }
  }

  boundary.of([closed_line(path)] + patches + [stitched.index.lines])
}
