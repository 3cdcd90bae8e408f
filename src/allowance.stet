// Draws the cutting lines of a stitching line. Each edge has a band on its outside, and one line is
// led along all the bands' outer sides and around the corners between them. That line has loops
// wherever bands overlap, so the cutting lines are the boundary of all that it winds around.
import vectors { Vec2, vec2 }
import ./boundary
import ./curves { vector }
import ./geometry { Point, Segment, closed_line, segment }
import ./stitching { Part, StitchingLine }

// A band that's this many micrometers past a place counts as ending at it. Otherwise, rounding
// could open a crack between two bands that only just overlap.
const slack = 2.0

// A slit may widen by this much from its sliver, since a sliver or an arc tilts its sides a little.
// Anything that opens wider is the notch of an ordinary inward corner.
const slit_flare = F64(2 * stitching.longest_sliver)

// The line mustn't meet itself, as the module crossings judges.
pub fn cutting_lines(take drawn: StitchingLine) -> List<List<Segment>> {
  claim boundary.is_sound(result)

  stitched = drawn.counterclockwise()
  edges = stitched.parts.filter(part => part.is_edge())
  var path = List<Point>(), patches = List<List<Segment>>()
  for i, is_outward in stitched.outward_corners() {
    corner = Corner(edges[i], edges[(i + 1) % edges.size], is_outward)
    turn = corner.path(edges, i)
    path += turn
    if corner.is_sliver() { patches.push(corner.patch(turn)) }
  }

  boundary.of([closed_line(path)] + patches + [stitched.index.lines])
}

// One end of a band. It runs from `base` on the stitching line to `outer`, and `heading` is the
// unit vector that the band would be extended along.
data BandEnd { base: Vec2<F64>, outer: Vec2<F64>, heading: Vec2<F64> }

fn BandEnd.width(self) -> F64 { (@outer - @base).length() }

// How far a place is beyond the band's end.
fn BandEnd.gap_to(self, at: Vec2<F64>) -> F64 { (at - @base).dot(@heading) }

fn BandEnd.extended(self, by: F64) -> Vec2<F64> { @outer + @heading * by }

// The two bands' ends are measured from `origin`, which keeps them precise far from zero. Their
// bases are the same, except at a sliver.
data Corner { origin: Point, before: BandEnd, after: BandEnd, is_outward: Bool, reach: F64 }

fn Corner.new(before: Part, after: Part, is_outward: Bool) -> Corner {
  (arriving, leaving) = (heading(before.line), heading(after.line))
  base = vector(after.line.from) - vector(before.line.to)
  Corner {
    origin: before.line.to,
    before: BandEnd {
      base: vec2(0.0, 0.0),
      outer: right_of(arriving) * F64(before.width),
      heading: arriving,
    },
    after: BandEnd { base, outer: base + right_of(leaving) * F64(after.width), heading: -leaving },
    is_outward,
    reach: F64(2 * max(before.width, after.width)),
  }
}

fn Corner.is_sliver(self) -> Bool { @before.base != @after.base }

fn heading(line: Segment) -> Vec2<F64> {
  (vector(line.to) - vector(line.from)).normalize() else panic("an edge has a length")
}

fn right_of(ahead: Vec2<F64>) -> Vec2<F64> { vec2(ahead.y, -ahead.x) }

fn Corner.place(self, at: Vec2<F64>) -> Point { @origin.moved(rounded(at.x), rounded(at.y)) }

fn rounded(length: F64) -> Int { length.round().to_int() else panic("a corner is finite") }

// Leads from one band's outer side to the next's. Where they overlap, it goes in to the stitching
// line and out again, along both their ends. This is the corner that follows `edges[position]`.
fn Corner.path(self, edges: [Part], position: Int) -> List<Point> {
  overlap: List<Vec2<F64>> = [@before.outer, @by_width().0.base, @after.outer]
  (@extension() else @across_slit(edges, position) else @step() else overlap).map(at => @place(at))
}

// The wider band's end comes first.
fn Corner.by_width(self) -> (BandEnd, BandEnd) {
  if @before.width() >= @after.width() { (@before, @after) } else { (@after, @before) }
}

// Covers a sliver's corner. Where the ends overshoot, its path alone can leave out part of a band.
fn Corner.patch(self, path: [Point]) -> List<Segment> {
  closed_line(path + [@place(@after.base), @origin])
}

// At a square inward corner, a sliver can leave a slit between the wider band's end and the
// stitching line. This path takes that in. Returns none if there's no slit.
fn Corner.across_slit(self, edges: [Part], position: Int) -> List<Vec2<F64>>? {
  if not @is_sliver() { return none }

  (wider, narrower) = @by_width()
  up = try (wider.outer - wider.base).normalize()
  wall = @wall_of_slit(edges, position, up)
  mouth = try wall.last()

  var path: List<Vec2<F64>> = [narrower.outer, narrower.base]
  path += wall.map(at => at + wider.heading * slack)

  // The band's outer side runs on to the wall's end, or else the path crosses to the band's end.
  short_by = (wider.outer - mouth).dot(up)
  if short_by > slack or wider.gap_to(mouth) < 0.0 {
    path.extend([wider.outer - up * short_by, wider.outer])
  }

  if wider == @before { path.reversed() } else { path }
}

// Follows the stitching line up the slit, until it turns away or has passed the wider band.
fn Corner.wall_of_slit(self, edges: [Part], position: Int, up: Vec2<F64>) -> List<Vec2<F64>> {
  (wider, sliver) = (@by_width().0, @after.base.length())
  var wall = List<Vec2<F64>>()
  for step in 0..edges.size {
    line = if wider == @before {
      edges[(position + 1 + step) % edges.size].line
    } else {
      edges[(position - step).floor_mod(edges.size)].line.reversed()
    }

    (along, from) = (heading(line), vector(line.from) - vector(@origin))
    if along.dot(up) <= along.dot(wider.heading).abs() { break }

    needed = (wider.outer - from).dot(up) / along.dot(up)
    end = from + along * min(F64(line.length()), needed)
    if needed <= 0.0 or wider.gap_to(end) < -sliver - slit_flare { break }

    // It opens into a notch, so only the part that would be shut without the sliver is a slit.
    if wider.gap_to(end) > sliver + slit_flare {
      while wall.last() is some(at) and wider.gap_to(at) > sliver { wall.truncate(wall.size - 1) }
      break
    }

    wall.push(end)
  }

  wall
}

// At an outward corner, both outer sides are extended until they meet, or as far as they may reach.
// Returns none if extending can't make them meet.
fn Corner.extension(self) -> List<Vec2<F64>>? {
  if not @is_outward { return none }

  closing_in = @after.heading.cross(@before.heading)
  if closing_in <= 0.0 {
    if @before.heading.dot(@after.heading) <= 0.0 { return none }
    return [@before.extended(@reach), @after.extended(@reach)]  // They run on side by side.
  }

  apart = @after.outer - @before.outer
  first = @after.heading.cross(apart) / closing_in
  second = @before.heading.cross(apart) / closing_in
  if min(first, second) < -slack { return none }
  if max(first, second) <= @reach { return [@before.extended(first)] }
  [@before.extended(min(first, @reach)), @after.extended(min(second, @reach))]
}

// The band that stands further out ends square, and the other runs up to it. Returns none if it's
// there already.
fn Corner.step(self) -> List<Vec2<F64>>? {
  outward = right_of(@before.heading - @after.heading)
  if (@before.outer - @after.outer).dot(outward) >= 0.0 {
    [@before.outer, try @run_up(@after, @before)]
  } else {
    [try @run_up(@before, @after), @after.outer]
  }
}

fn Corner.run_up(self, narrower: BandEnd, wider: BandEnd) -> Vec2<F64>? {
  facing = -narrower.heading.dot(wider.heading)
  if facing <= 0.0 { return none }

  // At an inward corner, there's only ever a sliver to get across.
  limit = 2.0 * @after.base.length() + if @is_outward { @reach } else { 0.0 }
  distance = (narrower.outer - wider.base).dot(wider.heading) / facing
  if -slack <= distance <= limit + slack { narrower.extended(distance) } else { none }
}
