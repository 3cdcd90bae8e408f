// Draws the cutting lines of a stitching line. Each edge has a band on its outside, and one line is
// led along all the bands' outer sides and around the corners between them. That line has loops
// wherever bands overlap, so the cutting lines are the boundary of all that it winds around.
import vectors { Vec2, vec2 }
import ./band { BandEnd, heading, right_of, slack }
import ./boundary
import ./curves { vector }
import ./geometry { Point, Segment, closed_line }
import ./slit
import ./stitching { Side, StitchingLine }

// The line mustn't meet itself, as the module crossings judges.
pub fn cutting_lines(take drawn: StitchingLine) -> List<List<Segment>> {
  claim boundary.is_sound(result)

  stitched = drawn.counterclockwise()
  var path = List<Point>(), patches = List<List<Segment>>()
  for position, part in stitched.parts {
    if not part.is_edge() { continue }
    corner = Corner(stitched, position)
    turn = corner.path()
    path += turn
    if corner.has_sliver { patches.push(corner.patch(turn)) }
  }

  boundary.of([closed_line(path)] + patches + [stitched.index.lines])
}

// Where one edge's band ends and the next one's begins. Both ends are measured from `origin`, and
// their bases are the same, except at a sliver.
type Corner {
  origin: Point,
  before: BandEnd,
  after: BandEnd,
  arriving: Side,
  leaving: Side,
  is_before_wider: Bool,  // It's true in a tie.
  is_outward: Bool,
  has_sliver: Bool,
  reach: F64,  // How far a band may be extended.
}

// Returns the corner after the edge at `position`. The piece has to be on the line's left.
fn Corner.new(stitched: StitchingLine, position: Int) -> Corner {
  (first, second) = (stitched.part(position), stitched.part(stitched.next_edge(position)))
  (toward, away) = (heading(first.line), heading(second.line))
  base = vector(second.line.from) - vector(first.line.to)
  before = BandEnd {
    base: vec2(0.0, 0.0),
    outer: right_of(toward) * F64(first.width),
    heading: toward,
  }

  after = BandEnd { base, outer: base + right_of(away) * F64(second.width), heading: -away }
  (arriving, leaving) = stitched.sides_after(position)

  Corner {
    origin: first.line.to,
    before,
    after,
    arriving,
    leaving,
    is_before_wider: before.width() >= after.width(),
    is_outward: stitched.is_outward_after(position),
    has_sliver: not stitched.part(position + 1).is_edge(),
    reach: F64(2 * max(first.width, second.width)),
  }
}

fn Corner.place(self, at: Vec2<F64>) -> Point { @origin.moved(rounded(at.x), rounded(at.y)) }

fn rounded(length: F64) -> Int { length.round().to_int() else panic("a corner is finite") }

// Leads from one band's outer side to the next's. Where they overlap, it goes in to the stitching
// line and out again, along both their ends.
fn Corner.path(self) -> List<Point> {
  base = if @is_before_wider { @before.base } else { @after.base }
  overlap: List<Vec2<F64>> = [@before.outer, base, @after.outer]
  (@extension() else @across_slit() else @step() else overlap).map(at => @place(at))
}

// Covers a sliver's corner. Where the ends overshoot, its path alone can leave out part of a band.
fn Corner.patch(self, path: [Point]) -> List<Segment> {
  closed_line(path + [@place(@after.base), @origin])
}

// Returns none if there's no slit.
fn Corner.across_slit(self) -> List<Vec2<F64>>? {
  if not @has_sliver { return none }
  if @is_before_wider {
    slit.find(@before, @after, @leaving, @origin)?.path().reversed()
  } else {
    slit.find(@after, @before, @arriving, @origin)?.path()
  }
}

// At an outward corner, both outer sides are extended until they meet, or as far as they may reach.
// Returns none if extending can't make them meet.
fn Corner.extension(self) -> List<Vec2<F64>>? {
  if not @is_outward { return none }

  closing_in = @after.heading.cross(@before.heading)
  if closing_in <= 0.0 {
    if @before.heading.dot(@after.heading) <= 0.0 { return none }
    return [@before.extended(@reach), @after.extended(@reach)]  // They run on side by side.
  }

  apart = @after.outer - @before.outer
  first = @after.heading.cross(apart) / closing_in
  second = @before.heading.cross(apart) / closing_in
  if min(first, second) < -slack { return none }
  if max(first, second) <= @reach { return [@before.extended(first)] }
  [@before.extended(min(first, @reach)), @after.extended(min(second, @reach))]
}

// The band that stands further out ends square, and the other runs up to it. Returns none if it's
// there already.
fn Corner.step(self) -> List<Vec2<F64>>? {
  outward = right_of(@before.heading - @after.heading)
  if (@before.outer - @after.outer).dot(outward) >= 0.0 {
    [@before.outer, try @run_up(@after, @before)]
  } else {
    [try @run_up(@before, @after), @after.outer]
  }
}

fn Corner.run_up(self, narrower: BandEnd, wider: BandEnd) -> Vec2<F64>? {
  facing = -narrower.heading.dot(wider.heading)
  if facing <= 0.0 { return none }

  // At an inward corner, there's only ever a sliver to get across.
  limit = 2.0 * @after.base.length() + if @is_outward { @reach } else { 0.0 }
  distance = (narrower.outer - wider.base).dot(wider.heading) / facing
  if -slack <= distance <= limit + slack { narrower.extended(distance) } else { none }
}
