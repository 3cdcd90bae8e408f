// Leads a line around one corner of the stitching line, from one band's outer side to the next's.
import vectors { Vec2, vec2 }
import ./band { BandEnd, heading, right_of, slack }
import ./curves { vector }
import ./geometry { Point, Segment, closed_line }
import ./slit { Slit }
import ./stitching { CornerSide, StitchingLine }

// Where one edge's band ends and the next one's begins. Both ends are measured from `origin`, and
// their bases are the same, except at a sliver.
pub type Corner {
  origin: Point,
  before: BandEnd,
  after: BandEnd,
  arriving: CornerSide,
  leaving: CornerSide,
  is_before_wider: Bool,  // It's true in a tie.
  is_outward: Bool,
  pub readonly has_sliver: Bool,
  reach: F64,  // How far a band may be extended.
}

// Returns the corner after the edge at `position`. The piece has to be on the line's left.
pub fn Corner.new(stitched: StitchingLine, position: Int) -> Corner {
  (first, second) = (stitched.part(position), stitched.part(stitched.next_edge(position)))
  (toward, away) = (heading(first.line), heading(second.line))
  base = vector(second.line.from) - vector(first.line.to)
  before = BandEnd {
    base: vec2(0.0, 0.0),
    outer: right_of(toward) * F64(first.width),
    heading: toward,
  }

  after = BandEnd { base, outer: base + right_of(away) * F64(second.width), heading: -away }
  (arriving, leaving) = stitched.sides_after(position)

  Corner {
    origin: first.line.to,
    before,
    after,
    arriving,
    leaving,
    is_before_wider: before.width() >= after.width(),
    is_outward: stitched.is_outward_after(position),
    has_sliver: not stitched.part(position + 1).is_edge(),
    reach: F64(2 * max(first.width, second.width)),
  }
}

// The ways that two bands can be joined.
type CornerKind =
  | extended(tips: List<Vec2<F64>>)          // The outer sides run on, to meet or to be cut off.
  | slit(Slit)                               // A sliver has opened a slit, which is filled.
  | stepped(from: Vec2<F64>, to: Vec2<F64>)  // One band ends square, and the other runs up to it.
  | overlapping                              // The bands already cover the corner.

fn Corner.kind(self) -> CornerKind {
  if @extended_tips() is some(tips) { return :extended(tips) }

  // This comes before a step, which might only get across the slit's foot.
  if @find_slit() is some(found) { return :slit(found) }
  if @step() is some((from, to)) { return :stepped(from, to) }
  :overlapping
}

pub fn Corner.path(self) -> List<Point> {
  places: List<Vec2<F64>> = match @kind() {
    :extended(tips) => tips
    :slit(found) => if @is_before_wider { found.path().reversed() } else { found.path() }
    :stepped(from, to) => [from, to]

    // Going in to the stitching line and out again, along both ends, keeps both bands whole.
    :overlapping => [
      @before.outer,
      if @is_before_wider { @before.base } else { @after.base },
      @after.outer,
    ]
  }

  places.map(at => @place(at))
}

// Covers a sliver's corner. Where the ends overshoot, its path alone can leave out part of a band.
pub fn Corner.patch(self, path: [Point]) -> List<Segment> {
  closed_line(path + [@place(@after.base), @origin])
}

fn Corner.place(self, at: Vec2<F64>) -> Point { @origin.moved(rounded(at.x), rounded(at.y)) }

fn rounded(length: F64) -> Int { length.round().to_int() else panic("a corner is finite") }

// At an outward corner, both outer sides are extended until they meet, or as far as they may reach.
// Returns none if extending can't make them meet.
fn Corner.extended_tips(self) -> List<Vec2<F64>>? {
  if not @is_outward { return none }

  // Sides that don't close in never meet. At a needle's point they head the same way, and so run on
  // side by side. Otherwise they're in line, and there's no point to extend.
  closing_in = @after.heading.cross(@before.heading)
  if closing_in <= 0.0 {
    if @before.heading.dot(@after.heading) <= 0.0 { return none }
    return [@before.extended(@reach), @after.extended(@reach)]
  }

  // These are how far each has to go. If the widths differ too much for so gentle a bend, one would
  // have to go backward.
  apart = @after.outer - @before.outer
  first = @after.heading.cross(apart) / closing_in
  second = @before.heading.cross(apart) / closing_in
  if min(first, second) < -slack { return none }

  if max(first, second) <= @reach { return [@before.extended(first)] }
  [@before.extended(min(first, @reach)), @after.extended(min(second, @reach))]
}

// A slit runs up the narrower band's side of the corner.
fn Corner.find_slit(self) -> Slit? {
  if not @has_sliver { return none }
  if @is_before_wider {
    slit.find(@before, @after, @leaving, @origin)
  } else {
    slit.find(@after, @before, @arriving, @origin)
  }
}

// The band that stands further out ends square, and the other runs up to it. At a sliver, that
// needn't be the wider one. Returns the two ends of the step between them.
fn Corner.step(self) -> (Vec2<F64>, Vec2<F64>)? {
  outward = right_of(@before.heading - @after.heading)
  if (@before.outer - @after.outer).dot(outward) >= 0.0 {
    (@before.outer, try @run_up(@after, @before))
  } else {
    (try @run_up(@before, @after), @after.outer)
  }
}

// Returns where the lower band's outer side reaches the higher band's end.
fn Corner.run_up(self, lower: BandEnd, higher: BandEnd) -> Vec2<F64>? {
  // At a corner that's square or sharper, it doesn't head toward that end.
  facing = -lower.heading.dot(higher.heading)
  if facing <= 0.0 { return none }

  // If the distance is negative, the bands overlap already. At an inward corner, there's only ever
  // a sliver to get across.
  limit = 2.0 * @after.base.length() + if @is_outward { @reach } else { 0.0 }
  distance = (lower.outer - higher.base).dot(higher.heading) / facing
  if -slack <= distance <= limit + slack { lower.extended(distance) } else { none }
}
