// Plane geometry. Every length is a whole number of micrometers, so that comparisons are exact.
// x runs to the right and y runs up, in the pattern and on the page alike.

pub const mm = 1000

pub data Point { x: Int, y: Int }
pub data Segment { from: Point, to: Point }

// A rectangle includes its edges.
pub data Rect { left: Int, bottom: Int, right: Int, top: Int }

pub fn point(x: Int, y: Int) -> Point { Point { x, y } }

pub fn Point.moved(self, dx: Int, dy: Int) -> Point { point(@x + dx, @y + dy) }

pub fn Point.is_near(self, other: Point, distance: Int) -> Bool {
  apart = segment(self, other)
  apart.dot(apart) <= distance * distance
}

pub fn segment(from: Point, to: Point) -> Segment { Segment { from, to } }

// Joins each corner to the next, and the last to the first.
pub fn closed_line(corners: [Point]) -> List<Segment> {
  claim is_unbroken(result)

  List.filled_by(corners.size, i => segment(corners[i], corners[(i + 1) % corners.size]))
}

// Whether each line starts where the one before it ends, and the first where the last does.
pub spec fn is_unbroken(lines: [Segment]) -> Bool {
  every i, line in lines {
    line.from == lines[if i == 0 { lines.size - 1 } else { i - 1 }].to
  }
}

// Twice the area that a run of lines encloses. It's negative if they run clockwise.
pub fn twice_area(lines: [Segment]) -> i128 {
  var total = i128(0)
  for line in lines { total += line.side_of(lines[0].from) }
  total
}

pub fn Segment.reversed(self) -> Segment { segment(@to, @from) }

// It's positive if `other` heads to the left of this line's heading, and 0 if they're parallel.
pub fn Segment.cross(self, other: Segment) -> Int {
  (@to.x - @from.x) * (other.to.y - other.from.y) - (@to.y - @from.y) * (other.to.x - other.from.x)
}

// It's positive if the two headings are less than a right angle apart.
pub fn Segment.dot(self, other: Segment) -> Int {
  (@to.x - @from.x) * (other.to.x - other.from.x) + (@to.y - @from.y) * (other.to.y - other.from.y)
}

// It's positive for a point on the line's left, and 0 for one that's in line with it.
pub fn Segment.side_of(self, at: Point) -> Int { @cross(segment(@from, at)) }

// Whether some point of the line is within `distance` of `at`.
pub fn Segment.is_near(self, at: Point, distance: Int) -> Bool {
  along = @dot(segment(@from, at))
  if along <= 0 { return @from.is_near(at, distance) }
  if along >= @dot(self) { return @to.is_near(at, distance) }
  aside = i128(@side_of(at))
  aside * aside <= i128(distance * distance) * @dot(self)
}

// Whether the lines cross, or come within `distance` of each other.
pub fn Segment.meets(self, other: Segment, distance: Int) -> Bool {
  (@separates(other.from, other.to) and other.separates(@from, @to))
    or @is_near(other.from, distance)
    or @is_near(other.to, distance)
    or other.is_near(@from, distance)
    or other.is_near(@to, distance)
}

fn Segment.separates(self, a: Point, b: Point) -> Bool {
  @side_of(a).sign() * @side_of(b).sign() < 0
}

// Rounds down.
pub fn Segment.length(self) -> Int {
  (dx, dy) = (@to.x - @from.x, @to.y - @from.y)
  (dx * dx + dy * dy).isqrt()
}

pub fn Segment.bounds(self) -> Rect {
  Rect {
    left: min(@from.x, @to.x),
    bottom: min(@from.y, @to.y),
    right: max(@from.x, @to.x),
    top: max(@from.y, @to.y),
  }
}

pub fn Rect.width(self) -> Int { @right - @left }

pub fn Rect.height(self) -> Int { @top - @bottom }

pub fn Rect.has(self, at: Point) -> Bool { @left <= at.x <= @right and @bottom <= at.y <= @top }

// Whether it reaches past `inner` on all four sides.
pub fn Rect.surrounds(self, inner: Rect) -> Bool {
  @left < inner.left and @bottom < inner.bottom and @right > inner.right and @top > inner.top
}

pub fn Rect.center(self) -> Point { point(@left + @width() / 2, @bottom + @height() / 2) }

pub fn Rect.edges(self) -> List<Segment> {
  corners = [point(@left, @bottom), point(@right, @bottom), point(@right, @top), point(@left, @top)]
  List.filled_by(4, i => segment(corners[i], corners[(i + 1) % 4]))
}

pub fn Rect.grown(self, by: Int) -> Rect {
  Rect { left: @left - by, bottom: @bottom - by, right: @right + by, top: @top + by }
}

pub fn Rect.union(self, other: Rect) -> Rect {
  Rect {
    left: min(@left, other.left),
    bottom: min(@bottom, other.bottom),
    right: max(@right, other.right),
    top: max(@top, other.top),
  }
}

// Returns the smallest rectangle around the lines.
pub fn bounds(lines: [Segment]) -> Rect {
  require lines.size > 0
  claim every line in lines { result.has(line.from) and result.has(line.to) }

  var around = lines[0].bounds()
  for line in lines { around = around.union(line.bounds()) }
  around
}

// Divides, and rounds to the nearest whole number.
pub fn divide_rounded(dividend: Int, divisor: Int) -> Int {
  require divisor > 0
  claim 2 * (result * divisor - dividend).abs() <= divisor

  (2 * dividend + divisor).floor_div(2 * divisor)
}
