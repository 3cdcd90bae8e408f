// Plane geometry. Every length is a whole number of micrometers, so that comparisons are exact.
// x runs to the right and y runs up, in the pattern and on the page alike.

pub const mm = 1000

pub data Point { x: Int, y: Int }
pub data Segment { from: Point, to: Point }

// A rectangle includes its edges.
pub data Rect { left: Int, bottom: Int, right: Int, top: Int }

pub fn point(x: Int, y: Int) -> Point { Point { x, y } }

pub fn Point.moved(self, dx: Int, dy: Int) -> Point { point(@x + dx, @y + dy) }

pub fn segment(from: Point, to: Point) -> Segment { Segment { from, to } }

// Rounds down.
pub fn Segment.length(self) -> Int {
  (dx, dy) = (@to.x - @from.x, @to.y - @from.y)
  (dx * dx + dy * dy).isqrt()
}

pub fn Segment.bounds(self) -> Rect {
  Rect {
    left: min(@from.x, @to.x),
    bottom: min(@from.y, @to.y),
    right: max(@from.x, @to.x),
    top: max(@from.y, @to.y),
  }
}

pub fn Rect.width(self) -> Int { @right - @left }

pub fn Rect.height(self) -> Int { @top - @bottom }

pub fn Rect.has(self, at: Point) -> Bool { @left <= at.x <= @right and @bottom <= at.y <= @top }

pub fn Rect.center(self) -> Point { point(@left + @width() / 2, @bottom + @height() / 2) }

pub fn Rect.edges(self) -> List<Segment> {
  corners = [point(@left, @bottom), point(@right, @bottom), point(@right, @top), point(@left, @top)]
  List.filled_by(4, i => segment(corners[i], corners[(i + 1) % 4]))
}

fn Rect.union(self, other: Rect) -> Rect {
  Rect {
    left: min(@left, other.left),
    bottom: min(@bottom, other.bottom),
    right: max(@right, other.right),
    top: max(@top, other.top),
  }
}

// Returns the smallest rectangle around the lines.
pub fn bounds(lines: [Segment]) -> Rect {
  require lines.size > 0
  claim every line in lines { result.has(line.from) and result.has(line.to) }

  var around = lines[0].bounds()
  for line in lines { around = around.union(line.bounds()) }
  around
}

// Divides, and rounds to the nearest whole number.
pub fn divide_rounded(dividend: Int, divisor: Int) -> Int {
  require divisor > 0
  claim 2 * (result * divisor - dividend).abs() <= divisor

  (2 * dividend + divisor).floor_div(2 * divisor)
}
