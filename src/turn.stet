// The rotations that a piece is tried in.
import ./geometry { Point, Segment, point, segment }

// Counterclockwise turns, with the plainest first, since the first wins a tie. A half turn more
// would only put the same sheets upside down.
//
// Each row is a right triangle with whole sides, within 0.05 degrees of its name. So its cosine and
// sine are exact fractions, and it can't stretch a piece as rounded ones would.
pub table Turn | degrees: Int | cos: Int | sin: Int | hypotenuse: Int {
  upright      | 0            | 1        | 0        | 1
  by_90        | 90           | 0        | 1        | 1
  by_45        | 45           | 697      | 696      | 985
  by_135       | 135          | -696     | 697      | 985
  by_30        | 30           | 780      | 451      | 901
  by_60        | 60           | 451      | 780      | 901
  by_120       | 120          | -451     | 780      | 901
  by_150       | 150          | -780     | 451      | 901
  by_15        | 15           | 1419     | 380      | 1469
  by_75        | 75           | 380      | 1419     | 1469
  by_105       | 105          | -380     | 1419     | 1469
  by_165       | 165          | -1419    | 380      | 1469
}

// Where the turn takes a point before any rounding, multiplied by the hypotenuse.
spec fn Turn.exact_x(self, at: Point) -> Int { at.x * @cos - at.y * @sin }
spec fn Turn.exact_y(self, at: Point) -> Int { at.x * @sin + at.y * @cos }

pub fn Turn.point(self, at: Point) -> Point {
  // Rounding moves each coordinate by at most half a micrometer.
  claim 2 * (result.x * @hypotenuse - @exact_x(at)).abs() <= @hypotenuse
  claim 2 * (result.y * @hypotenuse - @exact_y(at)).abs() <= @hypotenuse

  point(
    geometry.divide_rounded(at.x * @cos - at.y * @sin, @hypotenuse),
    geometry.divide_rounded(at.x * @sin + at.y * @cos, @hypotenuse),
  )
}

pub fn Turn.segment(self, line: Segment) -> Segment { segment(@point(line.from), @point(line.to)) }

// Any two points stay as far apart as they were.
pub proof fn never_scales(turn: Turn, a: Point, b: Point) {
  spec dx = turn.exact_x(b) - turn.exact_x(a)
  spec dy = turn.exact_y(b) - turn.exact_y(a)
  spec squared_distance = (b.x - a.x) * (b.x - a.x) + (b.y - a.y) * (b.y - a.y)
  claim dx * dx + dy * dy == squared_distance * turn.hypotenuse * turn.hypotenuse
}

// Any triangle keeps its signed area, which a mirror would negate.
pub proof fn never_mirrors(turn: Turn, a: Point, b: Point, c: Point) {
  spec turned_area = (turn.exact_x(b) - turn.exact_x(a)) * (turn.exact_y(c) - turn.exact_y(a))
    - (turn.exact_y(b) - turn.exact_y(a)) * (turn.exact_x(c) - turn.exact_x(a))
  spec area = (b.x - a.x) * (c.y - a.y) - (b.y - a.y) * (c.x - a.x)
  claim turned_area == area * turn.hypotenuse * turn.hypotenuse
}

test "each turn is counterclockwise, by the angle that it's named for" {
  turn = each(Turn.all)
  tip = turn.point(point(1_000_000, 0))
  expect (F64(tip.y).atan2(F64(tip.x)).to_degrees() - F64(turn.degrees)).abs() < 0.05
}
