import math { tau }
import ./crossings
import ./samples { backward, either_way, polygon, run_through, with_widths }

fn square_ending_at(x: F64, y: F64) -> List<Segment> {
  run_through([(0.0, 0.0), (50.0, 0.0), (50.0, 50.0), (0.0, 50.0), (x, y)])
}

test "a line is closed if it ends within 1 mm of its start" {
  expect is_closed(square_ending_at(0.0, 0.0)) and is_closed(square_ending_at(0.6, -0.8))
  expect not is_closed(square_ending_at(0.6, -0.801))
}

test "a line may be drawn in either direction" {
  square = with_widths(square_ending_at(0.5, -0.5), [1])
  expect not StitchingLine(square).is_clockwise() and StitchingLine(backward(square)).is_clockwise()
}

fn meets_itself(lines: [Segment]) -> Bool {
  crossings.meets_itself(StitchingLine(either_way(with_widths(lines, [1]))))
}

test "a line that crosses, touches or retraces itself is found" {
  bow = polygon([(0, 0), (200, 80), (200, 0), (0, 100)])
  pinched = polygon([(0, 0), (80, 0), (80, 80), (40, 0), (0, 80)])
  hourglass = polygon([(0, 0), (80, 0), (40, 40), (80, 80), (0, 80), (40, 40)])
  spur = polygon([(0, 0), (80, 0), (60, 0), (0, 80)])
  flat = polygon([(0, 0), (80, 0)])
  expect meets_itself(each(bow, pinched, hourglass, spur, flat))
}

const slips: List<F64> = [-0.7, -0.001, 0.0, 0.001, 0.3, 0.7]

test "a sliver is never a crossing, at a square corner or in the middle of a side" {
  (x, y) = (each(slips), each(slips))
  midway = run_through([(0.0, 0.0), (30.0, 0.0), (0.0, 40.0), (-30.0, 0.0), (x, y)])
  expect not meets_itself(each(square_ending_at(x, y), midway))
}

test "nor at a sharp point, where the ends cross several edges away" {
  (x, y) = (each(slips), each(slips))
  out = List.filled_by(101, i => (F64(i) * 3.0, 0.0))
  back = List.filled_by(101, i => (x + F64(100 - i) * 2.9, y + F64(100 - i) * 0.1))
  expect not meets_itself(run_through(out + back))
}

test "nor on a finely traced circle that goes a little too far" {
  radius = 20.0 + each(-0.3, 0.0, 0.3)
  corners = List.filled_by(1006, i => {
    (angle, reach) = (F64(i) * tau / 1000.0, 20.0 + (radius - 20.0) * F64(i) / 1000.0)
    (reach * angle.cos(), reach * angle.sin())
  })

  expect not meets_itself(run_through(corners))
}

test "a sliver doesn't excuse a real crossing, even one that passes through it" {
  bow = run_through([(0.0, 0.0), (200.0, 80.0), (200.0, 0.0), (0.0, 100.0), (0.0, 0.5)])
  eight = run_through([
    (0.3, 0.3),
    (40.0, 40.0),
    (40.0, -40.0),
    (-40.0, 40.0),
    (-40.0, -40.0),
    (-0.3, -0.3),
  ])
  spur = run_through([(0.0, 0.0), (90.0, 0.0), (70.0, 50.0), (50.0, 0.0), (0.5, 0.0)])
  flat = run_through([(0.0, 0.0), (90.0, 0.0), (0.0, 0.5)])
  expect meets_itself(each(bow, eight, spur, flat))
}
