import ./samples { backward, run_through, with_widths }

pub fn square_ending_at(x: F64, y: F64) -> List<Segment> {
  run_through([(0.0, 0.0), (50.0, 0.0), (50.0, 50.0), (0.0, 50.0), (x, y)])
}

test "a line is closed if it ends within 1 mm of its start" {
  expect is_closed(square_ending_at(0.0, 0.0)) and is_closed(square_ending_at(0.6, -0.8))
  expect not is_closed(square_ending_at(0.6, -0.801))
}

test "a line may be drawn in either direction" {
  square = with_widths(square_ending_at(0.5, -0.5), [1])
  expect not StitchingLine(square).is_clockwise() and StitchingLine(backward(square)).is_clockwise()
}
