// Measures a closed line in plain floats, by trying every part of it. It uses none of the program's
// geometry. Lengths are millimeters.
import vectors { vec2 }
import ./geometry { Point, Segment }
import ./viewer { Line, Place }

pub fn place(at: Point) -> Place { vec2(F64(at.x), F64(at.y)) / 1000.0 }

pub fn lines_of(segments: [Segment]) -> List<Line> {
  segments.map(line => Line { from: place(line.from), to: place(line.to) })
}

// Returns places all along the lines, including their ends.
pub fn places_on(lines: [Line]) -> List<Place> {
  lines.flat_map(line => [0.0, 0.03, 0.3, 0.5, 0.8, 1.0].map(t => line.from.mix(line.to, t)))
}

// Returns places all over the box around the lines.
pub fn places_among(lines: [Line]) -> List<Place> {
  var low = lines[0].from, high = lines[0].from
  for line in lines {
    low = low.min(line.to)
    high = high.max(line.to)
  }

  List.filled_by(
    144,
    i => low + (high - low).times(vec2(F64(i % 12) + 0.5, F64(i / 12) + 0.5)) / 12.0,
  )
}

// Whether a place is inside the outer line and no enclosed one, or within `tolerance` of a line.
pub fn holds(around: [Line], at: Place, tolerance: F64) -> Bool {
  passed = around.count(line => {
    (line.from.y > at.y) != (line.to.y > at.y)
      and at.x < line.from.mix(line.to, (at.y - line.from.y) / (line.to.y - line.from.y)).x
  })

  passed % 2 == 1 or around.any(line => line.distance_to(at) <= tolerance)
}

fn straddles(line: Line, other: Line) -> Bool {
  along = line.to - line.from
  along.cross(other.from - line.from) * along.cross(other.to - line.from) < -1e-18
}

// Splits a list of closed lines into each of them.
pub fn loops_of(lines: [Line]) -> List<List<Line>> {
  var loops = List<List<Line>>(), first = 0
  for i, line in lines {
    if line.to != lines[first].from { continue }
    loops.push(copy lines[first..i + 1])
    first = i + 1
  }

  expect first == lines.size
  loops
}

pub fn area(around: [Line]) -> F64 {
  around.sum(line => (line.from - around[0].from).cross(line.to - around[0].from)).abs() / 2.0
}

// Expects closed lines, none of which crosses or touches itself or another.
pub fn check_simple(lines: [Line]) {
  expect not lines.is_empty()
  for around in loops_of(lines) {
    expect around.size >= 3
    for i in 1..around.size { expect around[i - 1].to == around[i].from }
  }

  for line in lines {
    expect lines.count(other => line.distance_to(other.from) < 0.0001) == 2
    expect not lines.any(other => straddles(line, other) and straddles(other, line))
  }
}
