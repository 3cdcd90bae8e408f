// Measures a closed line in plain floats, by trying every part of it. It uses none of the program's
// geometry. Lengths are millimeters.
import vectors { vec2 }
import ./geometry { Point, Segment }
import ./viewer { Line, Place }

pub fn place(at: Point) -> Place { vec2(F64(at.x), F64(at.y)) / 1000.0 }

pub fn lines_of(segments: [Segment]) -> List<Line> {
  segments.map(line => Line { from: place(line.from), to: place(line.to) })
}

// Returns places all along the lines, including their ends.
pub fn places_on(lines: [Line]) -> List<Place> {
  lines.flat_map(line => [0.0, 0.03, 0.3, 0.5, 0.8, 1.0].map(t => line.from.mix(line.to, t)))
}

// Whether a place is inside a closed line, or within `tolerance` of it.
pub fn holds(around: [Line], at: Place, tolerance: F64) -> Bool {
  passed = around.count(line => {
    (line.from.y > at.y) != (line.to.y > at.y)
      and at.x < line.from.mix(line.to, (at.y - line.from.y) / (line.to.y - line.from.y)).x
  })

  passed % 2 == 1 or around.any(line => line.distance_to(at) <= tolerance)
}

fn straddles(line: Line, other: Line) -> Bool {
  along = line.to - line.from
  along.cross(other.from - line.from) * along.cross(other.to - line.from) < -1e-18
}

// Expects one closed line, which never crosses or touches itself.
pub fn check_simple(around: [Line]) {
  expect around.size >= 3
  for i, line in around {
    next = (i + 1) % around.size
    expect line.to == around[next].from
    expect around.count(other => line.distance_to(other.from) < 0.0001) == 2
    expect not around.any(other => straddles(line, other) and straddles(other, line))
  }
}
