// Turns curves into runs of short straight lines. Each function returns the points after `from`.
import math { tau }
import vectors { Vec2, vec2 }
import ./geometry { Point }

// How far a run of lines may stray from its curve, in micrometers. It's about half a printer's dot.
const tolerance = 20.0

// An angle in degrees, which is counterclockwise if it's positive.
pub type Sweep = F64 where -360.0 <= it <= 360.0

pub fn vector(at: Point) -> Vec2<F64> { vec2(F64(at.x), F64(at.y)) }

// Follows a curve from t = 0 to 1. `bend` is the most that its second derivative can be, so a chord
// over 1/n of it strays by at most bend / 8n².
fn sample(bend: F64, at: fn(F64) -> Vec2<F64>) -> List<Vec2<F64>> {
  steps = ((bend / (8.0 * tolerance)).sqrt().to_int() else panic("a curve's bend is finite")) + 1
  List.filled_by(steps, step => at(F64(step + 1) / F64(steps)))
}

pub fn bezier(from: Point, control_1: Point, control_2: Point, to: Point) -> List<Vec2<F64>> {
  (a, b, c, d) = (vector(from), vector(control_1), vector(control_2), vector(to))
  bend = 6.0 * max((a - b * 2.0 + c).length(), (b - c * 2.0 + d).length())
  sample(bend, t => {
    u = 1.0 - t
    a * (u * u * u) + b * (3.0 * u * u * t) + c * (3.0 * u * t * t) + d * (t * t * t)
  })
}

pub fn arc(from: Point, center: Point, sweep: Sweep) -> List<Vec2<F64>> {
  spoke = vector(from) - vector(center)
  radians = sweep / 360.0 * tau
  sample(spoke.length() * radians * radians, t => {
    vector(center) + spoke * (radians * t).cos() + vec2(-spoke.y, spoke.x) * (radians * t).sin()
  })
}
