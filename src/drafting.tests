// Writes a stitching line's commands as a drafter would, with semicolons between them. It uses none
// of the program's code. Lengths are millimeters.
import math { tau }
import random
import vectors { vec2 }
import ./viewer { Place }

// A side is an arc if it has a sweep, in degrees. Its end is then typed if it has a `slip`, which
// is how far off the typed end is.
pub data Side { to: Place, width: Int, sweep: F64? = none, slip: Place? = none }

pub fn Side.end(self) -> Place { @to + (@slip else vec2(0.0, 0.0)) }

pub fn typed(at: Place) -> Text { "{at.x.to_fixed(3)} {at.y.to_fixed(3)}" }

pub fn toward(angle: F64) -> Place { vec2(angle.cos(), angle.sin()) }

pub fn random_slip(edit rng: random.Rng) -> Place {
  toward(rng.float() * tau) * [0.005, 0.07, 0.5, 0.99][rng.below(4)]
}

pub fn commands(start: Place, sides: [Side]) -> Text {
  var text = "move {typed(start)}", pen = start
  for side in sides {
    text += "; allowance {side.width}"
    if side.sweep is some(degrees) {
      half = (side.to - pen) / 2.0
      center = pen + half + vec2(-half.y, half.x) / (degrees / 2.0).to_radians().tan()
      text += "; arc {typed(center)} {degrees}"
    }

    pen = side.end()
    if side.sweep is none or side.slip is not none { text += "; line {typed(pen)}" }
  }

  text
}
