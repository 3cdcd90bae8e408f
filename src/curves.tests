import ./geometry { mm }
import ./samples { Spot }

const pitch = 10 * mm

// De Casteljau's construction, which shares no formula with `bezier`.
fn on_curve(controls: [Vec2<F64>], t: F64) -> Vec2<F64> {
  if controls is [only] { return only }
  on_curve(List.filled_by(controls.size - 1, i => controls[i].mix(controls[i + 1], t)), t)
}

test "a Bézier curve's lines stay within 0.02 mm of it" (a: Spot, b: Spot, c: Spot, d: Spot) {
  controls = [a, b, c, d].map(spot => vector(spot.point(pitch)))
  points = bezier(a.point(pitch), b.point(pitch), c.point(pitch), d.point(pitch))
  var from = controls[0]
  for i, to in points {
    expect (from.mix(to, 0.5) - on_curve(controls, (F64(i) + 0.5) / F64(points.size))).length()
      <= 20.0
    from = to
  }

  expect from == controls[3]
}

test "an arc's lines stay within 0.02 mm of its circle" (start: Spot, center: Spot, sweep: Sweep) {
  var from = vector(start.point(pitch))
  radius = (from - vector(center.point(pitch))).length()
  for to in arc(start.point(pitch), center.point(pitch), sweep) {
    for at in [to, from.mix(to, 0.5)] {
      expect ((at - vector(center.point(pitch))).length() - radius).abs() <= 20.0
    }

    from = to
  }
}
