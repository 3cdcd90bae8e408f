// Which slits are filled, and which notches are left.
import math { tau }
import random
import vectors { vec2 }
import server/scenarios { run_command }
import ./allowance { cut }
import ./drafting { Side, random_slip, toward }
import ./geometry { mm, point }
import ./main { with_tool }
import ./reader { read_one }
import ./samples { run_through }
import ./survey { holds, lines_of }

test "a slit is filled if it's no wider than its bands" {
  slit = [(0, 0), (90, 0), (90, 80), (55, 80), (55, 20), (35, 20), (35, 80), (0, 80)]
  expect cut(slit, [each(10, 11)]).all(line => line.to.y < 0 or line.to.y >= 90 * mm)
  expect cut(slit, [9]).has(run_through([(46.0, 29.0), (44.0, 29.0)])[0])
}

test "a sliver at a square inward corner doesn't slit the allowance" {
  piece = read_one(
    "move 50 100; line 50 0; line 0 0; line 0 200; line 150 200; line 150 100; allowance 40;"
      + "line 50.1 100; close"
  )
  expect piece.heavy
    == samples.polygon([(0, 0), (50, 0), (50, 60), (150, 60), (150, 200), (0, 200)])
}

test "no sliver at a square inward corner lets the cutting line into the wider allowance" (
  seed: u64,
  is_after_arc: Bool,
  is_wider_first: Bool,
) {
  // An L, turned and perhaps mirrored, whose inward corner is at zero. The side that leaves that
  // corner may be drawn in several lines.
  var rng = random.new(seed)
  across = toward([0.0, rng.float() * tau][rng.below(2)])
  up = vec2(-across.y, across.x) * [1.0, -1.0][rng.below(2)]
  (wider, narrower) = ([5, 40, 300][rng.below(3)], [0, 0, 1][rng.below(3)])
  (arriving, leaving) = if is_wider_first { (wider, narrower) } else { (narrower, wider) }

  steps = if is_wider_first { [1, 30][rng.below(2)] } else { 1 }
  away =
    List.filled_by(steps, i => Side { to: up * (-900.0 * F64(i + 1) / F64(steps)), width: leaving })
  around = [(-900.0, -900.0), (-900.0, 900.0), (900.0, 900.0), (900.0, 0.0)].map(((x, y)) => Side {
    to: across * x + up * y,
    width: 0,
  })

  back = Side { to: vec2(0.0, 0.0), width: arriving, slip: random_slip(edit rng) }
  drawing = if is_after_arc {
    drafting.commands(
      around[3].to,
      [Side { ..back, sweep: [-0.6, 0.6][rng.below(2)] }] + away + around,
    )
  } else {
    drafting.commands(back.to, away + around + [back])
  }

  cut = lines_of(read_one(drawing).heavy)
  survey.check_simple(cut)
  expect holds(cut, back.to, 0.0)
  expect cut.all(line => line.distance_to(back.to) > F64(wider) - 1.1)
  expect cut.any(line => line.distance_to(back.to) < F64(wider) + 1.5)
}

test "a slit beside a short edge is filled to that edge's end, and a wide notch is left" {
  rest = "line 0 70; line 0 200; line 150 200; line 150 100; allowance 40; line 50.5 100"
  expect read_one("move 50 100; line 50 70; {rest}").heavy
    .all(line => { not line.is_near(point(50_000, 100_000), 29_900) })

  expect read_one("move 50 100; line 40 70; {rest}").heavy
    .any(line => { line.is_near(point(50_000, 100_000), 0) })
}

test "a sliver doesn't deepen a notch into a slit, beside an arc that bends away from the band" {
  // The arc starts inside the band's end, and comes out of it 20 mm from the corner.
  piece = read_one(
    "move 0 0; arc -100 -10 -90; line -200 -110; line -200 100; line 100 100; line 100 0;"
      + "allowance 60; line {each(0.0, 0.3, 0.9)} 0"
  )
  expect piece.heavy.all(line => not line.is_near(point(0, 0), 15_000))
}

const notch_and_slit_pdf: [u8] = embed "golden/notch_and_slit.pdf"

test "a thin notch with no sliver is left, and a sliver's slit is filled" with scenarios {
  with_tool(() => {
    around = "line 0 0\nline 0 200\nline 150 200\nline 150 100\nallowance 40\n"
    input = "units mm\npiece Tab\nmove 50 100\nline 45 0\n{around}close\nend\n"
      + "units mm\npiece Tab lining\nmove 50 100\nline 50 0\n{around}line 50.1 100\nclose\nend\n"
    printed = run_command("", input)
    expect printed.exit_code == 0 and printed.stderr == "1. Tab: 1 sheet\n2. Tab lining: 1 sheet\n"
    expect printed.stdout.bytes == notch_and_slit_pdf
  })
}
