// Which stitching lines cross or touch themselves, and which only seem to at a sliver or a taper.
import math { tau }
import random
import vectors { vec2 }
import server/scenarios { CommandResult, run_command }
import ./draft { AllowanceError }
import ./drafting { toward, typed }
import ./geometry { Segment }
import ./main { with_tool }
import ./reader { read_one }
import ./samples { either_way, polygon, run_through, with_widths }
import ./stitching { square_ending_at }
import ./survey { holds, lines_of }
import ./viewer { Place }

fn is_refused(lines: [Segment]) -> Bool {
  meets_itself(StitchingLine(either_way(with_widths(lines, [1]))))
}

test "a line that crosses, touches or retraces itself is found" {
  bow = polygon([(0, 0), (200, 80), (200, 0), (0, 100)])
  pinched = polygon([(0, 0), (80, 0), (80, 80), (40, 0), (0, 80)])
  hourglass = polygon([(0, 0), (80, 0), (40, 40), (80, 80), (0, 80), (40, 40)])
  spur = polygon([(0, 0), (80, 0), (60, 0), (0, 80)])
  flat = polygon([(0, 0), (80, 0)])
  expect is_refused(each(bow, pinched, hourglass, spur, flat))
}

test "a stitching line that crosses itself is a mistake" with scenarios {
  with_tool(() => {
    input = "units cm\npiece Bow\nallowance 1\nmove 0 0\nline 20 8\nline 20 0\nline 0 10\nclose\n"
      + "end\n"
    expect run_command("", input) == CommandResult {
      exit_code: 1,
      stderr: "tile: line 9: the stitching line crosses or touches itself\n",
    }
  })
}

test "a line that doubles back along another is a mistake" with scenarios {
  with_tool(() => {
    input = "units mm\npiece Spike\nallowance 15\nmove 0 0\nline 300 0\nline 200 0\n"
      + "line 200 100\nclose\nend\n"
    expect run_command("", input) == CommandResult {
      exit_code: 1,
      stderr: "tile: line 9: the stitching line crosses or touches itself\n",
    }
  })
}

const slips: List<F64> = [-0.7, -0.001, 0.0, 0.001, 0.3, 0.7]

test "a sliver is never a crossing, at a square corner or in the middle of a side" {
  (x, y) = (each(slips), each(slips))
  midway = run_through([(0.0, 0.0), (30.0, 0.0), (0.0, 40.0), (-30.0, 0.0), (x, y)])
  expect not is_refused(each(square_ending_at(x, y), midway))
}

test "a sliver isn't a crossing at a sharp point, where the ends cross several edges away" {
  (x, y) = (each(slips), each(slips))
  out = List.filled_by(101, i => (F64(i) * 3.0, 0.0))
  back = List.filled_by(101, i => (x + F64(100 - i) * 2.9, y + F64(100 - i) * 0.1))
  expect not is_refused(run_through(out + back))
}

test "a sliver isn't a crossing on a finely traced circle that goes a little too far" {
  radius = 20.0 + each(-0.3, 0.0, 0.3)
  corners = List.filled_by(1006, i => {
    (angle, reach) = (F64(i) * tau / 1000.0, 20.0 + (radius - 20.0) * F64(i) / 1000.0)
    (reach * angle.cos(), reach * angle.sin())
  })

  expect not is_refused(run_through(corners))
}

test "a sliver doesn't excuse a real crossing, even one that passes through it" {
  bow = run_through([(0.0, 0.0), (200.0, 80.0), (200.0, 0.0), (0.0, 100.0), (0.0, 0.5)])
  eight = run_through([
    (0.3, 0.3),
    (40.0, 40.0),
    (40.0, -40.0),
    (-40.0, 40.0),
    (-40.0, -40.0),
    (-0.3, -0.3),
  ])
  spur = run_through([(0.0, 0.0), (90.0, 0.0), (70.0, 50.0), (50.0, 0.0), (0.5, 0.0)])
  flat = run_through([(0.0, 0.0), (90.0, 0.0), (0.0, 0.5)])
  expect is_refused(each(bow, eight, spur, flat))
}

test "a crescent's tip is sound" {
  expect read_one(
    "allowance 15; move 0 0; arc 0 300 60; line 200 200; curve 180 60 100 0 0 0"
  ) succeeds
}

test "a tapered point is cut like any other, drawn either way" with scenarios {
  with_tool(() => {
    input = "units mm\npiece Taper\nallowance 15\nmove 0 0\nline 300 0\nline 300 100\n"
      + "curve 200 0 100 0 0 0\nend\nunits mm\npiece Taper, drawn backward\n"
      + "allowance 15\nmove 300 0\nline 0 0\ncurve 100 0 200 0 300 100\nclose\nend\n"
    expect run_command("--plan", input) == CommandResult {
      exit_code: 0,
      stdout: "1. Taper: 2 sheets; cut 345 x 147 mm\n"
        + "2. Taper, drawn backward: 2 sheets; cut 345 x 147 mm\n",
    }
  })
}

// One side of a piece, and its commands to draw it forward from `from`, and backward to there.
data Stroke { from: Place, forward: Text, backward: Text, allowance: Text = "" }

// A piece with two sides that are tangent at zero, and meet nowhere else. One is a line or an arc
// that bends down, and the other is a curve that rises. Between them is a point, or else a slit.
fn random_taper(edit rng: random.Rng, across: Place, is_slit: Bool) -> List<Stroke> {
  up = vec2(-across.y, across.x)
  (length, rise) =
    ([40.0, 300.0, 2000.0][rng.below(3)], [0.05, 0.9, 1.1, 20.0, 100.0][rng.below(5)])
  (tip, high) = (vec2(0.0, 0.0), across * length + up * rise)
  (near, far) = (typed(across * (length / 3.0)), typed(across * (length / 1.5)))
  (below, above) = [(15, 15), (15, 0), (0, 15)][rng.below(3)]

  var low = across * length
  var lower = Stroke {
    from: tip,
    forward: "line {typed(low)}",
    backward: "line 0 0",
    allowance: "allowance {below};",
  }

  if rng.below(2) == 0 {
    center = typed(up * (-2.0 * length))
    low = low - up * (length * (2.0 - 3.0.sqrt()))
    lower = Stroke { ..lower, forward: "arc {center} -30", backward: "arc {center} 30" }
  }

  var corners: List<Place> = [low], strokes: List<Stroke> = [lower]
  if is_slit {
    corners += [(1.0, -3.0), (-3.0, -3.0), (-3.0, 3.0), (1.0, 3.0)].map(
      ((x, y)) => (across * x + up * y) * length
    )
  }

  for i, from in corners {
    to = corners.get(i + 1) else high
    strokes.push(Stroke { from, forward: "line {typed(to)}", backward: "line {typed(from)}" })
  }

  curve = Stroke {
    from: high,
    forward: "curve {far} {near} 0 0",
    backward: "curve {near} {far} {typed(high)}",
    allowance: "allowance {above};",
  }

  strokes + [curve]
}

test "sides that meet only at their corner are sound, from any start and in either direction" (
  seed: u64,
  is_slit: Bool,
  is_backward: Bool,
) {
  var rng = random.new(seed)
  across = toward([0.0, rng.float() * tau][rng.below(2)])
  strokes = random_taper(edit rng, across, is_slit)
  first = rng.below(strokes.size)
  in_order = strokes[first..] + strokes[..first]
  sides = if is_backward {
    in_order.reversed().map(stroke => stroke.allowance + stroke.backward)
  } else {
    in_order.map(stroke => stroke.allowance + stroke.forward)
  }

  piece = read_one("move {typed(in_order[0].from)}; {sides.join("; ")}")
  around = lines_of(piece.heavy)
  survey.check_simple(around)
  expect lines_of(piece.stitching).all(line => holds(around, line.to, 0.05))

  // A point's allowance goes on for twice its width.
  beyond = around.map(line => -line.to.dot(across))
  expect is_slit or (beyond.any(by => by > 29.5) and beyond.all(by => by < 30.5))
}

test "a curve that really crosses, or all but retraces the whole line, is refused" {
  crossed = each(
    "move 0 0; line 300 0; line 300 100; curve 200 0 100 -30 0 0",
    "move 0 0; line 300 0; line 300 100; curve 200 -200 100 100 0 0",
    "move 0 0; line 300 0; curve 200 0 100 0 0 0",
    "move 100 0; arc 0 0 90; arc 0 0 -90",
    "move 0 0; line 500 0; curve 500 300 300 500 0 500; line 0.3 500.1; close",
    "move 0 0; line 900 0; line 905 0; line 905 5; line 900 0.5; curve 600 -1.2 300 -1.2 0 0",
  )
  expect read_one("allowance 15; {crossed}") fails AllowanceError.meets_itself
}
