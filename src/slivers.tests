// Which lines are slivers, and that one leaves an ordinary corner. The crossings that a sliver
// excuses are in crossings.tests, and the slits that it could open are in slit.tests.
import math { tau }
import random
import server/scenarios { CommandResult, run_command }
import ./allowance { bands_of, cutting_line, is_refused, random_edges }
import ./draft { AllowanceError }
import ./drafting { Side, random_slip, toward }
import ./geometry { mm, point }
import ./main { with_tool }
import ./reader { read_one, three_sides }
import ./ruling
import ./samples { either_way, run_through, with_widths }
import ./survey { holds, lines_of, places_on }

test "a sliver gives the same cutting line whether or not it's drawn, and is printed if it is" {
  open = "allowance 10; {three_sides}; line {each("0 1", "0.6 -0.8", "-0.3 -0.4")}"
  closed = read_one("{open}; {each("close", "line 0 0")}; move 5 5; arc 6 6 90")
  expect closed.heavy == read_one(open).heavy and closed.cut_size().1 == 70
  expect closed.stitching.size == 5
}

test "an allowance may be replaced before any edge, and a short `line` home is a sliver"
    with scenarios {
  with_tool(() => {
    input = "units mm\npiece Patch\nallowance 30\nallowance 10\nmove 0 0\nline 100 0\n"
      + "line 100 100\nline 0 100\nline 0 -0.5\nline 0 0\nend\n"
    expect run_command("--plan --number", input) == CommandResult {
      exit_code: 0,
      stdout: "1. Patch: 1 sheet; cut 120 x 120 mm; pages 1 to 2\n2 pages in all\n",
    }
  })
}

test "a curve's last line is an edge, however short" {
  button = read_one("allowance 100; move 1 0; arc 0 0 360; close")

  // With all 16 edges, each corner is 103 mm out. Without the last, one would be 109 mm out.
  expect button.stitching.size == 16
  expect button.heavy.all(line => line.to.is_near(point(0, 0), 103 * mm))
}

const quarter = "move 0 0; line 500 0; arc 0 0 90"

test "only the one line of up to 1 mm that's straight after an arc is a sliver" {
  between = each("", "allowance 15;", "grain 9 9 9 30; units mm;")
  expect read_one("allowance 15; {quarter}; {between} line 0 501; close").cut_size() == (530, 530)

  // Each of these ends in a tiny edge, which `close` doubles back along.
  spur = each(
    "{quarter}; line 0 501.001",
    "{quarter}; line 0 500.1; line 0 500.2",
    "{quarter}; line 0 500; line 0 500.2",
    "move 0 0; line 500 0; curve 500 300 300 500 0 500; line 0 500.2",
    "move 0 0; line 500 0; line 0 500; line 0 500.2",
  )
  expect read_one("allowance 15; {spur}; close") fails AllowanceError.meets_itself
}

test "a line is closed or not by where its last sliver ends" {
  expect read_one(
    "allowance 9; move 0 498.2; line 0 0; line 500 0; arc 0 0 90; line 0 499.1"
  ) succeeds
  expect read_one(
    "allowance 9; move 0 499.1; line 0 0; line 500 0; arc 0 0 90; line 0 500.9"
  ) fails AllowanceError.not_closed
}

test "a sliver after an arc doesn't use an allowance, but a piece that has none isn't refused" {
  expect read_one("{quarter}; line 0 501; allowance 5; close").cut_size() == (505, 501)
  expect read_one("{quarter}; allowance 5; line 0 501") fails AllowanceError.unused_allowance
  expect read_one("{quarter}; allowance 0; line 0 501") == read_one("{quarter}; line 0 501")
}

test "a short line after an arc will do as the edge of `allowance 0`, but not of a wider one"
    with scenarios {
  with_tool(() => {
    fan = "move 0 0\nline 100 0\narc 0 0 90\n"
    input = "units mm\npiece Fan\n{fan}allowance 0\nline 0 101\nend\n"
      + "piece Fan lining\n{fan}allowance 5\nline 0 101\nend\n"
    expect run_command("--plan", input) == CommandResult {
      exit_code: 1,
      stdout: "1. Fan: 1 sheet; cut 100 x 101 mm\n",
      stderr: "tile: line 15: no edge follows an `allowance` in the stitching line\n",
    }
  })
}

test "a width that only a sliver gets is no allowance, but makes a short last line a sliver too" {
  fan = "move 0 0; line 100 0; arc 0 0 45; allowance 5; line 70.7 70.7; allowance 0; arc 0 0 45"
  expect not read_one("{fan}; close").has_allowance()
  expect read_one("{fan}; allowance 0; line 0 100.5") fails AllowanceError.unused_allowance
}

test "slivers in a row make one corner, even if they come first or end where they began" {
  ordinary = read_one("allowance 15; {quarter}; close").heavy
  expect read_one("allowance 15; {quarter}; line 0 501; arc 0 0 0; line 0 500; close").heavy
    == ordinary

  leading = "move 0.5 0.5; arc 0 0 0; line 0 0; line 500 0; arc 0 0 90; line 0 0"
  expect read_one("allowance 15; {leading}").heavy == ordinary
}

test "typing an arc's end leaves a gore as it was" {
  typed = each("", "line 353.6 353.6;", "line 353.6 353.5;")
  gore = read_one("allowance 15; move 0 0; line 500 0; arc 0 0 45; {typed} close")
  expect gore.cut_size() == (547, 390)
}

test "an arc's end may be typed, rounded either way" with scenarios {
  with_tool(() => {
    input = "units mm\npiece Gore\nallowance 15\nmove 0 0\nline 500 0\narc 0 0 45\n"
      + "line 353.6 353.6\nclose\nend\nunits mm\npiece Gore lining\nallowance 15\n"
      + "move 0 0\nline 500 0\narc 0 0 45\nline 353.6 353.5\nclose\nend\n"
    expect run_command("--plan", input) == CommandResult {
      exit_code: 0,
      stdout: "1. Gore: 5 sheets, 1 skipped; cut 547 x 390 mm\n"
        + "2. Gore lining: 5 sheets, 1 skipped; cut 547 x 390 mm\n",
    }
  })
}

test "an arc's end may be typed where the allowance changes, in a piece with two slivers"
    with scenarios {
  with_tool(() => {
    input = "units cm\npiece Hemmed gore\nallowance 1.5\nmove 20 0\nline 80 0\nallowance 5\n"
      + "arc 0 0 40\nline 61.28 51.42\nallowance 1.5\nline 15.32 12.86\narc 0 0 -40\n"
      + "close\nend\n"
    expect run_command("--plan", input) == CommandResult {
      exit_code: 0,
      stdout: "1. Hemmed gore: 9 sheets, 3 skipped, turned 90 degrees; cut 718 x 573 mm\n",
    }
  })
}

test "a gore with roughly typed ends and a crescent both get their allowances" with scenarios {
  with_tool(() => {
    input = "units cm\npiece Gore\nallowance 1.5\nmove 20 0\nline 52 0\nallowance 5\narc 0 0 47\n"
      + "allowance 1.5\nline 35.5 38.0\nline 13.6 14.6\narc 0 0 -47\nclose\nend\n"
      + "units mm\npiece Crescent\nallowance 15\nmove 0 0\narc 0 300 60\nline 200 200\n"
      + "curve 180 60 100 0 0 0\nend\n"
    expect run_command("--plan", input) == CommandResult {
      exit_code: 0,
      stdout: "1. Gore: 6 sheets; cut 455 x 442 mm\n2. Crescent: 2 sheets; cut 309 x 244 mm\n",
    }
  })
}

// A star with blunt and sharp corners, both outward and inward. Most of its sides are arcs.
fn random_star(edit rng: random.Rng) -> List<Side> {
  var sides = List<Side>()
  count = 3 + rng.below(6)
  for i in 0..count {
    to = toward(tau * F64(i) / F64(count)) * [300.0, 424.0, 1200.0][rng.below(3)]
    side = Side { to, width: [15, 15, 40, if i == 0 { 5 } else { 0 }][rng.below(4)] }
    arc = Side { ..side, sweep: [-6.0, -2.0, 2.0, 6.0][rng.below(4)], slip: random_slip(edit rng) }
    sides.push(if rng.below(4) == 0 { side } else { arc })
  }

  sides
}

test "typing the ends of any arcs prints them, and leaves ordinary corners" (seed: u64) {
  var rng = random.new(seed)
  sides = random_star(edit rng)
  start = sides[sides.size - 1].to
  piece = read_one(drafting.commands(start, sides) + ["", "; close"][rng.below(2)])
  untyped = read_one(drafting.commands(start, sides.map(side => Side { ..side, slip: none })))

  (around, ordinary) = (lines_of(piece.heavy), lines_of(untyped.heavy))
  survey.check_simple(around)
  expect around.all(line => holds(ordinary, line.to, 2.5))
  expect ordinary.all(line => holds(around, line.to, 2.5))

  // Each line that isn't a sliver has its side's allowance.
  stitched = lines_of(piece.stitching)
  var widths = List<F64>(), done = 0
  for line in stitched {
    widths.push(if line.length() > 1.0 { F64(sides[done].width) } else { 0.0 })
    if done < sides.size and (line.to - sides[done].end()).length() < 0.003 { done += 1 }
  }

  expect done == sides.size
  for band in ruling.bands(stitched, widths) {
    expect band.edge.length() <= 1.0 or places_on(band.shape()).all(at => holds(around, at, 0.05))
  }
}

test "a sliver leaves a corner like any other" {
  (x, y) = (each(-0.7, 0.0, 0.7), each(-0.7, 0.0, 0.7))
  square = run_through([(0.0, 0.0), (50.0, 0.0), (50.0, 50.0), (x, 50.0), (x, y)])
  low = (x - 10.0, -10.0)
  expect cutting_line(either_way(with_widths(square, [10])))
    == run_through([low, (60.0, -10.0), (60.0, 60.0), (x - 10.0, 60.0), low])
}

test "a sliver in the middle of a side leaves no nick" {
  end = (each(19.0, 19.999, 21.0), 0.0)
  square = run_through([(20.0, 0.0), (50.0, 0.0), (50.0, 50.0), (0.0, 50.0), (0.0, 0.0), end])
  around = cutting_line(either_way(with_widths(square, [10])))
  expect around.all(line => line.to.y == -10 * mm or line.to.y == 60 * mm)
}

test "a sliver across the end of a strip is a point, and one across the end of a slit isn't" {
  flare = each(-0.1, 0.0, 0.1)
  strip = run_through([(0.0, 0.0), (90.0, flare), (90.0, 0.8), (0.0, 0.8)])
  expect geometry.bounds(cutting_line(either_way(with_widths(strip, [10])))).left < -19_900

  slit = run_through([
    (0.0, 5.0),
    (flare, 60.0),
    (-30.0, 60.0),
    (-30.0, 0.0),
    (30.0, 0.0),
    (30.0, 60.0),
    (0.8, 60.0),
    (0.8, 5.0),
  ])
  around = cutting_line(either_way(with_widths(slit, [10, 10, 10, 0, 10, 10, 10])))
  expect geometry.bounds(around).bottom == 0
}

test "with any sliver, the cutting line is simple, leaves each allowance and doesn't stray" (
  seed: u64,
) {
  var rng = random.new(seed), edges = random_edges(edit rng)
  if is_refused(edges) { return }

  edit last = edges[edges.size - 1].line
  slip = [2, 30, 700][rng.below(3)]
  last.to = last.to.moved(rng.below(2 * slip) - slip, rng.below(2 * slip) - slip)
  if last.from == last.to or is_refused(edges) { return }

  (around, bands) = (lines_of(cutting_line(edges)), bands_of(edges))
  survey.check_simple(around)
  expect bands.all(band => places_on(band.shape()).all(at => holds(around, at, 0.05)))

  // A point's tip is the square root of 5 widths from its edge, at most.
  expect places_on(around).all(at => {
    bands.any(band => band.edge.distance_to(at) <= 2.24 * band.width + 2.0)
  })
}

test "no sliver lets the cutting line in toward its corner, at any angle" (seed: u64) {
  var rng = random.new(seed)
  degrees = [0.0, 45.0, 90.0, -90.0, rng.float() * 320.0 - 160.0][rng.below(5)]
    + [0.0, 0.1, 3.0][rng.below(3)] * (2.0 * rng.float() - 1.0)
  (end, slip) = (drafting.toward(degrees.to_radians()) * 2000.0, drafting.random_slip(edit rng))
  far = List.filled_by(4, i => {
    drafting.toward((degrees + (180.0 - degrees) * F64(i + 1) / 5.0).to_radians()) * 2000.0
  })

  corners = [(0.0, 0.0), (end.x, end.y)] + far.map(at => (at.x, at.y))
  lines = run_through(corners + [(-2000.0, 0.0), (slip.x, slip.y)])
  (first, last) = ([5, 15, 40][rng.below(3)], [5, 15, 40][rng.below(3)])
  around = cutting_line(either_way(with_widths(lines, [first, 0, 0, 0, 0, 0, last])))
  expect around.all(line => not line.is_near(point(0, 0), (min(first, last) - 1) * mm))
}
