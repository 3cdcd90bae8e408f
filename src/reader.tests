import math { tau }
import random
import vectors { vec2 }
import ./draft { AllowanceError }
import ./drafting { Side, random_slip, toward, typed }
import ./geometry { point }
import ./ruling
import ./samples { Measure }
import ./survey { holds, lines_of, places_on }
import ./tiling

// Reads commands that have semicolons between them, after a first line of `units mm`.
pub fn read_all(text: Str) -> List<Piece> {
  var reader = Reader.new(), pieces = List<Piece>()
  for line in "units mm;{text}".split(';') {
    if reader.feed(line) is some(piece) { pieces.push(piece) }
  }

  reader.check_ended()
  pieces
}

pub fn read_one(drawing: Str) -> Piece { read_all("piece A; {drawing}; end")[0] }

pub const three_sides = "move 0 0; line 100 0; line 100 50; line 0 50"

test "close goes back to the last move" {
  (a, b, c) = (point(1000, 1000), point(2000, 1000), point(1000, 3000))
  pieces = read_all("piece Gore; move 9 9; move 1 1; line 2 1; line 1 3; close; end")
  expect pieces.map(piece => piece.heavy) == [[segment(a, b), segment(b, c), segment(c, a)]]
}

test "the unit carries over to the next piece, and the pen doesn't" {
  first = "units cm; piece A; move 0 0; line 1 0; end"
  expect read_all("{first}; piece B; move 0 0; line 2 0; end")[1].heavy[0].to == point(20_000, 0)
  expect read_all("{first}; piece B; line 2 0; end") fails DrawingError.missing_move
}

type Step = units(Measure) | move(x: i8, y: i8) | line(x: i8, y: i8) | close

fn point_in(unit: Measure, x: i8, y: i8) -> Point {
  point(Int(x) * unit.micrometers, Int(y) * unit.micrometers)
}

test "a piece has just the lines that were drawn, at their true size in any unit" (
  steps: List<Step>,
) {
  // The model keeps a list of points for each run of the pen.
  var text = "piece A; move 0 0; line 1 0", unit = Measure.millimeter
  var runs: List<List<Point>> = [[point(0, 0), point(1000, 0)]]
  for step in steps {
    latest = runs.size - 1
    match step {
      :units(measure) => {
        text += "; units {measure.word}"
        unit = measure
      }
      :move(x, y) => {
        text += "; move {x} {y}"
        runs.push([point_in(unit, x, y)])
      }
      :line(x, y) => {
        text += "; line {x} {y}"
        runs[latest].push(point_in(unit, x, y))
      }
      :close => {
        text += "; close"
        runs[latest].push(runs[latest][0])
      }
    }
  }

  lines = runs.flat_map(run => List.filled_by(run.size - 1, i => segment(run[i], run[i + 1])))
  heavy = lines.filter(line => line.from != line.to)
  grain = segment(point_in(unit, 1, 2), point_in(unit, 3, 5))
  expect read_all("{text}; grain 1 2 3 5; end") == [Piece { name: "A", heavy, grain }]
}

test "a line of one micrometer is kept" {
  expect read_all("piece A; move 0 0; line 0.001 0; end")[0].heavy
    == [segment(point(0, 0), point(1, 0))]
}

test "commands that are out of order are refused" {
  expect read_all(each("move 0 0", "end")) fails DrawingError.outside_piece
  expect read_all("piece A; piece B") fails DrawingError.missing_end
  expect read_all("piece A; move 0 0; line 1 1") fails DrawingError.missing_end
  expect read_all("piece A; close") fails DrawingError.missing_move
  expect read_all("piece A; move 1 1; line 1 1; end") fails DrawingError.empty_piece
}

fn last_point(drawing: Str) -> Point? { read_all("piece A; {drawing}; end")[0].heavy.last()?.to }

test "a curve ends on its last point, and a positive arc runs counterclockwise" {
  expect last_point("move 0 0; curve 0 50 80 90 100.001 7") == point(100_001, 7000)
  expect last_point("move 110 10; arc 10 10 90") == point(10_000, 110_000)
  expect last_point("move 110 10; arc 10 10 -90") == point(10_000, -90_000)
  expect last_point("move 110 10; arc 10 10 360") == point(110_000, 10_000)
}

test "a curve leaves toward its first control point, and arrives from its second" {
  lines = read_all("piece A; move 0 0; curve 0 500 400 900 900 900; end")[0].heavy
  (first, last) = (lines[0].to, lines[lines.size - 1].from)
  expect 0 <= 20 * first.x < first.y
  expect 0 <= 20 * (900_000 - last.y) < 900_000 - last.x
}

test "an arc can't swing out of range" {
  expect last_point("move 0 0; arc 60000 0 180") fails DrawingError.out_of_range
}

test "a piece has at most one grain arrow, which isn't one of its lines" {
  piece = read_all("piece A; move 0 0; grain 1 2 1 3; line 5 0; end")[0]
  expect piece.grain == segment(point(1000, 2000), point(1000, 3000))
  expect piece.heavy == [segment(point(0, 0), point(5000, 0))]
  expect read_all("piece A; grain 0 0 0 9; grain 0 0 9 0") fails DrawingError.second_grain
  expect read_all("piece A; grain 4 4 4 {each("4", "4.999")}") fails DrawingError.short_grain
  expect read_all("piece A; grain 0 0 0 9; end") fails DrawingError.empty_piece
}

test "damaged input is refused, or else gives pieces that can be tiled" (
  position: u8,
  new_byte: u8?,
) {
  var input = concat([
    "units cm;piece A;move 0 0;line 30 0;curve 30 9 25 20 20 20;",
    "arc 10 20 180;close;grain 5 5 5 15;end",
  ])
  index = Int(position) % input.size
  if new_byte is some(byte) { input[index] = byte } else { input.truncate(index) }

  var reader = Reader.new()
  for line in input.split(';') {
    ended = reader.feed(line) catch _ { return }
    if ended is some(piece) {
      expect tiling.fewest_sheets(piece, samples.a4_window).sheet_count() > 0
    }
  }
}

test "a sliver gives the same cutting line whether or not it's drawn, and is printed if it is" {
  open = "allowance 10; {three_sides}; line {each("0 1", "0.6 -0.8", "-0.3 -0.4")}"
  closed = read_one("{open}; {each("close", "line 0 0")}; move 5 5; arc 6 6 90")
  expect closed.heavy == read_one(open).heavy and closed.cut_size().1 == 70
  expect closed.stitching.size == 5
}

test "a curve's last line is an edge, however short" {
  button = read_one("allowance 100; move 1 0; arc 0 0 360; close")

  // With all 16 edges, each corner is 103 mm out. Without the last, one would be 109 mm out.
  expect button.stitching.size == 16
  expect button.heavy.all(line => line.to.is_near(point(0, 0), 103 * mm))
}

test "a cape's neck has a cutting line, though its front opening is filled" {
  cape =
    read_one("allowance 15; move 80 10; line 700 10; arc 0 0 358.363; line 80 -10; arc 0 0 -345.75")

  // The neck's radius is 80.62 mm.
  expect cape.heavy.any(line => line.is_near(point(-65_623, 0), 100))
  expect cape.cut_size() == (1430, 1430)
}

test "typing an arc's end leaves a gore as it was" {
  typed = each("", "line 353.6 353.6;", "line 353.6 353.5;")
  gore = read_one("allowance 15; move 0 0; line 500 0; arc 0 0 45; {typed} close")
  expect gore.cut_size() == (547, 390)
}

const quarter = "move 0 0; line 500 0; arc 0 0 90"

test "only the one line of up to 1 mm that's straight after an arc is a sliver" {
  between = each("", "allowance 15;", "grain 9 9 9 30; units mm;")
  expect read_one("allowance 15; {quarter}; {between} line 0 501; close").cut_size() == (530, 530)

  // Each of these ends in a tiny edge, which `close` doubles back along.
  spur = each(
    "{quarter}; line 0 501.001",
    "{quarter}; line 0 500.1; line 0 500.2",
    "{quarter}; line 0 500; line 0 500.2",
    "move 0 0; line 500 0; curve 500 300 300 500 0 500; line 0 500.2",
    "move 0 0; line 500 0; line 0 500; line 0 500.2",
  )
  expect read_one("allowance 15; {spur}; close") fails AllowanceError.meets_itself
}

test "a line is closed or not by where its last sliver ends" {
  expect read_one(
    "allowance 9; move 0 498.2; line 0 0; line 500 0; arc 0 0 90; line 0 499.1"
  ) succeeds
  expect read_one(
    "allowance 9; move 0 499.1; line 0 0; line 500 0; arc 0 0 90; line 0 500.9"
  ) fails AllowanceError.not_closed
}

test "a sliver after an arc doesn't use an allowance, but a piece that has none isn't refused" {
  expect read_one("{quarter}; line 0 501; allowance 5; close").cut_size() == (505, 501)
  expect read_one("{quarter}; allowance 5; line 0 501") fails AllowanceError.unused_allowance
  expect read_one("{quarter}; allowance 0; line 0 501") == read_one("{quarter}; line 0 501")
}

// A star with blunt and sharp corners, both outward and inward. Most of its sides are arcs.
fn random_star(edit rng: random.Rng) -> List<Side> {
  var sides = List<Side>()
  count = 3 + rng.below(6)
  for i in 0..count {
    to = toward(tau * F64(i) / F64(count)) * [300.0, 424.0, 1200.0][rng.below(3)]
    side = Side { to, width: [15, 15, 40, if i == 0 { 5 } else { 0 }][rng.below(4)] }
    arc = Side { ..side, sweep: [-6.0, -2.0, 2.0, 6.0][rng.below(4)], slip: random_slip(edit rng) }
    sides.push(if rng.below(4) == 0 { side } else { arc })
  }

  sides
}

test "typing the ends of any arcs prints them, and leaves ordinary corners" (seed: u64) {
  var rng = random.new(seed)
  sides = random_star(edit rng)
  start = sides[sides.size - 1].to
  piece = read_one(drafting.commands(start, sides) + ["", "; close"][rng.below(2)])
  untyped = read_one(drafting.commands(start, sides.map(side => Side { ..side, slip: none })))

  (around, ordinary) = (lines_of(piece.heavy), lines_of(untyped.heavy))
  survey.check_simple(around)
  expect around.all(line => holds(ordinary, line.to, 2.5))
  expect ordinary.all(line => holds(around, line.to, 2.5))

  // Each line that isn't a sliver has its side's allowance.
  stitched = lines_of(piece.stitching)
  var widths = List<F64>(), done = 0
  for line in stitched {
    widths.push(if line.length() > 1.0 { F64(sides[done].width) } else { 0.0 })
    if done < sides.size and (line.to - sides[done].end()).length() < 0.003 { done += 1 }
  }

  expect done == sides.size
  for band in ruling.bands(stitched, widths) {
    expect band.edge.length() <= 1.0 or places_on(band.shape()).all(at => holds(around, at, 0.05))
  }
}

test "a sliver at a square inward corner doesn't slit the allowance" {
  piece = read_one(
    "move 50 100; line 50 0; line 0 0; line 0 200; line 150 200; line 150 100; allowance 40;"
      + "line 50.1 100; close"
  )
  expect piece.heavy
    == samples.polygon([(0, 0), (50, 0), (50, 60), (150, 60), (150, 200), (0, 200)])
}

test "no sliver at a square inward corner lets the cutting line into the wider allowance" (
  seed: u64,
  is_after_arc: Bool,
  is_wider_first: Bool,
) {
  // An L, turned and perhaps mirrored, whose inward corner is at zero. The side that leaves that
  // corner may be drawn in several lines.
  var rng = random.new(seed)
  across = toward([0.0, rng.float() * tau][rng.below(2)])
  up = vec2(-across.y, across.x) * [1.0, -1.0][rng.below(2)]
  (wider, narrower) = ([5, 40, 300][rng.below(3)], [0, 0, 1][rng.below(3)])
  (arriving, leaving) = if is_wider_first { (wider, narrower) } else { (narrower, wider) }

  steps = if is_wider_first { [1, 30][rng.below(2)] } else { 1 }
  away =
    List.filled_by(steps, i => Side { to: up * (-900.0 * F64(i + 1) / F64(steps)), width: leaving })
  around = [(-900.0, -900.0), (-900.0, 900.0), (900.0, 900.0), (900.0, 0.0)].map(((x, y)) => Side {
    to: across * x + up * y,
    width: 0,
  })

  back = Side { to: vec2(0.0, 0.0), width: arriving, slip: random_slip(edit rng) }
  drawing = if is_after_arc {
    drafting.commands(
      around[3].to,
      [Side { ..back, sweep: [-0.6, 0.6][rng.below(2)] }] + away + around,
    )
  } else {
    drafting.commands(back.to, away + around + [back])
  }

  cut = lines_of(read_one(drawing).heavy)
  survey.check_simple(cut)
  expect holds(cut, back.to, 0.0)
  expect cut.all(line => line.distance_to(back.to) > F64(wider) - 1.1)
  expect cut.any(line => line.distance_to(back.to) < F64(wider) + 1.5)
}

test "a slit beside a short edge is filled to that edge's end, and a wide notch is left" {
  rest = "line 0 70; line 0 200; line 150 200; line 150 100; allowance 40; line 50.5 100"
  expect read_one("move 50 100; line 50 70; {rest}").heavy
    .all(line => { not line.is_near(point(50_000, 100_000), 29_900) })

  expect read_one("move 50 100; line 40 70; {rest}").heavy
    .any(line => { line.is_near(point(50_000, 100_000), 0) })
}

test "a sliver doesn't deepen a notch into a slit, beside an arc that bends away from the band" {
  // The arc starts inside the band's end, and comes out of it 20 mm from the corner.
  piece = read_one(
    "move 0 0; arc -100 -10 -90; line -200 -110; line -200 100; line 100 100; line 100 0;"
      + "allowance 60; line {each(0.0, 0.3, 0.9)} 0"
  )
  expect piece.heavy.all(line => not line.is_near(point(0, 0), 15_000))
}

test "a width that only a sliver gets is no allowance, but makes a short last line a sliver too" {
  fan = "move 0 0; line 100 0; arc 0 0 45; allowance 5; line 70.7 70.7; allowance 0; arc 0 0 45"
  expect not read_one("{fan}; close").has_allowance()
  expect read_one("{fan}; allowance 0; line 0 100.5") fails AllowanceError.unused_allowance
}

test "slivers in a row make one corner, even if they come first or end where they began" {
  ordinary = read_one("allowance 15; {quarter}; close").heavy
  expect read_one("allowance 15; {quarter}; line 0 501; arc 0 0 0; line 0 500; close").heavy
    == ordinary

  leading = "move 0.5 0.5; arc 0 0 0; line 0 0; line 500 0; arc 0 0 90; line 0 0"
  expect read_one("allowance 15; {leading}").heavy == ordinary
}
