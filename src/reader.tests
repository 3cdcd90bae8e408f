import math { tau }
import random
import vectors { vec2 }
import ./draft { AllowanceError }
import ./drafting { Side, random_slip, toward, typed }
import ./geometry { point }
import ./ruling
import ./samples { Measure }
import ./survey { holds, lines_of, places_on }
import ./tiling
import ./viewer { Place }

// Reads commands that have semicolons between them, after a first line of `units mm`.
fn read_all(text: Str) -> List<Piece> {
  var reader = Reader.new(), pieces = List<Piece>()
  for line in "units mm;{text}".split(';') {
    if reader.feed(line) is some(piece) { pieces.push(piece) }
  }

  reader.check_ended()
  pieces
}

test "close goes back to the last move" {
  (a, b, c) = (point(1000, 1000), point(2000, 1000), point(1000, 3000))
  pieces = read_all("piece Gore; move 9 9; move 1 1; line 2 1; line 1 3; close; end")
  expect pieces.map(piece => piece.heavy) == [[segment(a, b), segment(b, c), segment(c, a)]]
}

test "the unit carries over to the next piece, and the pen doesn't" {
  first = "units cm; piece A; move 0 0; line 1 0; end"
  expect read_all("{first}; piece B; move 0 0; line 2 0; end")[1].heavy[0].to == point(20_000, 0)
  expect read_all("{first}; piece B; line 2 0; end") fails DrawingError.missing_move
}

type Step = units(Measure) | move(x: i8, y: i8) | line(x: i8, y: i8) | close

fn point_in(unit: Measure, x: i8, y: i8) -> Point {
  point(Int(x) * unit.micrometers, Int(y) * unit.micrometers)
}

test "a piece has just the lines that were drawn, at their true size in any unit" (
  steps: List<Step>,
) {
  // The model keeps a list of points for each run of the pen.
  var text = "piece A; move 0 0; line 1 0", unit = Measure.millimeter
  var runs: List<List<Point>> = [[point(0, 0), point(1000, 0)]]
  for step in steps {
    latest = runs.size - 1
    match step {
      :units(measure) => {
        text += "; units {measure.word}"
        unit = measure
      }
      :move(x, y) => {
        text += "; move {x} {y}"
        runs.push([point_in(unit, x, y)])
      }
      :line(x, y) => {
        text += "; line {x} {y}"
        runs[latest].push(point_in(unit, x, y))
      }
      :close => {
        text += "; close"
        runs[latest].push(runs[latest][0])
      }
    }
  }

  lines = runs.flat_map(run => List.filled_by(run.size - 1, i => segment(run[i], run[i + 1])))
  heavy = lines.filter(line => line.from != line.to)
  grain = segment(point_in(unit, 1, 2), point_in(unit, 3, 5))
  expect read_all("{text}; grain 1 2 3 5; end") == [Piece { name: "A", heavy, grain }]
}

test "a line of one micrometer is kept" {
  expect read_all("piece A; move 0 0; line 0.001 0; end")[0].heavy
    == [segment(point(0, 0), point(1, 0))]
}

test "commands that are out of order are refused" {
  expect read_all(each("move 0 0", "end")) fails DrawingError.outside_piece
  expect read_all("piece A; piece B") fails DrawingError.missing_end
  expect read_all("piece A; move 0 0; line 1 1") fails DrawingError.missing_end
  expect read_all("piece A; close") fails DrawingError.missing_move
  expect read_all("piece A; move 1 1; line 1 1; end") fails DrawingError.empty_piece
}

fn last_point(drawing: Str) -> Point? { read_all("piece A; {drawing}; end")[0].heavy.last()?.to }

test "a curve ends on its last point, and a positive arc runs counterclockwise" {
  expect last_point("move 0 0; curve 0 50 80 90 100.001 7") == point(100_001, 7000)
  expect last_point("move 110 10; arc 10 10 90") == point(10_000, 110_000)
  expect last_point("move 110 10; arc 10 10 -90") == point(10_000, -90_000)
  expect last_point("move 110 10; arc 10 10 360") == point(110_000, 10_000)
}

test "a curve leaves toward its first control point, and arrives from its second" {
  lines = read_all("piece A; move 0 0; curve 0 500 400 900 900 900; end")[0].heavy
  (first, last) = (lines[0].to, lines[lines.size - 1].from)
  expect 0 <= 20 * first.x < first.y
  expect 0 <= 20 * (900_000 - last.y) < 900_000 - last.x
}

test "an arc can't swing out of range" {
  expect last_point("move 0 0; arc 60000 0 180") fails DrawingError.out_of_range
}

test "a piece has at most one grain arrow, which isn't one of its lines" {
  piece = read_all("piece A; move 0 0; grain 1 2 1 3; line 5 0; end")[0]
  expect piece.grain == segment(point(1000, 2000), point(1000, 3000))
  expect piece.heavy == [segment(point(0, 0), point(5000, 0))]
  expect read_all("piece A; grain 0 0 0 9; grain 0 0 9 0") fails DrawingError.second_grain
  expect read_all("piece A; grain 4 4 4 {each("4", "4.999")}") fails DrawingError.short_grain
  expect read_all("piece A; grain 0 0 0 9; end") fails DrawingError.empty_piece
}

test "damaged input is refused, or else gives pieces that can be tiled" (
  position: u8,
  new_byte: u8?,
) {
  var input = concat([
    "units cm;piece A;move 0 0;line 30 0;curve 30 9 25 20 20 20;",
    "arc 10 20 180;close;grain 5 5 5 15;end",
  ])
  index = Int(position) % input.size
  if new_byte is some(byte) { input[index] = byte } else { input.truncate(index) }

  var reader = Reader.new()
  for line in input.split(';') {
    ended = reader.feed(line) catch _ { return }
    if ended is some(piece) {
      expect tiling.fewest_sheets(piece, samples.a4_window).sheet_count() > 0
    }
  }
}

const three_sides = "move 0 0; line 100 0; line 100 50; line 0 50"

fn read_one(drawing: Str) -> Piece { read_all("piece A; {drawing}; end")[0] }

test "the first run is the stitching line, and later ones are markings that get no allowance" {
  dart = "move 40 -90; line 50 20; line 60 -90; close"
  drawing = "move 7 7; line 7 7; {three_sides}; close; {dart}; grain 9 9 9 30"
  (plain, piece) = (read_one(drawing), read_one("allowance 10; {drawing}"))
  expect piece.stitching == plain.heavy[..4] and piece.markings == plain.heavy[4..]
  expect piece.grain == plain.grain and piece.cut_size() == (120, 70)
}

test "an allowance lasts until the next, in the unit that it was given in, and not past the end" {
  hemmed = "allowance 99; units cm; allowance 1; units mm; {three_sides}; allowance 40; close"
  pieces = read_all("piece A; {hemmed}; end; piece B; {three_sides}; end")
  expect pieces.map(piece => piece.cut_size()) == [(150, 70), (100, 50)]
  expect not pieces[1].has_allowance()
}

test "an allowance of 0 changes nothing, even on a line that's open or crosses itself" {
  drawing = "{three_sides}; line 50 -9; move 1 1; line 2 2"
  expect read_one("{each("", "allowance 5;")} allowance 0; {drawing}") == read_one(drawing)
}

test "an allowance needs a piece, and an edge of the stitching line after it" {
  expect read_all("allowance 1") fails DrawingError.outside_piece

  given = "allowance {each(0, 15)}"
  unused = each(
    "close; {given}",
    "close; {given}; line 0 0",
    "close; {given}; move 5 5; line 9 9",
    "close; move 5 5; {given}; line 9 9",
    "line 0 1; {given}; close",
    "line 0 1; {given}; line 0 0",
  )
  expect read_one("{three_sides}; {unused}") fails AllowanceError.unused_allowance
  expect read_one("{three_sides}; line 0 1.001; {given}; close") succeeds
}

test "a sliver gives the same cutting line whether or not it's drawn, and is printed if it is" {
  open = "allowance 10; {three_sides}; line {each("0 1", "0.6 -0.8", "-0.3 -0.4")}"
  closed = read_one("{open}; {each("close", "line 0 0")}; move 5 5; arc 6 6 90")
  expect closed.heavy == read_one(open).heavy and closed.cut_size().1 == 70
  expect closed.stitching.size == 5
}

test "a curve's last line is an edge, however short" {
  button = read_one("allowance 100; move 1 0; arc 0 0 360; close")

  // With all 16 edges, each corner is 103 mm out. Without the last, one would be 109 mm out.
  expect button.stitching.size == 16
  expect button.heavy.all(line => line.to.is_near(point(0, 0), 103 * mm))
}

test "with an allowance, the stitching line has to be closed and simple" {
  open = each("line 0 1.001", "move 0 50; line 0 0")
  expect read_one("allowance 1; {three_sides}; {open}") fails AllowanceError.not_closed

  tangled = each(
    "{three_sides}; line 50 0; close",
    "{three_sides}; close; line 9 9; line 9 5; close",
    "move 0 0; line 0.5 0",
    "move 0 0; line 0.5 0; close",
    "move 50 0; arc 0 0 360; arc 0 0 360",
  )
  expect read_one("allowance 1; {tangled}") fails AllowanceError.meets_itself
}

test "the cutting line may be up to 100 m from zero" {
  (x, y) = each((99_990, 9), (-99_990, 9), (9, 99_990), (9, -99_990))
  drawing = "move 0 0; line {x} 0; line {x} {y}; line 0 {y}; close"
  expect read_one("allowance 10; {drawing}") succeeds
  expect read_one("allowance 10.001; {drawing}") fails AllowanceError.cut_out_of_range
}

test "a cape's neck has a cutting line, though its front opening is filled" {
  cape =
    read_one("allowance 15; move 80 10; line 700 10; arc 0 0 358.363; line 80 -10; arc 0 0 -345.75")

  // The neck's radius is 80.62 mm.
  expect cape.heavy.any(line => line.is_near(point(-65_623, 0), 100))
  expect cape.cut_size() == (1430, 1430)
}

test "typing an arc's end leaves a gore as it was" {
  typed = each("", "line 353.6 353.6;", "line 353.6 353.5;")
  gore = read_one("allowance 15; move 0 0; line 500 0; arc 0 0 45; {typed} close")
  expect gore.cut_size() == (547, 390)
}

const quarter = "move 0 0; line 500 0; arc 0 0 90"

test "only the one line of up to 1 mm that's straight after an arc is a sliver" {
  between = each("", "allowance 15;", "grain 9 9 9 30; units mm;")
  expect read_one("allowance 15; {quarter}; {between} line 0 501; close").cut_size() == (530, 530)

  // Each of these ends in a tiny edge, which `close` doubles back along.
  spur = each(
    "{quarter}; line 0 501.001",
    "{quarter}; line 0 500.1; line 0 500.2",
    "{quarter}; line 0 500; line 0 500.2",
    "move 0 0; line 500 0; curve 500 300 300 500 0 500; line 0 500.2",
    "move 0 0; line 500 0; line 0 500; line 0 500.2",
  )
  expect read_one("allowance 15; {spur}; close") fails AllowanceError.meets_itself
}

test "a line is closed or not by where its last sliver ends" {
  expect read_one(
    "allowance 9; move 0 498.2; line 0 0; line 500 0; arc 0 0 90; line 0 499.1"
  ) succeeds
  expect read_one(
    "allowance 9; move 0 499.1; line 0 0; line 500 0; arc 0 0 90; line 0 500.9"
  ) fails AllowanceError.not_closed
}

test "a sliver after an arc doesn't use an allowance, but a piece that has none isn't refused" {
  expect read_one("{quarter}; line 0 501; allowance 5; close").cut_size() == (505, 501)
  expect read_one("{quarter}; allowance 5; line 0 501") fails AllowanceError.unused_allowance
  expect read_one("{quarter}; allowance 0; line 0 501") == read_one("{quarter}; line 0 501")
}

// A star with blunt and sharp corners, both outward and inward. Most of its sides are arcs.
fn random_star(edit rng: random.Rng) -> List<Side> {
  var sides = List<Side>()
  count = 3 + rng.below(6)
  for i in 0..count {
    to = toward(tau * F64(i) / F64(count)) * [300.0, 424.0, 1200.0][rng.below(3)]
    side = Side { to, width: [15, 15, 40, if i == 0 { 5 } else { 0 }][rng.below(4)] }
    arc = Side { ..side, sweep: [-6.0, -2.0, 2.0, 6.0][rng.below(4)], slip: random_slip(edit rng) }
    sides.push(if rng.below(4) == 0 { side } else { arc })
  }

  sides
}

test "typing the ends of any arcs prints them, and leaves ordinary corners" (seed: u64) {
  var rng = random.new(seed)
  sides = random_star(edit rng)
  start = sides[sides.size - 1].to
  piece = read_one(drafting.commands(start, sides) + ["", "; close"][rng.below(2)])
  untyped = read_one(drafting.commands(start, sides.map(side => Side { ..side, slip: none })))

  (around, ordinary) = (lines_of(piece.heavy), lines_of(untyped.heavy))
  survey.check_simple(around)
  expect around.all(line => holds(ordinary, line.to, 2.5))
  expect ordinary.all(line => holds(around, line.to, 2.5))

  // Each line that isn't a sliver has its side's allowance.
  stitched = lines_of(piece.stitching)
  var widths = List<F64>(), done = 0
  for line in stitched {
    widths.push(if line.length() > 1.0 { F64(sides[done].width) } else { 0.0 })
    if done < sides.size and (line.to - sides[done].end()).length() < 0.003 { done += 1 }
  }

  expect done == sides.size
  for band in ruling.bands(stitched, widths) {
    expect band.edge.length() <= 1.0 or places_on(band.shape()).all(at => holds(around, at, 0.05))
  }
}

test "a sliver at a square inward corner doesn't slit the allowance" {
  piece = read_one(
    "move 50 100; line 50 0; line 0 0; line 0 200; line 150 200; line 150 100; allowance 40;"
      + "line 50.1 100; close"
  )
  expect piece.heavy
    == samples.polygon([(0, 0), (50, 0), (50, 60), (150, 60), (150, 200), (0, 200)])
}

test "no sliver at a square inward corner lets the cutting line into the wider allowance" (
  seed: u64,
  is_after_arc: Bool,
  is_wider_first: Bool,
) {
  // An L, turned and perhaps mirrored, whose inward corner is at zero. The side that leaves that
  // corner may be drawn in several lines.
  var rng = random.new(seed)
  across = toward([0.0, rng.float() * tau][rng.below(2)])
  up = vec2(-across.y, across.x) * [1.0, -1.0][rng.below(2)]
  (wider, narrower) = ([5, 40, 300][rng.below(3)], [0, 0, 1][rng.below(3)])
  (arriving, leaving) = if is_wider_first { (wider, narrower) } else { (narrower, wider) }

  steps = if is_wider_first { [1, 30][rng.below(2)] } else { 1 }
  away =
    List.filled_by(steps, i => Side { to: up * (-900.0 * F64(i + 1) / F64(steps)), width: leaving })
  around = [(-900.0, -900.0), (-900.0, 900.0), (900.0, 900.0), (900.0, 0.0)].map(((x, y)) => Side {
    to: across * x + up * y,
    width: 0,
  })

  back = Side { to: vec2(0.0, 0.0), width: arriving, slip: random_slip(edit rng) }
  drawing = if is_after_arc {
    drafting.commands(
      around[3].to,
      [Side { ..back, sweep: [-0.6, 0.6][rng.below(2)] }] + away + around,
    )
  } else {
    drafting.commands(back.to, away + around + [back])
  }

  cut = lines_of(read_one(drawing).heavy)
  survey.check_simple(cut)
  expect holds(cut, back.to, 0.0)
  expect cut.all(line => line.distance_to(back.to) > F64(wider) - 1.1)
  expect cut.any(line => line.distance_to(back.to) < F64(wider) + 1.5)
}

test "a slit beside a short edge is filled to that edge's end, and a wide notch is left" {
  rest = "line 0 70; line 0 200; line 150 200; line 150 100; allowance 40; line 50.5 100"
  expect read_one("move 50 100; line 50 70; {rest}").heavy
    .all(line => { not line.is_near(point(50_000, 100_000), 29_900) })

  expect read_one("move 50 100; line 40 70; {rest}").heavy
    .any(line => { line.is_near(point(50_000, 100_000), 0) })
}

test "a closed marking is refused just if it's over 1 mm past all four sides of the stitching" {
  past = List.filled_by(4, _ => each(1.0, 1.001))
  (left, right, bottom, top) = (-past[0], 100.0 + past[1], -past[2], 50.0 + past[3])
  (gap, width) = (each(0.0, 1.0, 1.001), each(0, 15))
  diamond =
    "move {left} 25; line 50 {bottom}; line {right} 25; line 50 {top}; line {left} {25.0 + gap}"
  notch = "move 5 5; move 6 6; line 9 9"
  markings = each(diamond, "{notch}; {diamond}; {notch}; move 0 0")

  var problem = ""
  _ = read_one("allowance {width}; {three_sides}; close; {markings}") catch AllowanceError(error) {
    problem = error.message
  }

  if width > 0 and gap <= 1.0 and past.all(by => by > 1.0) {
    expect problem.contains("draw the outer edge first")
  } else {
    expect problem == ""
  }
}

test "markings that only go around the stitching line together aren't refused" {
  darts = "move -9 -9; line 5 5; line 5 0; close; move 109 59; line 95 45; line 95 50; close"
  expect read_one("allowance 15; {three_sides}; close; {darts}; move 0 0; line -9 -9") succeeds
}

test "a crescent's tip is sound" {
  expect read_one(
    "allowance 15; move 0 0; arc 0 300 60; line 200 200; curve 180 60 100 0 0 0"
  ) succeeds
}

// One side of a piece, and its commands to draw it forward from `from`, and backward to there.
data Stroke { from: Place, forward: Text, backward: Text, allowance: Text = "" }

// A piece with two sides that are tangent at zero, and meet nowhere else. One is a line or an arc
// that bends down, and the other is a curve that rises. Between them is a point, or else a slit.
fn random_taper(edit rng: random.Rng, across: Place, is_slit: Bool) -> List<Stroke> {
  up = vec2(-across.y, across.x)
  (length, rise) =
    ([40.0, 300.0, 2000.0][rng.below(3)], [0.05, 0.9, 1.1, 20.0, 100.0][rng.below(5)])
  (tip, high) = (vec2(0.0, 0.0), across * length + up * rise)
  (near, far) = (typed(across * (length / 3.0)), typed(across * (length / 1.5)))
  (below, above) = [(15, 15), (15, 0), (0, 15)][rng.below(3)]

  var low = across * length
  var lower = Stroke {
    from: tip,
    forward: "line {typed(low)}",
    backward: "line 0 0",
    allowance: "allowance {below};",
  }

  if rng.below(2) == 0 {
    center = typed(up * (-2.0 * length))
    low = low - up * (length * (2.0 - 3.0.sqrt()))
    lower = Stroke { ..lower, forward: "arc {center} -30", backward: "arc {center} 30" }
  }

  var corners: List<Place> = [low], strokes: List<Stroke> = [lower]
  if is_slit {
    corners += [(1.0, -3.0), (-3.0, -3.0), (-3.0, 3.0), (1.0, 3.0)].map(
      ((x, y)) => (across * x + up * y) * length
    )
  }

  for i, from in corners {
    to = corners.get(i + 1) else high
    strokes.push(Stroke { from, forward: "line {typed(to)}", backward: "line {typed(from)}" })
  }

  curve = Stroke {
    from: high,
    forward: "curve {far} {near} 0 0",
    backward: "curve {near} {far} {typed(high)}",
    allowance: "allowance {above};",
  }

  strokes + [curve]
}

test "sides that meet only at their corner are sound, from any start and in either direction" (
  seed: u64,
  is_slit: Bool,
  is_backward: Bool,
) {
  var rng = random.new(seed)
  across = toward([0.0, rng.float() * tau][rng.below(2)])
  strokes = random_taper(edit rng, across, is_slit)
  first = rng.below(strokes.size)
  in_order = strokes[first..] + strokes[..first]
  sides = if is_backward {
    in_order.reversed().map(stroke => stroke.allowance + stroke.backward)
  } else {
    in_order.map(stroke => stroke.allowance + stroke.forward)
  }

  piece = read_one("move {typed(in_order[0].from)}; {sides.join("; ")}")
  around = lines_of(piece.heavy)
  survey.check_simple(around)
  expect lines_of(piece.stitching).all(line => holds(around, line.to, 0.05))

  // A point's allowance goes on for twice its width.
  beyond = around.map(line => -line.to.dot(across))
  expect is_slit or (beyond.any(by => by > 29.5) and beyond.all(by => by < 30.5))
}

test "a curve that really crosses, or all but retraces the whole line, is refused" {
  crossed = each(
    "move 0 0; line 300 0; line 300 100; curve 200 0 100 -30 0 0",
    "move 0 0; line 300 0; line 300 100; curve 200 -200 100 100 0 0",
    "move 0 0; line 300 0; curve 200 0 100 0 0 0",
    "move 100 0; arc 0 0 90; arc 0 0 -90",
    "move 0 0; line 500 0; curve 500 300 300 500 0 500; line 0.3 500.1; close",
    "move 0 0; line 900 0; line 905 0; line 905 5; line 900 0.5; curve 600 -1.2 300 -1.2 0 0",
  )
  expect read_one("allowance 15; {crossed}") fails AllowanceError.meets_itself
}

test "a sliver doesn't deepen a notch into a slit, beside an arc that bends away from the band" {
  // The arc starts inside the band's end, and comes out of it 20 mm from the corner.
  piece = read_one(
    "move 0 0; arc -100 -10 -90; line -200 -110; line -200 100; line 100 100; line 100 0;"
      + "allowance 60; line {each(0.0, 0.3, 0.9)} 0"
  )
  expect piece.heavy.all(line => not line.is_near(point(0, 0), 15_000))
}

test "a width that only a sliver gets is no allowance, but makes a short last line a sliver too" {
  fan = "move 0 0; line 100 0; arc 0 0 45; allowance 5; line 70.7 70.7; allowance 0; arc 0 0 45"
  expect not read_one("{fan}; close").has_allowance()
  expect read_one("{fan}; allowance 0; line 0 100.5") fails AllowanceError.unused_allowance
}

test "slivers in a row make one corner, even if they come first or end where they began" {
  ordinary = read_one("allowance 15; {quarter}; close").heavy
  expect read_one("allowance 15; {quarter}; line 0 501; arc 0 0 0; line 0 500; close").heavy
    == ordinary

  leading = "move 0.5 0.5; arc 0 0 0; line 0 0; line 500 0; arc 0 0 90; line 0 0"
  expect read_one("allowance 15; {leading}").heavy == ordinary
}
