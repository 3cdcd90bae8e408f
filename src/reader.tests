import ./geometry { point }
import ./samples { Measure }
import ./tiling

// Reads commands that have semicolons between them, after a first line of `units mm`.
pub fn read_all(text: Str) -> List<Piece> {
  var reader = Reader.new(), pieces = List<Piece>()
  for line in "units mm;{text}".split(';') {
    if reader.feed(line) is some(piece) { pieces.push(piece) }
  }

  reader.check_ended()
  pieces
}

pub fn read_one(drawing: Str) -> Piece { read_all("piece A; {drawing}; end")[0] }

pub const three_sides = "move 0 0; line 100 0; line 100 50; line 0 50"

test "close goes back to the last move" {
  (a, b, c) = (point(1000, 1000), point(2000, 1000), point(1000, 3000))
  pieces = read_all("piece Gore; move 9 9; move 1 1; line 2 1; line 1 3; close; end")
  expect pieces.map(piece => piece.heavy) == [[segment(a, b), segment(b, c), segment(c, a)]]
}

type Step = units(Measure) | move(x: i8, y: i8) | line(x: i8, y: i8) | close

fn point_in(unit: Measure, x: i8, y: i8) -> Point {
  point(Int(x) * unit.micrometers, Int(y) * unit.micrometers)
}

test "a piece has just the lines that were drawn, at their true size in any unit" (
  steps: List<Step>,
) {
  // The model keeps a list of points for each run of the pen.
  var text = "piece A; move 0 0; line 1 0", unit = Measure.millimeter
  var runs: List<List<Point>> = [[point(0, 0), point(1000, 0)]]
  for step in steps {
    latest = runs.size - 1
    match step {
      :units(measure) => {
        text += "; units {measure.word}"
        unit = measure
      }
      :move(x, y) => {
        text += "; move {x} {y}"
        runs.push([point_in(unit, x, y)])
      }
      :line(x, y) => {
        text += "; line {x} {y}"
        runs[latest].push(point_in(unit, x, y))
      }
      :close => {
        text += "; close"
        runs[latest].push(runs[latest][0])
      }
    }
  }

  lines = runs.flat_map(run => List.filled_by(run.size - 1, i => segment(run[i], run[i + 1])))
  heavy = lines.filter(line => line.from != line.to)
  grain = segment(point_in(unit, 1, 2), point_in(unit, 3, 5))
  expect read_all("{text}; grain 1 2 3 5; end") == [Piece { name: "A", heavy, grain }]
}

test "a line of one micrometer is kept" {
  expect read_all("piece A; move 0 0; line 0.001 0; end")[0].heavy
    == [segment(point(0, 0), point(1, 0))]
}

test "commands that are out of order are refused" {
  expect read_all(each("move 0 0", "end")) fails DrawingError.outside_piece
  expect read_all("piece A; piece B") fails DrawingError.missing_end
  expect read_all("piece A; move 0 0; line 1 1") fails DrawingError.missing_end
  expect read_all("piece A; close") fails DrawingError.missing_move
  expect read_all("piece A; move 1 1; line 1 1; end") fails DrawingError.empty_piece
}

fn last_point(drawing: Str) -> Point? { read_all("piece A; {drawing}; end")[0].heavy.last()?.to }

test "a curve ends on its last point, and a positive arc runs counterclockwise" {
  expect last_point("move 0 0; curve 0 50 80 90 100.001 7") == point(100_001, 7000)
  expect last_point("move 110 10; arc 10 10 90") == point(10_000, 110_000)
  expect last_point("move 110 10; arc 10 10 -90") == point(10_000, -90_000)
  expect last_point("move 110 10; arc 10 10 360") == point(110_000, 10_000)
}

test "a curve leaves toward its first control point, and arrives from its second" {
  lines = read_all("piece A; move 0 0; curve 0 500 400 900 900 900; end")[0].heavy
  (first, last) = (lines[0].to, lines[lines.size - 1].from)
  expect 0 <= 20 * first.x < first.y
  expect 0 <= 20 * (900_000 - last.y) < 900_000 - last.x
}

test "an arc can't swing out of range" {
  expect last_point("move 0 0; arc 60000 0 180") fails DrawingError.out_of_range
}

test "a piece has at most one grain arrow, which isn't one of its lines" {
  piece = read_all("piece A; move 0 0; grain 1 2 1 3; line 5 0; end")[0]
  expect piece.grain == segment(point(1000, 2000), point(1000, 3000))
  expect piece.heavy == [segment(point(0, 0), point(5000, 0))]
  expect read_all("piece A; grain 0 0 0 9; grain 0 0 9 0") fails DrawingError.second_grain
  expect read_all("piece A; grain 4 4 4 {each("4", "4.999")}") fails DrawingError.short_grain
  expect read_all("piece A; grain 0 0 0 9; end") fails DrawingError.empty_piece
}

test "damaged input is refused, or else gives pieces that can be tiled" (
  position: u8,
  new_byte: u8?,
) {
  var input = concat([
    "units cm;piece A;move 0 0;line 30 0;curve 30 9 25 20 20 20;",
    "arc 10 20 180;close;grain 5 5 5 15;end",
  ])
  index = Int(position) % input.size
  if new_byte is some(byte) { input[index] = byte } else { input.truncate(index) }

  var reader = Reader.new()
  for line in input.split(';') {
    ended = reader.feed(line) catch _ { return }
    if ended is some(piece) {
      expect tiling.fewest_sheets(piece, samples.a4_window).sheet_count() > 0
    }
  }
}
