// The words of the input language: turns one line of text into one drawing command.
import ./curves { Sweep }
import ./geometry { Point, mm, point }

// Clipping multiplies lengths together, and this range keeps its products within an Int.
pub const max_coordinate = 100_000 * mm

const max_allowance = 300 * mm

pub table Unit | micrometers: F64 {
  mm           | 1000.0
  cm           | 10000.0
  inch         | 25400.0
}

pub type Command = units(Unit) | piece(name: Text) | draw(Drawing) | end

pub type Drawing =
  | move(to: Point)
  | line(to: Point)
  | curve(control_1: Point, control_2: Point, to: Point)
  | arc(center: Point, sweep: Sweep)
  | close
  | grain(tail: Point, tip: Point)
  | allowance(width: Int)

pub type SyntaxError =
  | not_utf8
  | unknown_command(Text)
  | expected(usage: Text)
  | not_a_number(Text)
  | no_unit
  | out_of_range
  | sweep_too_wide
  | bad_width(Text)

pub fn SyntaxError.message(self) -> Text {
  match self {
    :not_utf8 => "the line isn't UTF-8"
    :unknown_command(word) => "unknown command `{word}`"
    :expected(usage) => "expected `{usage}`"
    :not_a_number(word) => "`{word}` isn't a number"
    :no_unit => "put `units mm`, `units cm` or `units in` first"
    :out_of_range => "a coordinate is more than 100 m from zero"
    :sweep_too_wide => "an arc can turn at most 360 degrees"
    :bad_width(word) => "`{word}` isn't a number or a fraction from 0 to 300 mm"
  }
}

// Returns none for a blank line or a comment. `unit` is none if the input hasn't given one yet.
pub fn parse(line: [u8], unit: Unit?) -> Command? {
  // Without a unit, no coordinate or width is accepted.
  claim if unit is none and succeeds and result is some(:draw(drawing)) { drawing is :close }

  text = without_byte_order_marks(line.utf8() else fail SyntaxError.not_utf8)

  // A name may have a # in it, as in "Guard #2", so this comes before comments are cut off.
  all_words = text.words().list()
  if all_words is ["piece", _, ..] { return :piece(all_words[1..].join(" ")) }

  words = text.cut('#').0.words().list()
  match words {
    [] => none
    ["units", "mm"] => :units(:mm)
    ["units", "cm"] => :units(:cm)
    ["units", "in"] => :units(:inch)
    ["units", ..] => fail SyntaxError.expected("units mm|cm|in")
    ["piece", ..] => fail SyntaxError.expected("piece NAME")
    ["end"] => :end
    ["end", ..] => fail SyntaxError.expected("end")
    [verb, ..] => :draw(parse_drawing(verb, words[1..], unit))
  }
}

// A file that's saved on Windows begins with a mark, so in joined files any line may. It has
// several if the files just before it held nothing else.
fn without_byte_order_marks(line: Str) -> Str {
  var text = line
  while text.strip_prefix("\u{feff}") is some(rest) { text = rest }
  text
}

fn parse_drawing(verb: Str, arguments: [Str], unit: Unit?) -> Drawing {
  match verb {
    "move" => {
      [x, y] = arguments else fail SyntaxError.expected("move X Y")
      :move(parse_point(x, y, unit))
    }
    "line" => {
      [x, y] = arguments else fail SyntaxError.expected("line X Y")
      :line(parse_point(x, y, unit))
    }
    "curve" => {
      [x1, y1, x2, y2, x, y] = arguments else fail SyntaxError.expected("curve X1 Y1 X2 Y2 X Y")
      :curve(parse_point(x1, y1, unit), parse_point(x2, y2, unit), parse_point(x, y, unit))
    }
    "arc" => {
      [x, y, degrees] = arguments else fail SyntaxError.expected("arc X Y DEGREES")
      :arc(
        parse_point(x, y, unit),
        Sweep.of(parse_number(degrees)) else fail SyntaxError.sweep_too_wide,
      )
    }
    "close" => if arguments.is_empty() { :close } else { fail SyntaxError.expected("close") }
    "grain" => {
      [x1, y1, x2, y2] = arguments else fail SyntaxError.expected("grain X1 Y1 X2 Y2")
      :grain(parse_point(x1, y1, unit), parse_point(x2, y2, unit))
    }
    "allowance" => {
      [width] = arguments else fail SyntaxError.expected("allowance W")
      :allowance(parse_width(width, unit))
    }
    else => fail SyntaxError.unknown_command(verb)
  }
}

fn parse_number(word: Str) -> F64 { word.to_float() else fail SyntaxError.not_a_number(word) }

fn parse_point(x: Str, y: Str, unit: Unit?) -> Point {
  scale = unit?.micrometers else fail SyntaxError.no_unit
  nearest_point(parse_number(x) * scale, parse_number(y) * scale) else fail SyntaxError.out_of_range
}

fn parse_width(word: Str, unit: Unit?) -> Int {
  scale = unit?.micrometers else fail SyntaxError.no_unit
  nearest_width(word, scale) else fail SyntaxError.bad_width(word)
}

// Returns none unless the word is a number or a fraction, and is in range before it's rounded.
fn nearest_width(word: Str, scale: F64) -> Int? {
  claim if result is some(rounded) { 0 <= rounded <= 300 * mm }

  width = if word.cut('/') is (over, some(under)) {
    F64(try over.parse_digits(10)) * scale / F64(try under.parse_digits(10))
  } else {
    (try word.to_float()) * scale
  }

  if 0.0 <= width <= F64(max_allowance) { width.round().to_int() } else { none }
}

// Returns none if the point is out of range.
pub fn nearest_point(x: F64, y: F64) -> Point? {
  point(
    try x.round().to_int(-max_coordinate, max_coordinate),
    try y.round().to_int(-max_coordinate, max_coordinate),
  )
}
