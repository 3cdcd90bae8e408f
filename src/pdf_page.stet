// Writes shapes as the drawing operators of one PDF page.
import ./geometry { Point, Segment, point }
import ./shapes { Gray, Label, Style, Shape }

// Sets the unit to a millimeter, which is 72 / 25.4 points, and rounds the ends and corners of
// lines.
const preamble = "2.834645669 0 0 2.834645669 0 0 cm 1 J 1 j\n"

pub fn operators(page: [Shape]) -> Text { preamble + page.map(shape => draw(shape)).join("") }

fn draw(shape: Shape) -> Text {
  match shape {
    :lines(_, []) => ""
    :lines(style, lines) => "{select(style)}{path(lines)}S\n"
    :circle(style, center, radius) => "{select(style)}{circle(center, radius)}S\n"
    :shade(gray, area) => {
      size = point(area.width(), area.height())
      "{level(gray)} g {pair(point(area.left, area.bottom))} {pair(size)} re f\n"
    }
    :label(label) => write(label)
  }
}

type Millimeters = Decimal(3)
type Level = Decimal(2)

fn length(micrometers: Int) -> Text {
  Millimeters.units(micrometers).text().without_trailing_zeros()
}

fn level(gray: Gray) -> Text { Level.units(gray).text().without_trailing_zeros() }

fn pair(at: Point) -> Text { "{length(at.x)} {length(at.y)}" }

fn select(style: Style) -> Text {
  "{length(style.width)} w {level(style.gray)} G [{style.dashes}] 0 d\n"
}

fn path(lines: [Segment]) -> Text {
  var out = ""
  for i, line in lines {
    if i == 0 or lines[i - 1].to != line.from { out += "{pair(line.from)} m\n" }
    out += "{pair(line.to)} l\n"
  }

  out
}

// PDF has no circles. A Bézier curve with handles of 0.552 radii is very close to a quarter of one.
fn circle(center: Point, radius: Int) -> Text {
  handle = radius * 552 / 1000
  var out = "{pair(center.moved(radius, 0))} m\n"
  for (cos, sin) in [(1, 0), (0, 1), (-1, 0), (0, -1)] {
    for (x, y) in [(radius, handle), (handle, radius), (0, radius)] {
      out += "{pair(center.moved(x * cos - y * sin, x * sin + y * cos))} "
    }

    out += "c\n"
  }

  out
}

fn write(label: Label) -> Text {
  back = match label.align {
    :start => 0
    :middle => label.width() / 2
    :end => label.width()
  }

  matrix = if label.runs_upward {
    "0 1 -1 0 {pair(label.at.moved(0, -back))}"
  } else {
    "1 0 0 1 {pair(label.at.moved(-back, 0))}"
  }

  "{level(label.gray)} g BT /F1 {length(label.size)} Tf {matrix} Tm ({escaped(label.text)}) Tj ET\n"
}

fn escaped(text: Str) -> Text {
  var out = ""
  for char in text.chars {
    code = win_ansi(char)
    if code is ' '..='~' and code is not '(' | ')' | '\\' {
      out.push(code)
    } else {
      out += "\\{Int(code).to_radix(8, 3)}"
    }
  }

  out
}

// PDF's built-in fonts have Latin-1 and a little more. Anything else prints as a question mark.
fn win_ansi(char: Char) -> u8 {
  match char {
    ' '..='~' | '\u{a0}'..='ÿ' => u8(Int(char))
    'Œ' => 0x8c
    'œ' => 0x9c
    '‘' => 0x91
    '’' => 0x92
    '“' => 0x93
    '”' => 0x94
    '–' => 0x96
    '—' => 0x97
    else => '?'
  }
}
