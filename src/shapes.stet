// What can be drawn on a page. Positions are measured from the paper's bottom left corner.
import ./geometry { Point, Rect, Segment }

// A percentage, where 0 is black and 100 is white.
pub type Gray = Int where 0 <= it <= 100

// How a line looks. `dashes` is the length of a dash and then of a gap, in millimeters. A solid
// line has none.
pub table Style | width: Int | gray: Gray | dashes: Str {
  heavy         | 600        | 0          | ""
  stitching     | 400        | 0          | "5 1.5"
  marking       | 400        | 0          | ""
  grain         | 300        | 0          | ""
  mark          | 200        | 0          | ""
  frame         | 200        | 50         | ""
  guide         | 200        | 60         | "2 2"
}

pub type Shape =
  | lines(Style, List<Segment>)
  | circle(Style, center: Point, radius: Int)
  | shade(Gray, Rect)
  | label(Label)

pub type Align = start | middle | end

// `at` is on the text's baseline.
pub data Label {
  text: Text,
  at: Point,
  size: Int,
  align: Align = :start,
  gray: Gray = 0,
  runs_upward: Bool = false,
}

// Labels are set in Courier, whose letters are all 3/5 as wide as their size.
pub fn Label.width(self) -> Int { @text.char_count() * @size * 3 / 5 }

// Returns the label, in smaller letters if it needs them to fit.
pub fn Label.fitted(self, room: Int) -> Label {
  if @width() <= room { self } else { Label { ..self, size: @size * room / @width() } }
}
