// Lays out one sheet of a piece: its part of the pattern, its joining marks and its labels.
import ./cell { Cell, Side }
import ./clip { Fraction, clip, is_visible_part, shows }
import ./geometry { Point, Rect, Segment, mm, point, segment }
import ./grid { Grid }
import ./marks { Mark }
import ./paper { Paper }
import ./shapes { Label, Style, Shape }
import ./tiling { Tiling }

const label_size = 3 * mm
const mark_radius = 3 * mm
const ruler_length = 50 * mm
const ruler_and_caption = ruler_length + 13 * mm

// How far a mark's long arm reaches past the overlap. It then shows beside the sheet that's laid on
// top, so that two marks can be lined up without seeing through the paper.
const mark_overhang = 6 * mm

// The part of the pattern that a sheet shows, and its place on the paper. They're the same size.
type View { window: Rect, frame: Rect }
  claim @frame.right - @frame.left == @window.right - @window.left
  claim @frame.top - @frame.bottom == @window.top - @window.bottom

fn View.new(grid: Grid, cell: Cell, paper: Paper) -> View {
  claim result.window == grid.window(cell)
  claim result.frame == paper.frame(grid.columns.length, grid.rows.length)

  View { window: grid.window(cell), frame: paper.frame(grid.columns.length, grid.rows.length) }
}

// Whether a place is as far from each edge of the frame as one on the pattern is from that edge of
// the window. That leaves no room for scaling or mirroring.
spec fn View.matches(self, on_paper: Point, on_pattern: Point) -> Bool {
  on_paper.x - @frame.left == on_pattern.x - @window.left
    and on_paper.x - @frame.right == on_pattern.x - @window.right
    and on_paper.y - @frame.bottom == on_pattern.y - @window.bottom
    and on_paper.y - @frame.top == on_pattern.y - @window.top
}

// Whether a stroke on the paper is all of the line that's in the window.
spec fn View.traces(self, stroke: Segment, line: Segment) -> Bool {
  any part: Segment {
    is_visible_part(part, line, @window)
      and @matches(stroke.from, part.from)
      and @matches(stroke.to, part.to)
  }
}

// Whether the strokes trace each line that reaches the window, and nothing else.
spec fn View.traces_all(self, strokes: [Segment], lines: [Segment]) -> Bool {
  none_is_lost = every line in lines {
    if any at: Fraction { shows(@window, line, at) } {
      any stroke in strokes { @traces(stroke, line) }
    }
  }

  none_is_lost and every stroke in strokes {
    any line in lines { @traces(stroke, line) }
  }
}

// Whether the page uses this style to trace the lines, and for no others.
spec fn View.is_traced(self, page: [Shape], style: Style, lines: [Segment]) -> Bool {
  is_used = any shape in page { shape is :lines(used, _) and used == style }
  is_used and every shape in page {
    if shape is :lines(used, strokes) and used == style { @traces_all(strokes, lines) }
  }
}

// Whether the page has a circle at each mark's place, and no others.
spec fn View.is_marked(self, page: [Shape], joins: [Mark]) -> Bool {
  circles = page.filter(shape => shape is :circle(_, _, _))
  circles.size == joins.size and every i, mark in joins {
    circles[i] is :circle(_, center, _) and @matches(center, mark.at)
  }
}

fn View.place(self, at: Point) -> Point {
  claim @matches(result, at)

  at.moved(@frame.left - @window.left, @frame.bottom - @window.bottom)
}

// Draws as much of the pattern's lines as this sheet shows.
fn View.draw(self, style: Style, lines: [Segment]) -> Shape {
  claim result is :lines(used, strokes) and used == style and @traces_all(strokes, lines)

  :lines(style, lines.filter_map(line => @stroke(line)))
}

fn View.stroke(self, line: Segment) -> Segment? {
  claim (result is not none) == any at: Fraction { shows(@window, line, at) }
  claim if result is some(stroke) { @traces(stroke, line) }

  part = try clip(line, @window)
  segment(@place(part.from), @place(part.to))
}

pub fn draw(tiling: Tiling, cell: Cell, title: Str, paper: Paper) -> List<Shape> {
  // The page has its sheet's lines and marks, all moved alike, and neither scaled nor mirrored.
  spec sheet = View.new(tiling.grid, cell, paper)
  claim sheet.is_traced(result, :heavy, tiling.piece.heavy)
  claim sheet.is_traced(result, :stitching, tiling.piece.stitching)
  claim sheet.is_traced(result, :marking, tiling.piece.markings)
  claim sheet.is_traced(result, :grain, tiling.piece.arrow())
  claim sheet.is_marked(result, marks.on_sheet(tiling.grid, tiling.sheets.cells, cell))

  grid = tiling.grid
  view = View.new(grid, cell, paper)
  background(tiling, cell, title, view)
    + draw_marks(view, marks.on_sheet(grid, tiling.sheets.cells, cell), grid.columns.overlap)
    + [
      view.draw(:grain, tiling.piece.arrow()),
      view.draw(:marking, tiling.piece.markings),
      view.draw(:stitching, tiling.piece.stitching),
      view.draw(:heavy, tiling.piece.heavy),
    ]
}

// Whether none of the shapes could be taken for a line of the pattern, or for a joining mark.
spec fn is_background(page: [Shape]) -> Bool {
  every shape in page { shape is :label(_) | :lines(:frame | :guide, _) }
}

// The sheet's name, ruler and frame, and a label and a dashed guide for each printed neighbor.
fn background(tiling: Tiling, cell: Cell, title: Str, view: View) -> List<Shape> {
  claim is_background(result)

  (grid, frame) = (tiling.grid, view.frame)
  var page = watermark(frame, grid.sheet_name(cell), title) + ruler(frame)
  page.push(:lines(:frame, frame.edges()))
  for side in Side.all {
    neighbor = cell.neighbor(side)
    if not tiling.sheets.cells.has(neighbor) { continue }
    page.push(:label(side_label(frame, side, "join to {grid.sheet_name(neighbor)}")))
    page.push(view.draw(:guide, [facing_edge(grid.window(neighbor), side)]))
  }

  page
}

// The sheet's name is inside the frame, so that it survives trimming. It's pale, and drawn first.
fn watermark(frame: Rect, name: Str, title: Str) -> List<Shape> {
  room = frame.width() * 4 / 5
  large = Label { text: name, at: frame.center(), size: 30 * mm, align: :middle, gray: 85 }
  small = Label { ..large, text: title, at: large.at.moved(0, -10 * mm), size: 5 * mm, gray: 65 }
  [:label(large.fitted(room)), :label(small.fitted(room))]
}

// A known length, which shows whether the printer has scaled the page.
fn ruler(frame: Rect) -> List<Shape> {
  start = point(frame.left, frame.bottom - 3 * mm)
  end = start.moved(ruler_length, 0)
  var lines: List<Segment> = [segment(start, end)]
  for x in 0..=ruler_length by 10 * mm {
    lines.push(segment(start.moved(x, 0), start.moved(x, 2 * mm)))
  }

  caption = Label { text: "{ruler_length / mm} mm", at: end.moved(2 * mm, 0), size: label_size }
  [:lines(:frame, lines), :label(caption)]
}

fn side_label(frame: Rect, side: Side, text: Str) -> Label {
  center = frame.center()
  label = Label { text, at: center, size: label_size, align: :middle }
  past_ruler = frame.left + ruler_and_caption + label.width() / 2
  at = match side {
    :left => point(frame.left - mm, center.y)
    :right => point(frame.right + label_size, center.y)
    :below => point(max(center.x, past_ruler), frame.bottom - label_size)
    :above => point(center.x, frame.top + mm)
  }

  Label { ..label, at, runs_upward: side is :left | :right }
}

// Returns the edge of a neighbor's window that lies on this sheet.
fn facing_edge(neighbor: Rect, side: Side) -> Segment {
  Rect { left, bottom, right, top } = neighbor
  match side {
    :left => segment(point(right, bottom), point(right, top))
    :right => segment(point(left, bottom), point(left, top))
    :below => segment(point(left, top), point(right, top))
    :above => segment(point(left, bottom), point(right, bottom))
  }
}

fn draw_marks(view: View, joins: [Mark], overlap: Int) -> List<Shape> {
  claim view.is_marked(result, joins)
  claim every shape in result { shape is :circle(:mark, _, _) | :lines(:mark, _) }

  var drawn = List<Shape>()
  for mark in joins { drawn += draw_mark(view, mark, overlap) }

  drawn
}

// A circle and a cross, whose long arms run across the join.
fn draw_mark(view: View, mark: Mark, overlap: Int) -> List<Shape> {
  radius = min(mark_radius, overlap / 2)
  (long, short) = (overlap / 2 + mark_overhang, mark_radius + 2 * mm)
  (wide, tall) = if mark.side is :left | :right { (long, short) } else { (short, long) }
  cross = [
    segment(mark.at.moved(-wide, 0), mark.at.moved(wide, 0)),
    segment(mark.at.moved(0, -tall), mark.at.moved(0, tall)),
  ]
  [:circle(:mark, view.place(mark.at), radius), view.draw(:mark, cross)]
}
