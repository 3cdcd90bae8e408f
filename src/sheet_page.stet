// Lays out one sheet of a piece: its part of the pattern, its joining marks and its labels.
import ./cell { Cell, Side }
import ./clip { clip }
import ./geometry { Point, Rect, Segment, mm, point, segment }
import ./marks { Mark }
import ./paper { Paper }
import ./shapes { Label, Pen, Shape }
import ./tiling { Tiling }

const label_size = 3 * mm
const mark_radius = 3 * mm
const ruler_length = 50 * mm
const ruler_and_caption = ruler_length + 13 * mm

// How far a mark's long arm reaches past the overlap. It then shows beside the sheet that's laid on
// top, so that two marks can be lined up without seeing through the paper.
const mark_overhang = 6 * mm

// The part of the pattern that a sheet shows, and its place on the paper. They're the same size.
data View { window: Rect, frame: Rect }

fn View.place(self, at: Point) -> Point {
  at.moved(@frame.left - @window.left, @frame.bottom - @window.bottom)
}

// Draws as much of the pattern's lines as this sheet shows.
fn View.draw(self, pen: Pen, lines: [Segment]) -> Shape {
  :lines(pen, lines.filter_map(line => {
    part = try clip(line, @window)
    segment(@place(part.from), @place(part.to))
  }))
}

pub fn draw(tiling: Tiling, cell: Cell, title: Str, paper: Paper) -> List<Shape> {
  grid = tiling.grid
  frame = paper.frame(grid.columns.length, grid.rows.length)
  view = View { window: grid.window(cell), frame }

  var page = watermark(frame, grid.sheet_name(cell), title) + ruler(frame)
  page.push(:lines(:frame, frame.edges()))
  for side in Side.all {
    neighbor = cell.neighbor(side)
    if not tiling.sheets.cells.has(neighbor) { continue }
    page.push(:label(side_label(frame, side, "join to {grid.sheet_name(neighbor)}")))
    page.push(view.draw(:guide, [facing_edge(grid.window(neighbor), side)]))
  }

  for mark in marks.on_sheet(grid, tiling.sheets.cells, cell) {
    page += draw_mark(view, mark, grid.columns.overlap)
  }

  page + [view.draw(:grain, tiling.piece.arrow()), view.draw(:outline, tiling.piece.outline)]
}

// The sheet's name is inside the frame, so that it survives trimming. It's pale, and drawn first.
fn watermark(frame: Rect, name: Str, title: Str) -> List<Shape> {
  room = frame.width() * 4 / 5
  large = Label { text: name, at: frame.center(), size: 30 * mm, align: :middle, gray: 85 }
  small = Label { ..large, text: title, at: large.at.moved(0, -10 * mm), size: 5 * mm, gray: 65 }
  [:label(large.fitted(room)), :label(small.fitted(room))]
}

// A known length, which shows whether the printer has scaled the page.
fn ruler(frame: Rect) -> List<Shape> {
  start = point(frame.left, frame.bottom - 3 * mm)
  end = start.moved(ruler_length, 0)
  var lines: List<Segment> = [segment(start, end)]
  for x in 0..=ruler_length by 10 * mm {
    lines.push(segment(start.moved(x, 0), start.moved(x, 2 * mm)))
  }

  caption = Label { text: "{ruler_length / mm} mm", at: end.moved(2 * mm, 0), size: label_size }
  [:lines(:frame, lines), :label(caption)]
}

fn side_label(frame: Rect, side: Side, text: Str) -> Label {
  center = frame.center()
  label = Label { text, at: center, size: label_size, align: :middle }
  past_ruler = frame.left + ruler_and_caption + label.width() / 2
  at = match side {
    :left => point(frame.left - mm, center.y)
    :right => point(frame.right + label_size, center.y)
    :below => point(max(center.x, past_ruler), frame.bottom - label_size)
    :above => point(center.x, frame.top + mm)
  }

  Label { ..label, at, runs_upward: side is :left | :right }
}

// Returns the edge of a neighbor's window that lies on this sheet.
fn facing_edge(neighbor: Rect, side: Side) -> Segment {
  Rect { left, bottom, right, top } = neighbor
  match side {
    :left => segment(point(right, bottom), point(right, top))
    :right => segment(point(left, bottom), point(left, top))
    :below => segment(point(left, top), point(right, top))
    :above => segment(point(left, bottom), point(right, bottom))
  }
}

// A circle and a cross, whose long arms run across the seam.
fn draw_mark(view: View, mark: Mark, overlap: Int) -> List<Shape> {
  radius = min(mark_radius, overlap / 2)
  (long, short) = (overlap / 2 + mark_overhang, mark_radius + 2 * mm)
  (wide, tall) = if mark.side is :left | :right { (long, short) } else { (short, long) }
  cross = [
    segment(mark.at.moved(-wide, 0), mark.at.moved(wide, 0)),
    segment(mark.at.moved(0, -tall), mark.at.moved(0, tall)),
  ]
  [:circle(:mark, view.place(mark.at), radius), view.draw(:mark, cross)]
}
