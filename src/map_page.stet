// Lays out a piece's assembly map: a small picture of where each printed sheet goes.
import ./cell { Cell }
import ./geometry { Point, Rect, Segment, mm, point, segment }
import ./paper { Paper }
import ./shapes { Label, Style, Shape }
import ./tiling { Tiling }

// The map is always much smaller than the piece, so that nobody cuts it out by mistake.
const least_reduction = 5

const instructions: List<Text> = [
  "Print at 100%, and check the ruler at the foot of a sheet.",
  "At each join, trim one sheet to its frame, lay that edge on",
  "the other's dashed line, and line up the marks.",
]

const line_key: List<Text> = [
  "Cut on the heavy solid line. The allowance is included.",
  "Black dashes are the stitching line. Gray ones are for joins.",
]

// Shrinks the pattern by `factor`, and moves its point `from` to `to` on the paper.
data Reduction { factor: Int, from: Point, to: Point }

fn Reduction.to_fit(area: Rect, room: Rect) -> Reduction {
  needed = max(area.width().ceil_div(room.width()), area.height().ceil_div(room.height()))
  Reduction { factor: max(needed, least_reduction), from: area.center(), to: room.center() }
}

fn Reduction.point(self, at: Point) -> Point {
  @to.moved((at.x - @from.x) / @factor, (at.y - @from.y) / @factor)
}

fn Reduction.draw(self, style: Style, lines: [Segment]) -> Shape {
  :lines(style, lines.map(line => segment(@point(line.from), @point(line.to))))
}

pub fn draw(tiling: Tiling, title: Str, paper: Paper) -> List<Shape> {
  frame = paper.frame(tiling.grid.columns.length, tiling.grid.rows.length)
  divide = frame.top - frame.height() / 5
  reduction = Reduction.to_fit(tiling.grid.area(), Rect { ..frame, top: divide })

  var facts: List<Text> = [
    "Assembly map at 1:{reduction.factor}. Don't cut from this page.",
    tiling.summary(),
  ]
  if tiling.piece.has_allowance() { facts += line_key }

  var page = heading(Rect { ..frame, bottom: divide }, title, facts)
  for cell in tiling.in_reading_order() { page += draw_sheet(tiling, cell, reduction) }
  page + [
    reduction.draw(:grain, tiling.piece.arrow()),
    reduction.draw(:marking, tiling.piece.markings),
    reduction.draw(:stitching, tiling.piece.stitching),
    reduction.draw(:heavy, tiling.piece.heavy),
  ]
}

fn heading(room: Rect, title: Str, facts: [Text]) -> List<Shape> {
  lines = facts + [""] + instructions
  pitch = room.height() / (lines.size + 4)
  first = Label { text: title, at: point(room.left, room.top - pitch * 3 / 2), size: pitch * 3 / 2 }

  var labels: List<Label> = [first]
  for i, text in lines {
    labels.push(Label {
      text,
      at: point(room.left, room.top - pitch * (i + 3)),
      size: pitch * 3 / 4,
    })
  }

  labels.map(label => Shape.label(label.fitted(room.width())))
}

// Each sheet is drawn up to the middle of its overlaps, so that neighbors meet in one line.
fn draw_sheet(tiling: Tiling, cell: Cell, reduction: Reduction) -> List<Shape> {
  window = tiling.grid.window(cell)
  trim = tiling.grid.columns.overlap / 2
  low = reduction.point(point(window.left + trim, window.bottom + trim))
  high = reduction.point(point(window.right - trim, window.top - trim))
  area = segment(low, high).bounds()

  size = min(area.width() / 4, 5 * mm)
  name = tiling.grid.sheet_name(cell)
  label = Label {
    text: name,
    at: area.center().moved(0, -size / 3),
    size,
    align: :middle,
    gray: 30,
  }

  var shapes: List<Shape> = [
    :shade(93, area),
    :lines(:frame, area.edges()),
    :label(label.fitted(area.width())),
  ]
  if not tiling.inked.has(cell) {
    shapes.push(:label(Label {
      ..label,
      text: "blank",
      at: label.at.moved(0, -size),
      size: size * 2 / 3,
    }))
  }

  shapes
}
