// Does what the shop would do with one piece's PDF: tapes its sheets together, going only by their
// labels and marks. It uses none of the program's code. Lengths are millimeters on paper.
import vectors { Vec2, vec2 }

pub type Place = Vec2<F64>
pub data Line { from: Place, to: Place }

pub fn Line.distance_to(self, at: Place) -> F64 {
  along = @to - @from
  if along.length() == 0.0 { return (at - @from).length() }
  nearest = ((at - @from).dot(along) / along.length_squared()).clamp(0.0, 1.0)
  (at - @from.mix(@to, nearest)).length()
}

pub data Drawn { outline: List<Line> = [], arrow: List<Line> = [], marks: List<Place> = [] }

data Sheet { name: Text = "", joins: List<(Text, Place)> = [], drawn: Drawn = Drawn {} }

fn number(word: Str) -> F64 { word.to_float() else panic("expected a number") }

fn from_points(x: Str, y: Str) -> Place { vec2(number(x), number(y)) * (25.4 / 72.0) }

fn read_sheet(operators: Str) -> Sheet {
  var sheet = Sheet {}, unit = vec2(0.0, 0.0), pen = vec2(0.0, 0.0), width = 0.0
  var rim = List<Place>()
  for line in operators.lines() {
    match line.words().list() {
      [x, "0", "0", y, "0", "0", "cm", ..] => unit = vec2(number(x), number(y))
      [size, "w", ..] => width = number(size)
      [x, y, "m"] => pen = from_points(x, y) * unit
      [x, y, "l"] => {
        stroke = Line { from: pen, to: from_points(x, y) * unit }
        if width == 0.6 { sheet.drawn.outline.push(stroke) }
        if width == 0.3 { sheet.drawn.arrow.push(stroke) }
        pen = stroke.to
      }
      [_, _, _, _, x, y, "c"] => rim.push(from_points(x, y) * unit)
      [.., x, y, "Tm", "(join", "to", name, "Tj", "ET"] =>
        sheet.joins.push((name.trim_suffix(")"), from_points(x, y) * unit))
      [.., "Tm", name, "Tj", "ET"] if sheet.name == "" => sheet.name = name[1..name.size - 1]
      else => {}
    }
  }

  sheet.drawn.marks = rim.chunks(4).map(quarters => quarters[0].mix(quarters[2], 0.5))
  sheet
}

fn nearest_edge(at: Place, paper: Place) -> Int? {
  [at.x, at.y, paper.x - at.x, paper.y - at.y].find_min_by(distance => distance)
}

// Returns the lowest or leftmost mark on the edge that's labeled with this neighbor.
fn Sheet.mark_toward(self, neighbor: Str, paper: Place) -> Place {
  (_, label) = @joins.first_where(join => join.0 == neighbor) else panic("a label has no reply")
  on_edge = @drawn.marks.filter(mark => nearest_edge(mark, paper) == nearest_edge(label, paper))
  on_edge.min_by(mark => mark.x + mark.y) else panic("a labeled edge has no mark")
}

// Returns all that's drawn on the taped sheets. It panics if any sheet is left over.
pub fn tape_together(file: Str) -> Drawn {
  box = file.lines().first_where(line => line.starts_with("/MediaBox")) else panic("no page size")
  [_, _, _, width, height] = box.trim_suffix("]").words().list() else panic("a bad page size")
  paper = from_points(width, height)

  // The first stream is the map.
  sheets = file.split_text("\nstream\n").list()[2..].map(stream => read_sheet(stream))
  var corners = Map.of_pairs([(0, vec2(0.0, 0.0))]), waiting: List<Int> = [0], whole = Drawn {}
  while waiting.pop() is some(index) {
    (sheet, corner) = (sheets[index], corners[index])
    whole.outline += moved(sheet.drawn.outline, corner)
    whole.arrow += moved(sheet.drawn.arrow, corner)
    whole.marks += sheet.drawn.marks.map(mark => mark + corner)
    for (name, _) in sheet.joins {
      next = sheets.find_where(other => other.name == name) else panic("a label names no sheet")
      if corners.has(next) { continue }
      corners[next] =
        corner + sheet.mark_toward(name, paper) - sheets[next].mark_toward(sheet.name, paper)
      waiting.push(next)
    }
  }

  if corners.size != sheets.size { panic("some sheets don't connect") }
  whole
}

fn moved(lines: [Line], by: Place) -> List<Line> {
  lines.map(line => Line { from: line.from + by, to: line.to + by })
}
