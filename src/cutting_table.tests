// Does what the shop would do with one piece's sheets: tapes them together, going only by their
// labels and marks. It uses none of the program's code. Lengths are millimeters.
import vectors { vec2 }
import ./viewer { Line, Page, Place }

// `corner` is where the page's bottom left corner lies on the table.
pub data Sheet { page: Page, corner: Place }

pub fn Sheet.on_table(self, lines: [Line]) -> List<Line> {
  lines.map(line => Line { from: line.from + @corner, to: line.to + @corner })
}

pub fn name_of(page: Page) -> Text { page.writings[0].text }

pub fn joins(page: Page) -> List<Text> {
  page.writings.filter_map(writing => "{try writing.text.strip_prefix("join to ")}")
}

fn nearest_edge(page: Page, at: Place) -> Int? {
  [at.x, at.y, page.size.x - at.x, page.size.y - at.y].find_min_by(distance => distance)
}

// Returns the lowest or leftmost mark on the edge that's labeled with this neighbor.
fn mark_toward(page: Page, neighbor: Page) -> Place {
  label = page.writings.first_where(writing => writing.text == "join to {name_of(neighbor)}")
    else panic("a label has no reply")
  edge = nearest_edge(page, label.middle())
  on_edge = page.circle_centers.filter(mark => nearest_edge(page, mark) == edge)
  on_edge.min_by(mark => mark.x + mark.y) else panic("a labeled edge has no mark")
}

// It panics if any page is left over.
pub fn tape_together(pages: [Page]) -> List<Sheet> {
  var taped: List<Sheet> = [Sheet { page: pages[0], corner: vec2(0.0, 0.0) }], done = 0
  while done < taped.size {
    Sheet { page, corner } = copy taped[done]
    for name in joins(page) {
      if taped.any(sheet => name_of(sheet.page) == name) { continue }
      next = pages.first_where(other => name_of(other) == name) else panic("a label names no sheet")
      taped.push(Sheet {
        page: next,
        corner: corner + mark_toward(page, next) - mark_toward(next, page),
      })
    }

    done += 1
  }

  if taped.size != pages.size { panic("some sheets don't connect") }
  taped
}
