// Lays out a page's number, at the left end of the label strip above the frame.
import ./geometry { mm, point }
import ./paper { Paper, Window }
import ./shapes { Label }

// The upper neighbor's label is in the middle of that strip. The narrowest strip is 90 mm, and the
// longest label, such as "join to ABC1234", is 27 mm. That leaves this much, and a gap.
const room = 30 * mm

pub fn label(place: Int, total: Int, paper: Paper, window: Window) -> Label {
  claim result.text == "page {place} of {total}" and result.gray == 0
  claim result.size <= 3 * mm and result.width() <= 30 * mm

  // It stays legible on more pages than a PDF can hold.
  claim if 1 <= place <= total < 100_000_000 { result.size >= 2 * mm }

  frame = paper.frame(window.width, window.height)
  at = point(frame.left, frame.top + mm)
  Label { text: "page {place} of {total}", at, size: 3 * mm }.fitted(room)
}
