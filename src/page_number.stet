// Lays out a page's number, at the left end of the label strip above the frame.
import ./geometry { mm, point }
import ./paper { Paper, Window }
import ./shapes { Label }

// The upper neighbor's label is in the middle of that strip. The narrowest strip is 90 mm, and the
// longest label, such as "join to ABC1234", is 27 mm. That leaves this much, and a gap.
const room = 30 * mm

pub fn label(place: Int, total: Int, paper: Paper, window: Window) -> Label {
  frame = paper.frame(window.width, window.height)
  at = point(frame.left, frame.top + mm)
  Label { text: "page {place} of {total}", at, size: 3 * mm }.fitted(room)
}
