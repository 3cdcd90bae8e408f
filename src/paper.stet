// Paper sizes, and how much of a sheet is left for the pattern.
import ./geometry { Rect, mm }

pub table Paper | width: Int | height: Int {
  letter        | 215_900    | 279_400
  legal         | 215_900    | 355_600
  tabloid       | 279_400    | 431_800
  a4            | 210_000    | 297_000
  a3            | 297_000    | 420_000
}

// Labels go in a strip between the margin and the pattern, so that they never hide a line.
pub const label_strip = 4 * mm

// The strip at the foot has to hold the ruler, its caption and a neighbor's label, side by side.
const least_width = 90 * mm

// The window is the part of a sheet that shows the pattern. It's at least three overlaps each way,
// which leaves the middle of each side clear of the corners, where four sheets meet.
pub data Window { width: Int, height: Int, overlap: Int }
  where overlap >= mm, width >= 3 * overlap, height >= 3 * overlap

// Returns none if the margin and the overlap leave too little room.
pub fn Paper.window(self, margin: Int, overlap: Int) -> Window? {
  require overlap >= mm
  claim if result is some(window) {
    window.overlap == overlap
      and window.width + 2 * (margin + label_strip) == @width
      and window.height + 2 * (margin + label_strip) == @height
  }

  border = margin + label_strip
  (width, height) = (@width - 2 * border, @height - 2 * border)
  if width < least_width or min(width, height) < 3 * overlap { return none }
  Window { width, height, overlap }
}

// Returns where a window of this size lies on the paper, which is in the middle.
pub fn Paper.frame(self, width: Int, height: Int) -> Rect {
  claim result.right - result.left == width and result.top - result.bottom == height
  claim (result.left + result.right - @width).abs() <= 1
  claim (result.bottom + result.top - @height).abs() <= 1

  (left, bottom) = ((@width - width) / 2, (@height - height) / 2)
  Rect { left, bottom, right: left + width, top: bottom + height }
}

expect Paper.a4.window(6 * mm, 10 * mm)
  == Window { width: 190 * mm, height: 277 * mm, overlap: 10 * mm }

expect Paper.a4.window(6 * mm, 63 * mm) is not none
expect Paper.a4.window(6 * mm, 64 * mm) is none
expect Paper.a4.window(200 * mm, 10 * mm) is none
