// A pattern piece, as straight lines at full size.
import ./geometry { Segment, divide_rounded, mm, point, segment }
import ./turn { Turn }

// Its lines are sorted by how they print. With an allowance, the heavy ones are the cutting lines,
// the outer one first, and what was drawn is the stitching line and the markings. Without one, all
// that was drawn is heavy.
pub data Piece {
  name: Text,
  heavy: List<Segment>,
  stitching: List<Segment> = [],
  markings: List<Segment> = [],
  grain: Segment? = none,
}

pub fn Piece.has_allowance(self) -> Bool { not @stitching.is_empty() }

// How far an arrowhead reaches back from its tip. It reaches a third as far to each side.
const arrowhead_length = 12 * mm

pub fn Piece.turned(self, turn: Turn) -> Piece {
  // All the lines and the grain arrow get the same turn.
  claim is_turned(result.heavy, @heavy, turn)
  claim is_turned(result.stitching, @stitching, turn)
  claim is_turned(result.markings, @markings, turn)
  claim (result.grain is none) == (@grain is none)
  claim if @grain is some(drawn) and result.grain is some(turned) {
    turned.from == turn.point(drawn.from) and turned.to == turn.point(drawn.to)
  }

  Piece {
    name: @name,
    heavy: @heavy.map(line => turn.segment(line)),
    stitching: @stitching.map(line => turn.segment(line)),
    markings: @markings.map(line => turn.segment(line)),
    grain: @grain.map(line => turn.segment(line)),
  }
}

spec fn is_turned(turned: [Segment], lines: [Segment], turn: Turn) -> Bool {
  turned.size == lines.size and every i, line in lines {
    turned[i].from == turn.point(line.from) and turned[i].to == turn.point(line.to)
  }
}

// Returns the heavy lines' width and height, to the nearest millimeter, with halves rounded up.
pub fn Piece.cut_size(self) -> (Int, Int) {
  spec around = geometry.bounds(@heavy)
  claim -mm < 2 * (result.0 * mm - around.width()) <= mm
  claim -mm < 2 * (result.1 * mm - around.height()) <= mm

  area = geometry.bounds(@heavy)
  (divide_rounded(area.width(), mm), divide_rounded(area.height(), mm))
}

// Returns the grain arrow's shaft and the two sides of its head, or nothing if there's no grain.
pub fn Piece.arrow(self) -> List<Segment> {
  claim result.size == if @grain is none { 0 } else { 3 }
  claim if @grain is some(grain) {
    result[0] == grain and result[1].from == grain.to and result[2].from == grain.to
  }

  shaft = @grain else return []
  [shaft, barb(shaft, 1), barb(shaft, -1)]
}

// `side` is 1 for the left of the arrow, and -1 for its right.
fn barb(shaft: Segment, side: Int) -> Segment {
  (dx, dy) = (shaft.to.x - shaft.from.x, shaft.to.y - shaft.from.y)
  length = shaft.length()
  reach = min(arrowhead_length, length / 2)
  back_x = divide_rounded((3 * dx + side * dy) * reach, 3 * length)
  back_y = divide_rounded((3 * dy - side * dx) * reach, 3 * length)
  segment(shaft.to, point(shaft.to.x - back_x, shaft.to.y - back_y))
}

// Returns every line that has to be printed.
pub fn Piece.ink(self) -> List<Segment> {
  claim every line in @heavy { result.has(line) }
  claim every line in @stitching { result.has(line) }
  claim every line in @markings { result.has(line) }
  claim if @grain is some(shaft) { result.has(shaft) }
  claim every line: Segment {
    result.has(line)
      == (@heavy.has(line) or @stitching.has(line) or @markings.has(line) or @arrow().has(line))
  }

  @heavy + @stitching + @markings + @arrow()
}
