// Pieces and helpers that several modules' tests use. Sizes are given in millimeters.
import ./geometry { Point, Segment, mm, point, segment }
import ./paper { Window }
import ./piece { Piece }
import ./shapes { Shape }
import ./stitching { Part }

pub const a4_window = Window { width: 190 * mm, height: 277 * mm, overlap: 10 * mm }

pub table Measure | word: Str | micrometers: Int {
  millimeter      | "mm"      | 1000
  centimeter      | "cm"      | 10_000
  inch            | "in"      | 25_400
}

pub fn piece_of(heavy: [Segment]) -> Piece { Piece { name: "Sample", heavy } }

// Joins each point to the next, and the last to the first.
pub fn polygon(corners: [(Int, Int)]) -> List<Segment> {
  points = corners.map(((x, y)) => point(x * mm, y * mm))
  List.filled_by(points.size, i => segment(points[i], points[(i + 1) % points.size]))
}

// Joins each point to the next, and leaves the line open.
pub fn run_through(corners: [(F64, F64)]) -> List<Segment> {
  points = corners.map(((x, y)) => point(micrometers(x), micrometers(y)))
  List.filled_by(points.size - 1, i => segment(points[i], points[i + 1]))
}

fn micrometers(length: F64) -> Int { (length * 1000.0).round().to_int() else panic("it's finite") }

pub fn rectangle(width: Int, height: Int) -> Piece {
  piece_of(polygon([(0, 0), (width, 0), (width, height), (0, height)]))
}

// Makes each line a straight edge. The widths repeat, if there are fewer of them than lines.
pub fn with_widths(lines: [Segment], widths: [Int]) -> List<Part> {
  List.filled_by(lines.size, i => Part {
    line: lines[i],
    kind: :straight,
    width: widths[i % widths.size] * mm,
  })
}

// The test runs once with the edges as they are, and once with them drawn backward.
pub fn either_way(edges: [Part]) -> List<Part> { each(copy edges, backward(edges)) }

pub fn backward(edges: [Part]) -> List<Part> {
  edges.reversed().map(edge => Part { ..edge, line: edge.line.reversed() })
}

// A generated place on a grid of 256 by 256, whose pitch is given in micrometers.
pub data Spot { x: i8, y: i8 }

pub fn Spot.point(self, pitch: Int) -> Point { point(Int(@x) * pitch, Int(@y) * pitch) }

// Lines that needn't meet, so that they often make islands.
pub type Scribble = List<(Spot, Spot)> where 1 <= it.size <= 6

// It's on a table that's about 1.8 m square.
pub fn scribbled(scribble: Scribble) -> Piece {
  piece_of(scribble.map(((a, b)) => segment(a.point(7 * mm), b.point(7 * mm))))
}

// A generated place on a grid so small that lines often overlap, or meet at one point.
pub data Peg { x: PegSlot, y: PegSlot }
pub type PegSlot = Int where 0 <= it <= 6

pub fn Peg.point(self, pitch: Int) -> Point { point(@x * pitch, @y * pitch) }

pub fn texts(page: [Shape]) -> List<Text> {
  page.filter_map(shape => if shape is :label(label) { label.text } else { none })
}
