// Pieces and helpers that several modules' tests use. Sizes are given in millimeters.
import ./geometry { Point, Segment, mm, point, segment }
import ./paper { Window }
import ./piece { Piece }
import ./shapes { Shape }

pub const a4_window = Window { width: 190 * mm, height: 277 * mm, overlap: 10 * mm }

pub fn polygon(corners: [(Int, Int)]) -> Piece {
  points = corners.map(((x, y)) => point(x * mm, y * mm))
  heavy = List.filled_by(points.size, i => segment(points[i], points[(i + 1) % points.size]))
  Piece { name: "Sample", heavy }
}

// Joins each point to the next, and leaves the line open.
pub fn run_through(corners: [(F64, F64)]) -> List<Segment> {
  points = corners.map(((x, y)) => point(micrometers(x), micrometers(y)))
  List.filled_by(points.size - 1, i => segment(points[i], points[i + 1]))
}

fn micrometers(length: F64) -> Int { (length * 1000.0).round().to_int() else panic("it's finite") }

pub fn rectangle(width: Int, height: Int) -> Piece {
  polygon([(0, 0), (width, 0), (width, height), (0, height)])
}

// A generated place, on a table that's about 1.8 m square.
pub data Spot { x: i8, y: i8 }

pub fn Spot.point(self) -> Point { point(Int(@x) * 7 * mm, Int(@y) * 7 * mm) }

// Lines that needn't meet, so that they often make islands.
pub type Scribble = List<(Spot, Spot)> where 1 <= it.size <= 6

pub fn scribbled(scribble: Scribble) -> Piece {
  Piece { name: "Sample", heavy: scribble.map(((a, b)) => segment(a.point(), b.point())) }
}

// A generated place on a grid so small that lines often overlap, or meet at one point.
pub data Peg { x: PegSlot, y: PegSlot }
pub type PegSlot = Int where 0 <= it <= 6

pub fn Peg.point(self, pitch: Int) -> Point { point(@x * pitch, @y * pitch) }

pub fn texts(page: [Shape]) -> List<Text> {
  page.filter_map(shape => if shape is :label(label) { label.text } else { none })
}
