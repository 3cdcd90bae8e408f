import random
import ./crossings
import ./geometry { mm, point, segment }
import ./ruling { Band }
import ./samples { either_way, polygon, run_through, with_widths }
import ./stitching { Part }
import ./survey { lines_of }
import ./turn { Turn }

pub fn cutting_line(edges: [Part]) -> List<Segment> { cutting_lines(StitchingLine(edges)).join([]) }

pub fn is_refused(edges: [Part]) -> Bool {
  edges.is_empty() or crossings.meets_itself(StitchingLine(edges))
}

// The widths repeat, if there are fewer of them than edges.
pub fn cut(corners: [(Int, Int)], widths: [Int]) -> List<Segment> {
  cutting_line(either_way(with_widths(polygon(corners), widths)))
}

test "each edge gets its own width, and a fold gets none" {
  expect cut([(0, 0), (150, 0), (150, 200), (0, 200)], [15, 10, 40, 0])
    == polygon([(0, -15), (160, -15), (160, 240), (0, 240)])
}

test "a sharp point is cut off at twice the wider allowance" {
  // At the right, the outer sides would meet 30 mm past their ends. At the top, they do at 20 mm.
  expect cut([(0, 0), (160, 0), (0, 120)], [10])
    == polygon([(-10, -10), (180, -10), (182, -4), (-10, 140)])
}

test "where the width changes along a straight edge, the wider band ends square" {
  expect cut([(0, 0), (60, 0), (120, 0), (120, 80), (0, 80)], [10, 30, 10, 10, 10])
    == polygon([(-10, -10), (60, -10), (60, -30), (130, -30), (130, 90), (-10, 90)])
}

test "at a gentle bend, the narrower band runs up to the wider" {
  expect cut([(0, 0), (100, 0), (180, 60), (0, 60)], [30, 8, 0, 0]) == run_through([
    (0.0, -30.0),
    (100.0, -30.0),
    (100.0, -10.0),
    (193.333, 60.0),
    (0.0, 60.0),
    (0.0, -30.0),
  ])
}

test "an inward corner leaves no loop" {
  expect cut([(0, 0), (90, 0), (90, 40), (40, 40), (40, 90), (0, 90)], [10])
    == polygon([(-10, -10), (100, -10), (100, 50), (50, 50), (50, 100), (-10, 100)])
}

// Returns a random shape with slits, spikes and tight curves, which may still touch itself. Its
// corners start on a grid, and its widths often fit that grid, so that bands often just meet.
pub fn random_edges(edit rng: random.Rng) -> List<Part> {
  pitch = [mm / 5, 2 * mm, 10 * mm, 10 * mm, 70 * mm][rng.below(5)]
  var corners = List<Point>()
  for _ in 0..3 + rng.below(10) {
    corners.push_unique(point(rng.below(9) * pitch, rng.below(9) * pitch))
  }

  untangle(edit corners)
  for _ in 0..[0, 0, 1, 2][rng.below(4)] {
    corners =
      closed_line(corners).flat_map(line => [quarter_along(line), quarter_along(line.reversed())])
  }

  turn = Turn.all[rng.below(Turn.all.size)]
  var edges = List<Part>(), width = 10 * mm
  for line in closed_line(corners.map(corner => turn.point(corner))) {
    if rng.below(3) == 0 {
      width = [0, 1, 5 * mm, 10 * mm, 10 * mm + 1, rng.below(40 * mm), 300 * mm][rng.below(7)]
    }

    if line.from != line.to { edges.push(Part { line, kind: :straight, width }) }
  }

  edges
}

// Swaps the ends of any two sides that cross, which shortens the shape, until none do.
fn untangle(edit corners: List<Point>) {
  for _ in 0..corners.size {
    for i in 1..corners.size {
      for j in i + 1..corners.size {
        (a, b, c, d) = (corners[i - 1], corners[i], corners[j], corners[(j + 1) % corners.size])
        if segment(a, b).meets(segment(c, d), 0) { corners[i..j + 1].reverse() }
      }
    }
  }
}

fn quarter_along(line: Segment) -> Point {
  point((3 * line.from.x + line.to.x) / 4, (3 * line.from.y + line.to.y) / 4)
}

pub fn bands_of(edges: [Part]) -> List<Band> {
  ruling.bands(lines_of(edges.map(edge => edge.line)), edges.map(edge => F64(edge.width) / 1000.0))
}

test "the cutting line is the one that would be ruled by hand" (seed: u64) {
  var rng = random.new(seed)
  edges = random_edges(edit rng)
  if is_refused(edges) { return }

  ruling.check_cutting_line(lines_of(cutting_line(edges)), bands_of(edges))
}

test "so is that of a needle, whose corners are all but in line" {
  needle = closed_line([point(198_345, 494_832), point(198_416, 593_827), point(198_132, 197_848)])
  edges = either_way(with_widths(needle, [10]))
  ruling.check_cutting_line(lines_of(cutting_line(edges)), bands_of(edges))
}

// A band of cloth with a row of windows, each behind a slit that its 5 mm allowance fills. The
// sizes are of the spaces that the allowance leaves, in micrometers.
fn with_windows(spaces: [(Int, Int)], turn: Turn) -> List<Part> {
  var corners: List<Point> = [point(0, 0)], x = 0, top = 0
  for (width, height) in spaces {
    (left, right, high) = (x + 20 * mm, x + 30 * mm + width, 30 * mm + height)
    corners.extend([point(left, 0), point(left, high), point(right, high), point(right, 20 * mm)])
    corners.extend([point(left + mm, 20 * mm), point(left + mm, 0)])
    x = right
    top = max(top, high + 20 * mm)
  }

  corners.extend([point(x + 20 * mm, 0), point(x + 20 * mm, top), point(0, top)])
  with_widths(closed_line(corners.map(corner => turn.point(corner))), [5])
}

fn space_areas(edges: [Part]) -> List<F64> {
  survey.loops_of(lines_of(cutting_line(edges)))[1..].map(space => survey.area(space)).sorted()
}

test "each enclosed space is cut out if it's large enough, however thin it is" (
  seed: u64,
  turn: Turn,
) {
  var rng = random.new(seed), spaces = List<(Int, Int)>(), expected = List<F64>()
  for _ in 0..1 + rng.below(4) {
    area = [20, 98, 102, 400, 5000][rng.below(5)]
    width = [200, 3 * mm, 10 * mm, 70 * mm][rng.below(4)] + rng.below(100)
    spaces.push((width, area * mm * mm / width))
    if area >= 100 { expected.push(F64(area)) }
  }

  edges = either_way(with_windows(spaces, turn))
  ruling.check_cutting_line(lines_of(cutting_line(edges)), bands_of(edges))

  found = space_areas(edges)
  expect found.size == expected.size
  for i, area in expected.sorted() { expect (found[i] / area - 1.0).abs() < 0.015 }
}

test "100 square millimeters is large enough" {
  expect space_areas(with_windows([(10_000, 10_000)], :upright)).size == 1
  expect space_areas(with_windows([(10_000, 9999)], :upright)).is_empty()
}
