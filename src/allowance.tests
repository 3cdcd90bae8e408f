import random
import ./crossings
import ./drafting
import ./geometry { mm, point, segment }
import ./ruling { Band }
import ./samples { either_way, polygon, run_through, with_widths }
import ./stitching { Part }
import ./survey { holds, lines_of, places_on }
import ./turn { Turn }

fn cutting_line(edges: [Part]) -> List<Segment> { cutting_lines(StitchingLine(edges)).join([]) }

fn is_refused(edges: [Part]) -> Bool {
  edges.is_empty() or crossings.meets_itself(StitchingLine(edges))
}

// The widths repeat, if there are fewer of them than edges.
fn cut(corners: [(Int, Int)], widths: [Int]) -> List<Segment> {
  cutting_line(either_way(with_widths(polygon(corners), widths)))
}

test "each edge gets its own width, and a fold gets none" {
  expect cut([(0, 0), (150, 0), (150, 200), (0, 200)], [15, 10, 40, 0])
    == polygon([(0, -15), (160, -15), (160, 240), (0, 240)])
}

test "a sharp point is cut off at twice the wider allowance" {
  // At the right, the outer sides would meet 30 mm past their ends. At the top, they do at 20 mm.
  expect cut([(0, 0), (160, 0), (0, 120)], [10])
    == polygon([(-10, -10), (180, -10), (182, -4), (-10, 140)])
}

test "where the width changes along a straight edge, the wider band ends square" {
  expect cut([(0, 0), (60, 0), (120, 0), (120, 80), (0, 80)], [10, 30, 10, 10, 10])
    == polygon([(-10, -10), (60, -10), (60, -30), (130, -30), (130, 90), (-10, 90)])
}

test "at a gentle bend, the narrower band runs up to the wider" {
  expect cut([(0, 0), (100, 0), (180, 60), (0, 60)], [30, 8, 0, 0]) == run_through([
    (0.0, -30.0),
    (100.0, -30.0),
    (100.0, -10.0),
    (193.333, 60.0),
    (0.0, 60.0),
    (0.0, -30.0),
  ])
}

test "an inward corner leaves no loop" {
  expect cut([(0, 0), (90, 0), (90, 40), (40, 40), (40, 90), (0, 90)], [10])
    == polygon([(-10, -10), (100, -10), (100, 50), (50, 50), (50, 100), (-10, 100)])
}

test "a slit is filled if it's no wider than its bands" {
  slit = [(0, 0), (90, 0), (90, 80), (55, 80), (55, 20), (35, 20), (35, 80), (0, 80)]
  expect cut(slit, [each(10, 11)]).all(line => line.to.y < 0 or line.to.y >= 90 * mm)
  expect cut(slit, [9]).has(run_through([(46.0, 29.0), (44.0, 29.0)])[0])
}

test "a sliver leaves a corner like any other" {
  (x, y) = (each(-0.7, 0.0, 0.7), each(-0.7, 0.0, 0.7))
  square = run_through([(0.0, 0.0), (50.0, 0.0), (50.0, 50.0), (x, 50.0), (x, y)])
  low = (x - 10.0, -10.0)
  expect cutting_line(either_way(with_widths(square, [10])))
    == run_through([low, (60.0, -10.0), (60.0, 60.0), (x - 10.0, 60.0), low])
}

test "a sliver in the middle of a side leaves no nick" {
  end = (each(19.0, 19.999, 21.0), 0.0)
  square = run_through([(20.0, 0.0), (50.0, 0.0), (50.0, 50.0), (0.0, 50.0), (0.0, 0.0), end])
  around = cutting_line(either_way(with_widths(square, [10])))
  expect around.all(line => line.to.y == -10 * mm or line.to.y == 60 * mm)
}

test "a sliver across the end of a strip is a point, and one across the end of a slit isn't" {
  flare = each(-0.1, 0.0, 0.1)
  strip = run_through([(0.0, 0.0), (90.0, flare), (90.0, 0.8), (0.0, 0.8)])
  expect geometry.bounds(cutting_line(either_way(with_widths(strip, [10])))).left < -19_900

  slit = run_through([
    (0.0, 5.0),
    (flare, 60.0),
    (-30.0, 60.0),
    (-30.0, 0.0),
    (30.0, 0.0),
    (30.0, 60.0),
    (0.8, 60.0),
    (0.8, 5.0),
  ])
  around = cutting_line(either_way(with_widths(slit, [10, 10, 10, 0, 10, 10, 10])))
  expect geometry.bounds(around).bottom == 0
}

// Returns a random shape with slits, spikes and tight curves, which may still touch itself. Its
// corners start on a grid, and its widths often fit that grid, so that bands often just meet.
fn random_edges(edit rng: random.Rng) -> List<Part> {
  pitch = [mm / 5, 2 * mm, 10 * mm, 10 * mm, 70 * mm][rng.below(5)]
  var corners = List<Point>()
  for _ in 0..3 + rng.below(10) {
    corners.push_unique(point(rng.below(9) * pitch, rng.below(9) * pitch))
  }

  untangle(edit corners)
  for _ in 0..[0, 0, 1, 2][rng.below(4)] {
    corners =
      closed_line(corners).flat_map(line => [quarter_along(line), quarter_along(line.reversed())])
  }

  turn = Turn.all[rng.below(Turn.all.size)]
  var edges = List<Part>(), width = 10 * mm
  for line in closed_line(corners.map(corner => turn.point(corner))) {
    if rng.below(3) == 0 {
      width = [0, 1, 5 * mm, 10 * mm, 10 * mm + 1, rng.below(40 * mm), 300 * mm][rng.below(7)]
    }

    if line.from != line.to { edges.push(Part { line, kind: :straight, width }) }
  }

  edges
}

// Swaps the ends of any two sides that cross, which shortens the shape, until none do.
fn untangle(edit corners: List<Point>) {
  for _ in 0..corners.size {
    for i in 1..corners.size {
      for j in i + 1..corners.size {
        (a, b, c, d) = (corners[i - 1], corners[i], corners[j], corners[(j + 1) % corners.size])
        if segment(a, b).meets(segment(c, d), 0) { corners[i..j + 1].reverse() }
      }
    }
  }
}

fn quarter_along(line: Segment) -> Point {
  point((3 * line.from.x + line.to.x) / 4, (3 * line.from.y + line.to.y) / 4)
}

fn bands_of(edges: [Part]) -> List<Band> {
  ruling.bands(lines_of(edges.map(edge => edge.line)), edges.map(edge => F64(edge.width) / 1000.0))
}

test "the cutting line is the one that would be ruled by hand" (seed: u64) {
  var rng = random.new(seed)
  edges = random_edges(edit rng)
  if is_refused(edges) { return }

  ruling.check_cutting_line(lines_of(cutting_line(edges)), bands_of(edges))
}

test "so is that of a needle, whose corners are all but in line" {
  needle = closed_line([point(198_345, 494_832), point(198_416, 593_827), point(198_132, 197_848)])
  edges = either_way(with_widths(needle, [10]))
  ruling.check_cutting_line(lines_of(cutting_line(edges)), bands_of(edges))
}

// A band of cloth with a row of windows, each behind a slit that its 5 mm allowance fills. The
// sizes are of the spaces that the allowance leaves, in micrometers.
fn with_windows(spaces: [(Int, Int)], turn: Turn) -> List<Part> {
  var corners: List<Point> = [point(0, 0)], x = 0, top = 0
  for (width, height) in spaces {
    (left, right, high) = (x + 20 * mm, x + 30 * mm + width, 30 * mm + height)
    corners.extend([point(left, 0), point(left, high), point(right, high), point(right, 20 * mm)])
    corners.extend([point(left + mm, 20 * mm), point(left + mm, 0)])
    x = right
    top = max(top, high + 20 * mm)
  }

  corners.extend([point(x + 20 * mm, 0), point(x + 20 * mm, top), point(0, top)])
  with_widths(closed_line(corners.map(corner => turn.point(corner))), [5])
}

fn space_areas(edges: [Part]) -> List<F64> {
  survey.loops_of(lines_of(cutting_line(edges)))[1..].map(space => survey.area(space)).sorted()
}

test "each enclosed space is cut out if it's large enough, however thin it is" (
  seed: u64,
  turn: Turn,
) {
  var rng = random.new(seed), spaces = List<(Int, Int)>(), expected = List<F64>()
  for _ in 0..1 + rng.below(4) {
    area = [20, 98, 102, 400, 5000][rng.below(5)]
    width = [200, 3 * mm, 10 * mm, 70 * mm][rng.below(4)] + rng.below(100)
    spaces.push((width, area * mm * mm / width))
    if area >= 100 { expected.push(F64(area)) }
  }

  edges = either_way(with_windows(spaces, turn))
  ruling.check_cutting_line(lines_of(cutting_line(edges)), bands_of(edges))

  found = space_areas(edges)
  expect found.size == expected.size
  for i, area in expected.sorted() { expect (found[i] / area - 1.0).abs() < 0.015 }
}

test "100 square millimeters is large enough" {
  expect space_areas(with_windows([(10_000, 10_000)], :upright)).size == 1
  expect space_areas(with_windows([(10_000, 9999)], :upright)).is_empty()
}

test "with any sliver, the cutting line is simple, leaves each allowance and doesn't stray" (
  seed: u64,
) {
  var rng = random.new(seed), edges = random_edges(edit rng)
  if is_refused(edges) { return }

  edit last = edges[edges.size - 1].line
  slip = [2, 30, 700][rng.below(3)]
  last.to = last.to.moved(rng.below(2 * slip) - slip, rng.below(2 * slip) - slip)
  if last.from == last.to or is_refused(edges) { return }

  (around, bands) = (lines_of(cutting_line(edges)), bands_of(edges))
  survey.check_simple(around)
  expect bands.all(band => places_on(band.shape()).all(at => holds(around, at, 0.05)))

  // A point's tip is the square root of 5 widths from its edge, at most.
  expect places_on(around).all(at => {
    bands.any(band => band.edge.distance_to(at) <= 2.24 * band.width + 2.0)
  })
}

test "no sliver lets the cutting line in toward its corner, at any angle" (seed: u64) {
  var rng = random.new(seed)
  degrees = [0.0, 45.0, 90.0, -90.0, rng.float() * 320.0 - 160.0][rng.below(5)]
    + [0.0, 0.1, 3.0][rng.below(3)] * (2.0 * rng.float() - 1.0)
  (end, slip) = (drafting.toward(degrees.to_radians()) * 2000.0, drafting.random_slip(edit rng))
  far = List.filled_by(4, i => {
    drafting.toward((degrees + (180.0 - degrees) * F64(i + 1) / 5.0).to_radians()) * 2000.0
  })

  corners = [(0.0, 0.0), (end.x, end.y)] + far.map(at => (at.x, at.y))
  lines = run_through(corners + [(-2000.0, 0.0), (slip.x, slip.y)])
  (first, last) = ([5, 15, 40][rng.below(3)], [5, 15, 40][rng.below(3)])
  around = cutting_line(either_way(with_widths(lines, [first, 0, 0, 0, 0, 0, last])))
  expect around.all(line => not line.is_near(point(0, 0), (min(first, last) - 1) * mm))
}
