import ./geometry { mm }
import ./samples { polygon, run_through }

fn with_widths(lines: [Segment], widths: [Int]) -> List<Edge> {
  List.filled_by(lines.size, i => Edge { line: lines[i], width: widths[i % widths.size] * mm })
}

fn either_way(edges: [Edge]) -> List<Edge> {
  each(copy edges, edges.reversed().map(edge => Edge { ..edge, line: edge.line.reversed() }))
}

// The widths repeat, if there are fewer of them than edges.
fn cut(corners: [(Int, Int)], widths: [Int]) -> List<Segment> {
  cutting_line(either_way(with_widths(polygon(corners).outline, widths)))
}

fn shape(corners: [(Int, Int)]) -> List<Segment> { polygon(corners).outline }

test "each edge gets its own width, and a fold gets none" {
  expect cut([(0, 0), (150, 0), (150, 200), (0, 200)], [15, 10, 40, 0])
    == shape([(0, -15), (160, -15), (160, 240), (0, 240)])
}

test "a sharp point is cut off at twice the wider allowance" {
  // At the right, the outer sides would meet 30 mm past their ends. At the top, they do at 20 mm.
  expect cut([(0, 0), (160, 0), (0, 120)], [10])
    == shape([(-10, -10), (180, -10), (182, -4), (-10, 140)])
}

test "where the width changes along a straight edge, the wider band ends square" {
  expect cut([(0, 0), (60, 0), (120, 0), (120, 80), (0, 80)], [10, 30, 10, 10, 10])
    == shape([(-10, -10), (60, -10), (60, -30), (130, -30), (130, 90), (-10, 90)])
}

test "at a gentle bend, the narrower band runs up to the wider" {
  expect cut([(0, 0), (100, 0), (180, 60), (0, 60)], [30, 8, 0, 0]) == run_through([
    (0.0, -30.0),
    (100.0, -30.0),
    (100.0, -10.0),
    (193.333, 60.0),
    (0.0, 60.0),
    (0.0, -30.0),
  ])
}

test "an inward corner leaves no loop" {
  expect cut([(0, 0), (90, 0), (90, 40), (40, 40), (40, 90), (0, 90)], [10])
    == shape([(-10, -10), (100, -10), (100, 50), (50, 50), (50, 100), (-10, 100)])
}

test "a slit is filled if it's no wider than its bands" {
  slit = [(0, 0), (90, 0), (90, 80), (55, 80), (55, 20), (35, 20), (35, 80), (0, 80)]
  expect cut(slit, [each(10, 11)]).all(line => line.to.y < 0 or line.to.y >= 90 * mm)
  expect cut(slit, [9]).has(run_through([(46.0, 29.0), (44.0, 29.0)])[0])
}

test "a sliver leaves a corner like any other" {
  (x, y) = (each(-0.7, 0.0, 0.7), each(-0.7, 0.0, 0.7))
  square = run_through([(0.0, 0.0), (50.0, 0.0), (50.0, 50.0), (x, 50.0), (x, y)])
  low = (x - 10.0, -10.0)
  expect cutting_line(either_way(with_widths(square, [10])))
    == run_through([low, (60.0, -10.0), (60.0, 60.0), (x - 10.0, 60.0), low])
}

test "a sliver in the middle of a side leaves no nick" {
  end = (each(19.0, 19.999, 21.0), 0.0)
  square = run_through([(20.0, 0.0), (50.0, 0.0), (50.0, 50.0), (0.0, 50.0), (0.0, 0.0), end])
  around = cutting_line(either_way(with_widths(square, [10])))
  expect around.all(line => line.to.y == -10 * mm or line.to.y == 60 * mm)
}

test "a sliver across the end of a strip is a point, and one across the end of a slit isn't" {
  flare = each(-0.1, 0.0, 0.1)
  strip = run_through([(0.0, 0.0), (90.0, flare), (90.0, 0.8), (0.0, 0.8)])
  expect geometry.bounds(cutting_line(either_way(with_widths(strip, [10])))).left < -19_900

  slit = run_through([
    (0.0, 5.0),
    (flare, 60.0),
    (-30.0, 60.0),
    (-30.0, 0.0),
    (30.0, 0.0),
    (30.0, 60.0),
    (0.8, 60.0),
    (0.8, 5.0),
  ])
  around = cutting_line(either_way(with_widths(slit, [10, 10, 10, 0, 10, 10, 10])))
  expect geometry.bounds(around).bottom == 0
}
