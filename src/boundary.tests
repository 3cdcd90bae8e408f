import ./samples { Peg, polygon }
import ./survey { holds, lines_of, places_on }
import ./turn { Turn }

test "overlapping shapes have one boundary" {
  squares = [polygon([(0, 0), (4, 0), (4, 4), (0, 4)]), polygon([(2, 2), (2, 6), (6, 6), (6, 2)])]
  expect of(squares) == [polygon([(0, 0), (4, 0), (4, 2), (6, 2), (6, 6), (2, 6), (2, 4), (0, 4)])]
}

test "a small bay is followed, unless it's closed off" {
  cup = polygon([(0, 0), (9, 0), (9, 9), (6, 9), (6, 3), (3, 3), (3, 9), (0, 9)])
  expect of([cup]) == [cup]
  expect of([cup, polygon([(2, 8), (7, 8)])])
    == [polygon([(0, 0), (9, 0), (9, 9), (6, 9), (6, 8), (3, 8), (3, 9), (0, 9)])]
}

test "enclosed spaces that touch each other or the outside at a point are parted" {
  cells = [(1, 0), (0, 1), (2, 1), (1, 2), (3, 2), (2, 3)]
  loops = of(cells.map(((x, y)) => {
    segment(point(x * 20 * mm, y * 20 * mm), point((x + 1) * 20 * mm, (y + 1) * 20 * mm))
      .bounds()
      .edges()
  }))

  expect loops.size == 3
  survey.check_simple(lines_of(loops.join([])))
}

test "a space behind a hairline crack is enclosed" {
  cup = polygon([(0, 0), (90, 0), (90, 90), (60, 90), (60, 30), (30, 30), (30, 90), (0, 90)])
  lid = segment(point(10 * mm, 70 * mm), point(60 * mm - each(0, 1, 2), 80 * mm)).bounds().edges()
  expect of([cup, lid]).size == 2
}

test "a hairline crack is filled" {
  corners = [(0, 0), (9000, 0), (9000, 9000), (5001, 9000), (5000, 1000), (5000, 9000), (0, 9000)]
  around = of([closed_line(corners.map(((x, y)) => point(x, y)))]).join([])

  // The lines on either side of its mouth are padded too.
  expect around.all(line => line.to.y == 0 or (line.to.y - 9000).abs() == finest)
}

type Pegs = List<Peg> where 1 <= it.size <= 12

// At the smallest pitches, rounding matters as much as the shape does.
table Pitch | micrometers: Int {
  least     | 1
  fine      | 7
  small     | 101
  plain     | 10_000
  huge      | 16_000_001
}

test "the boundary of any tangle lies on it, holds all of it, and is simple after any turn" (
  pegs: Pegs,
  pitch: Pitch,
  turn: Turn,
) {
  corners = pegs.map(peg => peg.point(pitch.micrometers)) + [point(-pitch.micrometers, 0)]
  tangle = closed_line(corners.map(corner => turn.point(corner)))
  around = of([tangle]).join([])
  survey.check_simple(lines_of(around))
  survey.check_simple(lines_of(around.map(line => turn.segment(line))))

  (drawn, found) = (lines_of(tangle), lines_of(around))
  expect places_on(drawn).all(at => holds(found, at, 0.02))
  expect places_on(found).all(at => drawn.any(line => line.distance_to(at) <= 0.05))
}
