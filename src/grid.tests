import ./geometry { mm, point, segment }

const window = Window { width: 100 * mm, height: 60 * mm, overlap: 10 * mm }

fn centered_on(width: Int, height: Int) -> Grid {
  Grid.covering(
    Rect { left: 0, bottom: 0, right: width, top: height },
    window,
    :centered,
    :centered,
  )
}

test "a grid has no more sheets than it takes to span the piece" {
  for (width, count) in [(0, 1), (100_000, 1), (100_001, 2), (190_000, 2), (190_001, 3)] {
    expect centered_on(width, 0).columns.count == count
  }
}

test "with no offset, the piece is centered" {
  expect centered_on(150 * mm, 20 * mm).area()
    == Rect { left: -20 * mm, bottom: -20 * mm, right: 170 * mm, top: 40 * mm }
}

test "each offset puts the piece in its own place, along either axis" {
  area = Rect { left: 0, bottom: 0, right: 150 * mm, top: 40 * mm }
  across = Offset.all.map(offset => Grid.covering(area, window, offset, :centered).area().left)
  up = Offset.all.map(offset => Grid.covering(area, window, :centered, offset).area().bottom)
  expect across == [-20_000, -42_500, -65_000, -87_500, 0, -40_000]
  expect up == [-10_000, -22_500, -35_000, -47_500, 0, -20_000]
}

test "a diagonal leaves the far corners blank" {
  inked = centered_on(280 * mm, 160 * mm).inked([segment(point(0, 0), point(280 * mm, 160 * mm))])
  expect inked.size == 7
  expect not inked.has(Cell { column: 0, row: 2 }) and not inked.has(Cell { column: 2, row: 0 })
}

test "a line in an overlap is on both sheets" {
  in_overlap = segment(point(92 * mm, 0), point(93 * mm, 0))
  expect centered_on(190 * mm, 0).inked([in_overlap]).size == 2
}

test "sheets are named from the top left" {
  grid = centered_on(280 * mm, 160 * mm)
  expect grid.sheet_name(Cell { column: 0, row: 2 }) == "A1"
  expect grid.sheet_name(Cell { column: 1, row: 0 }) == "C2"
  expect [25, 26, 27, 701, 702].map(index => letters(index)) == ["Z", "AA", "AB", "ZZ", "AAA"]
}
