import ./geometry { mm }

const axis = Axis { start: 0, length: 120 * mm, overlap: 10 * mm, count: 2 }

test "only sides with a printed neighbor are marked" {
  (left, right) = (Cell { column: 0, row: 0 }, Cell { column: 1, row: 0 })
  two_by_two = Grid { columns: axis, rows: axis }
  expect on_sheet(two_by_two, Set.of([left]), left).is_empty()
  expect on_sheet(two_by_two, Set.of([left, right]), each(left, right)).map(mark => mark.at)
    == [point(115 * mm, 30 * mm), point(115 * mm, 90 * mm)]
}
