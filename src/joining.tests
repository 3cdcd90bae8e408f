// Takes rows in which # is an inked sheet, and puts an o where a blank one is kept.
fn connected(rows: [Str]) -> List<Text> {
  var inked = Set<Cell>()
  for row, text in rows {
    for column, byte in text.bytes {
      if byte == '#' { inked.add(Cell { column, row }) }
    }
  }

  sheets = connect(inked).cells
  List.filled_by(
    rows.size,
    row => List
      .filled_by(rows[row].size, column => {
        cell = Cell { column, row }
        if not sheets.has(cell) { "." } else if inked.has(cell) { "#" } else { "o" }
      })
      .join(""),
  )
}

test "the blank middle of an outline is skipped" {
  expect connected(["####", "#..#", "####"]) == ["####", "#..#", "####"]
}

test "sheets that only meet at a corner need a blank one" {
  expect connected(["#.", ".#"]) == ["#o", ".#"]
}

test "an island is joined to the nearest part of the outline" {
  expect connected(["#######", "#......", "#......", "#....#.", "#......", "#######"])
    == ["#######", "#......", "#......", "#....#.", "#....o.", "#######"]
}

test "the nearest island is joined first, and a further one may be reached from it" {
  expect connected(["#....", ".....", "#...#"]) == ["#....", "o....", "#ooo#"]
}

type Near = Int where 0 <= it < 7

// Spreads from one sheet until nothing changes.
fn holds_together(sheets: [Cell]) -> Bool {
  var reached = copy sheets.first_items(1)
  for _ in sheets {
    reached =
      sheets.filter(a => reached.any(b => (a.column - b.column).abs() + (a.row - b.row).abs() <= 1))
  }

  reached.size == sheets.size
}

test "the sheets hold together, and wouldn't without any one of the blanks" (
  spots: List<(Near, Near)>,
) {
  inked = Set.of(spots.map(((column, row)) => Cell { column, row }))
  sheets = connect(inked).cells.keys()
  expect holds_together(sheets)
  for blank in sheets.filter(cell => not inked.has(cell)) {
    expect not holds_together(sheets.filter(cell => cell != blank))
    expect 0 <= blank.column < 7 and 0 <= blank.row < 7
  }
}

test "a second bridge between two islands is spare, and a single one isn't" {
  inked = Set.of([Cell { column: 0, row: 0 }, Cell { column: 4, row: 0 }])
  var sheets = Set.of(List.filled_by(5, column => Cell { column, row: 0 }))
  expect without_a_spare(sheets, inked) is none

  sheets.extend(List.filled_by(5, column => Cell { column, row: 2 }))
  sheets.extend([Cell { column: 0, row: 1 }, Cell { column: 4, row: 1 }])
  while without_a_spare(sheets, inked) is some(smaller) { sheets = smaller.cells }
  expect sheets.size == 9 and holds_together(sheets.keys())
}

// The claim only says that what's found is needed. Each one that's missed would cost a whole walk.
test "one walk finds every sheet that the others can't do without" (spots: List<(Near, Near)>) {
  sheets = bridge_islands(Set.of(spots.map(((column, row)) => Cell { column, row }))).cells
  expect bottlenecks(sheets) == sheets.filter(cell => {
    cell != sheets.key_at(0) and not holds_together(sheets.keys().filter(other => other != cell))
  })
}
