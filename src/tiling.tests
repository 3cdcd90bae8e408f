import ./geometry { mm, point, segment }
import ./samples { Scribble, a4_window, piece_of, polygon, rectangle, scribbled }

fn summary_of(piece: Piece) -> Text { fewest_sheets(piece, a4_window).summary() }

test "a piece is only turned if that saves paper" {
  expect summary_of(rectangle(50, 50)) == "1 sheet"
  expect summary_of(rectangle(190, 277)) == "1 sheet"
  expect summary_of(rectangle(277, 190)) == "1 sheet, turned 90 degrees"
  expect summary_of(rectangle(191, 277)) == "2 sheets"
}

test "a strip that's too long for the page fits across its diagonal" {
  expect summary_of(rectangle(300, 20)) == "1 sheet, turned 60 degrees"
}

test "a strip that was drafted on the bias is stood upright" {
  expect summary_of(piece_of(polygon([(0, 0), (700, 700), (650, 750), (-50, 50)])))
    == "4 sheets, turned 45 degrees"
}

test "an offset can save sheets" {
  corner = piece_of(polygon([(0, 0), (380, 0), (380, 200), (150, 200), (150, 560), (0, 560)]))
  expect Tiling.new(corner, a4_window, Placement {}).sheet_count() == 8
  expect Tiling.new(corner, a4_window, Placement { across: :three_quarters, up: :three_quarters })
      .sheet_count()
    < 8
  expect summary_of(corner) == "5 sheets, 4 skipped"
}

test "a grain arrow in the middle of a large piece is joined to the outline" {
  grain = segment(point(440 * mm, 650 * mm), point(440 * mm, 700 * mm))
  tiling = Tiling.new(Piece { ..rectangle(880, 1320), grain }, a4_window, Placement {})
  expect tiling.summary() == "18 sheets (1 blank), 7 skipped"
}

test "every printed sheet is in the grid" (scribble: Scribble, placement: Placement) {
  tiling = Tiling.new(scribbled(scribble), a4_window, placement)
  expect tiling.sheets.cells.all(cell => tiling.grid.has(cell))
}

test "sheets are chosen as if every kind of line were heavy" (
  cutting: Scribble,
  sewn: Scribble,
  marked: Scribble,
  placement: Placement,
) {
  (stitching, markings) = (scribbled(sewn).heavy, scribbled(marked).heavy)
  piece = Piece { ..scribbled(cutting), stitching, markings }
  by_hand = piece_of(piece.heavy + stitching + markings)
  expect Tiling.new(piece, a4_window, placement).in_reading_order()
    == Tiling.new(by_hand, a4_window, placement).in_reading_order()
}
