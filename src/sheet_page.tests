import ./page_number
import ./samples { a4_window, rectangle, texts }
import ./tiling { Placement }

test "a sheet names itself and its printed neighbors, but not a skipped one" {
  ring = Tiling.new(rectangle(500, 750), a4_window, Placement {})
  page = draw(ring, Cell { column: 0, row: 1 }, "1. Cape", :a4)
  expect texts(page) == ["B1", "1. Cape", "50 mm", "join to C1", "join to A1"]
  expect page.count(shape => shape is :circle(_, _, _)) == 4
}

test "a heavy line is cut at the frame" {
  halves = Tiling.new(rectangle(300, 100), a4_window, Placement {})
  (low, high) = (point(45 * mm, 98_500), point(45 * mm, 198_500))
  expect draw(halves, Cell { column: 0, row: 0 }, "", :a4).last() == :lines(:heavy, [
    segment(low, point(200 * mm, low.y)),
    segment(point(200 * mm, high.y), high),
    segment(high, low),
  ])
}

// No grid has 10,000 columns or a row with four letters: a piece is at most 283 m across, and each
// sheet adds at least 60 mm.
test "a page number is clear of the longest neighbor's label, on any paper and margin" {
  for paper in Paper.all {
    for margin in 0..=1000 {
      window = paper.window(margin * mm, mm) else continue
      neighbor = side_label(paper.frame(window.width, window.height), :above, "join to ZZZ9999")
      for digits in 1..=8 {
        total = Int(10).pow(digits) - 1
        number = page_number.label(total, total, paper, window)
        expect number.at.x + number.width() + mm < neighbor.at.x - neighbor.width() / 2
      }
    }
  }
}
