import ./piece { Piece }
import ./samples { Scribble, a4_window, rectangle, scribbled, texts }
import ./tiling { Placement }

test "the map names the printed sheets, says which are blank, and leaves out the skipped ones" {
  dots = [
    segment(point(0, 0), point(mm, 0)),
    segment(point(300 * mm, 400 * mm), point(301 * mm, 400 * mm)),
  ]
  corners = Tiling.new(Piece { name: "Dots", heavy: dots }, a4_window, Placement {})
  labels = texts(draw(corners, "1. Dots", :a4))
  expect labels[..3] == [
    "1. Dots",
    "Assembly map at 1:5. Don't cut from this page.",
    "3 sheets (1 blank), 1 skipped",
  ]
  expect labels[7..] == ["A2", "B1", "B2", "blank"]
}

test "the map of a large piece is reduced further than 1:5" {
  large = Tiling.new(rectangle(3000, 1000), a4_window, Placement {})
  expect texts(draw(large, "", :a4))[1].contains("1:17.")
}

test "the map stays within the margins" (scribble: Scribble, placement: Placement, title: Text) {
  printable = Rect { left: 6 * mm, bottom: 6 * mm, right: 204 * mm, top: 291 * mm }
  for shape in draw(Tiling.new(scribbled(scribble), a4_window, placement), title.repeat(9), :a4) {
    if shape is :lines(_, lines) {
      expect lines.all(line => printable.has(line.from) and printable.has(line.to))
    }

    if shape is :label(label) and label.align == :start {
      expect printable.has(label.at) and printable.has(label.at.moved(label.width(), label.size))
    }
  }
}

test "the map says which line to cut, if there's a stitching line" {
  plain = rectangle(100, 100)
  piece = each(plain, Piece { ..plain, stitching: rectangle(90, 90).heavy })
  labels = texts(draw(Tiling.new(piece, a4_window, Placement {}), "", :a4))
  expect labels.any(text => text.starts_with("Cut on the heavy solid line.")) == (piece != plain)
}
