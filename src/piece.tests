test "an arrow's head is at its second point" {
  (tail, tip) = (point(0, 0), point(0, 100 * mm))
  expect Piece { name: "A", heavy: [], grain: segment(tail, tip) }.arrow() == [
    segment(tail, tip),
    segment(tip, point(-4 * mm, 88 * mm)),
    segment(tip, point(4 * mm, 88 * mm)),
  ]
}

test "a grain that runs along an edge still does after any turn" (x: i16, y: i16, turn: Turn) {
  (dx, dy) = (Int(x) * mm, Int(y) * mm)
  edge = segment(point(0, 0), point(dx, dy))
  grain = segment(point(77, 33), point(dx + 77, dy + 33))
  turned = Piece { name: "A", heavy: [edge], grain }.turned(turn)
  arrow = turned.grain else panic("the grain was lost")
  expect (arrow.to.x - arrow.from.x - turned.heavy[0].to.x).abs() <= 1
  expect (arrow.to.y - arrow.from.y - turned.heavy[0].to.y).abs() <= 1
  expect (turned.heavy[0].length() - edge.length()).abs() <= 1
}
