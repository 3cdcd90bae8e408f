const window = Rect { left: 0, bottom: 0, right: 100, top: 50 }

fn line(x1: Int, y1: Int, x2: Int, y2: Int) -> Segment { segment(point(x1, y1), point(x2, y2)) }

test "a line is cut where it crosses the window's edges, and keeps its direction" {
  expect clip(line(10, 10, 90, 40), window) == line(10, 10, 90, 40)
  expect clip(line(-100, 0, 200, 30), window) == line(0, 10, 100, 20)
  expect clip(line(200, 30, -100, 0), window) == line(100, 20, 0, 10)
  expect clip(line(30, 80, 30, 20), window) == line(30, 50, 30, 20)
  expect clip(line(-1, 0, 2, 2), window) == line(0, 1, 2, 2)
}

test "the window's edges and corners are part of it" {
  expect clip(line(-5, 50, 105, 50), window) == line(0, 50, 100, 50)
  expect clip(line(90, 60, 110, 40), window) == line(100, 50, 100, 50)
}

test "a line that passes by, or stops short, leaves nothing" {
  expect clip(line(91, 60, 111, 40), window) is none
  expect clip(line(-5, 51, 105, 51), window) is none
  expect clip(line(-50, 10, -1, 20), window) is none
}
