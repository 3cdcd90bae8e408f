test "nearness is measured to a line's side, or to its nearer end" {
  line = segment(point(0, 0), point(40, 30))
  at = each(point(17, 19), point(23, 11), point(-3, -4), point(45, 30))
  expect line.is_near(at, 5) and not line.is_near(at, 4)
}

test "lines meet if they cross, touch or overlap, even at the largest size" {
  far = 100_000 * mm
  line = segment(point(-far, -far), point(far, far))
  expect line.meets(segment(point(-far, far), point(far, -far)), 0)
  expect line.meets(segment(point(-far, far), point(7, 7)), 0)
  expect line.meets(segment(point(1, 1), point(2, 2)), 0)
  expect not line.meets(segment(point(-far, far), point(7, 8)), 0)
  expect not segment(point(0, 0), point(1, 1)).meets(segment(point(2, 2), point(3, 3)), 1)
}
