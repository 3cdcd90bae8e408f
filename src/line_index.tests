import ./geometry { closed_line, point, segment }
import ./samples { PegSlot, Peg }

test "the index finds just what trying every line does" (
  ends: List<(Peg, Peg)>,
  from: Peg,
  to: Peg,
  distance: PegSlot,
) {
  // The copies make the index several levels deep.
  var lines = List<Segment>()
  for shift in 0..9 {
    lines += ends.map(((a, b)) => segment(a.point(3).moved(shift, 0), b.point(3).moved(0, shift)))
  }

  line = segment(from.point(4), to.point(4))
  expect LineIndex(lines).meeting(line, distance)
    == List.filled_by(lines.size, i => i).filter(i => line.meets(lines[i], distance))
}

fn colliding(corners: [(Int, Int)], distance: Int) -> List<List<Int>> {
  index = LineIndex(closed_line(corners.map(((x, y)) => point(x, y))))
  List.filled_by(corners.size, i => index.collisions(i, distance))
}

test "a closed line collides where it crosses, touches or doubles back, and not at its corners" {
  expect colliding([(0, 0), (5, 0), (9, 0), (0, 9)], 0) == [[], [], [], []]
  expect colliding([(0, 0), (9, 9), (9, 0), (0, 9)], 0) == [[2], [], [0], []]
  expect colliding([(0, 0), (8, 0), (8, 8), (4, 0), (0, 8)], 0) == [[2, 3], [], [0], [0], []]
  expect colliding([(0, 0), (9, 0), (5, 0)], 0) == [[1, 2], [0], [0]]
  expect colliding([(0, 0), (9, 0)], 0) == [[1], [0]]
}

test "a near miss collides if it's within the distance" {
  waist = [(0, 0), (80, 0), (80, 80), (40, 2), (0, 80)]
  expect colliding(waist, 1) == [[], [], [], [], []]
  expect colliding(waist, 2) == [[2, 3], [], [0], [0], []]
}
