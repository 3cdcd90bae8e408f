// Which enclosed spaces get a cutting line of their own.
import random
import server/scenarios { CommandResult, run_command }
import ./allowance { bands_of, cutting_line }
import ./geometry { Point, closed_line, mm, point }
import ./main { with_tool }
import ./reader { read_one }
import ./ruling
import ./samples { either_way, with_widths }
import ./stitching { Part }
import ./survey { lines_of }
import ./turn { Turn }

test "a cape's neck has a cutting line, though its front opening is filled" {
  cape =
    read_one("allowance 15; move 80 10; line 700 10; arc 0 0 358.363; line 80 -10; arc 0 0 -345.75")

  // The neck's radius is 80.62 mm.
  expect cape.heavy.any(line => line.is_near(point(-65_623, 0), 100))
  expect cape.cut_size() == (1430, 1430)
}

// A band of cloth with a row of windows, each behind a slit that its 5 mm allowance fills. The
// sizes are of the spaces that the allowance leaves, in micrometers.
fn with_windows(spaces: [(Int, Int)], turn: Turn) -> List<Part> {
  var corners: List<Point> = [point(0, 0)], x = 0, top = 0
  for (width, height) in spaces {
    (left, right, high) = (x + 20 * mm, x + 30 * mm + width, 30 * mm + height)
    corners.extend([point(left, 0), point(left, high), point(right, high), point(right, 20 * mm)])
    corners.extend([point(left + mm, 20 * mm), point(left + mm, 0)])
    x = right
    top = max(top, high + 20 * mm)
  }

  corners.extend([point(x + 20 * mm, 0), point(x + 20 * mm, top), point(0, top)])
  with_widths(closed_line(corners.map(corner => turn.point(corner))), [5])
}

fn space_areas(edges: [Part]) -> List<F64> {
  survey.loops_of(lines_of(cutting_line(edges)))[1..].map(space => survey.area(space)).sorted()
}

test "each enclosed space is cut out if it's large enough, however thin it is" (
  seed: u64,
  turn: Turn,
) {
  var rng = random.new(seed), spaces = List<(Int, Int)>(), expected = List<F64>()
  for _ in 0..1 + rng.below(4) {
    area = [20, 98, 102, 400, 5000][rng.below(5)]
    width = [200, 3 * mm, 10 * mm, 70 * mm][rng.below(4)] + rng.below(100)
    spaces.push((width, area * mm * mm / width))
    if area >= 100 { expected.push(F64(area)) }
  }

  edges = either_way(with_windows(spaces, turn))
  ruling.check_cutting_line(lines_of(cutting_line(edges)), bands_of(edges))

  found = space_areas(edges)
  expect found.size == expected.size
  for i, area in expected.sorted() { expect (found[i] / area - 1.0).abs() < 0.015 }
}

test "an enclosed space of 100 square millimeters is large enough to cut out" {
  expect space_areas(with_windows([(10_000, 10_000)], :upright)).size == 1
  expect space_areas(with_windows([(10_000, 9999)], :upright)).is_empty()
}

test "the cutting line of an enclosed space counts in the tiling" with scenarios {
  with_tool(() => {
    input = "units cm\npiece Border\nallowance 1.5\nmove 0 0\nline 120 0\nline 120 120\n"
      + "line 61 120\nline 61 110\nallowance 10\nline 110 110\nline 110 10\nline 10 10\n"
      + "line 10 110\nline 59 110\nallowance 1.5\nline 59 120\nline 0 120\nclose\nend\n"
    expect run_command("--plan --number", input) == CommandResult {
      exit_code: 0,
      stdout: "1. Border: 26 sheets, 9 skipped; cut 1230 x 1230 mm; pages 1 to 27\n"
        + "27 pages in all\n",
    }
  })
}

test "the cutting line of a round enclosed space counts in the tiling" with scenarios {
  with_tool(() => {
    input = "units cm\npiece Hem facing\nallowance 1.5\nmove 60 1\nline 68 1\n"
      + "arc 0 0 358.315\nline 60 -1\nallowance 5\narc 0 0 -358.09\nend\n"
    expect run_command("--plan", input) == CommandResult {
      exit_code: 0,
      stdout: "1. Hem facing: 32 sheets, 16 skipped; cut 1390 x 1390 mm\n",
    }
  })
}
