import random
import server/scenarios { CommandResult, run_command }
import ./crossings
import ./geometry { mm, point, segment }
import ./main { with_tool }
import ./ruling { Band }
import ./samples { either_way, polygon, with_widths }
import ./stitching { Part }
import ./survey { lines_of }
import ./turn { Turn }

pub fn cutting_line(edges: [Part]) -> List<Segment> { cutting_lines(StitchingLine(edges)).join([]) }

pub fn is_refused(edges: [Part]) -> Bool {
  edges.is_empty() or crossings.meets_itself(StitchingLine(edges))
}

// The widths repeat, if there are fewer of them than edges.
pub fn cut(corners: [(Int, Int)], widths: [Int]) -> List<Segment> {
  cutting_line(either_way(with_widths(polygon(corners), widths)))
}

test "each edge gets its own width, and a fold gets none" {
  expect cut([(0, 0), (150, 0), (150, 200), (0, 200)], [15, 10, 40, 0])
    == polygon([(0, -15), (160, -15), (160, 240), (0, 240)])
}

test "an allowance adds to the cut size, and may add a sheet" with scenarios {
  with_tool(() => {
    input = "units mm\npiece Pocket\nallowance 15\nmove 0 0\nline 150 0\nline 150 200\n"
      + "allowance 40\nline 0 200\nallowance 15\nclose\nend\n"
      + "piece Template\nmove 0 0\nline 180 0\nline 180 240\nline 0 240\nclose\nend\n"
      + "piece Bib\nmove 0 0\nallowance 15\nline 180 0\nline 180 240\nline 0 240\nclose\nend\n"
    expect run_command("--plan", input) == CommandResult {
      exit_code: 0,
      stdout: "1. Pocket: 1 sheet; cut 180 x 255 mm\n"
        + "2. Template: 1 sheet; cut 180 x 240 mm\n"
        + "3. Bib: 2 sheets, turned 90 degrees; cut 210 x 270 mm\n",
    }
  })
}

test "a piece on the fold may be drawn clockwise, in two units, with a dart" with scenarios {
  with_tool(() => {
    input = "units in\npiece Skirt front on fold\nmove 0 0\nline 0 24\nallowance 5/8\nline 11 24\n"
      + "line 11 0\nallowance 2\nunits cm\nclose\nmove 12 60.96\nline 13.5 50\nline 15 60.96\n"
      + "close\ngrain 5 45 5 20\nend\n"
    expect run_command("--plan --paper a4", input) == CommandResult {
      exit_code: 0,
      stdout: "1. Skirt front on fold: 6 sheets; cut 295 x 676 mm\n",
    }
  })
}

test "curves get an allowance, even if they overshoot the start" with scenarios {
  with_tool(() => {
    input = "units cm\npiece Cloak back\nallowance 1.5\nmove 12 0\nline 140 0\nallowance 5\n"
      + "arc 0 0 90\nallowance 1.5\nline 0 12\nallowance 1\narc 0 0 -90\ngrain 5 60 5 40\nend\n"
      + "piece Flounce\nallowance 1\nmove 6 0\nline 15.5 0\narc 0 0 65\nline 2.54 5.44\n"
      + "arc 0 0 -65\nclose\nend\n"
    expect run_command("--plan", input) == CommandResult {
      exit_code: 0,
      stdout: "1. Cloak back: 25 sheets, 23 skipped; cut 1465 x 1465 mm\n"
        + "2. Flounce: 1 sheet; cut 153 x 164 mm\n",
    }
  })
}

// Returns a random shape with slits, spikes and tight curves, which may still touch itself. Its
// corners start on a grid, and its widths often fit that grid, so that bands often just meet.
pub fn random_edges(edit rng: random.Rng) -> List<Part> {
  pitch = [mm / 5, 2 * mm, 10 * mm, 10 * mm, 70 * mm][rng.below(5)]
  var corners = List<Point>()
  for _ in 0..3 + rng.below(10) {
    corners.push_unique(point(rng.below(9) * pitch, rng.below(9) * pitch))
  }

  untangle(edit corners)
  for _ in 0..[0, 0, 1, 2][rng.below(4)] {
    corners =
      closed_line(corners).flat_map(line => [quarter_along(line), quarter_along(line.reversed())])
  }

  turn = Turn.all[rng.below(Turn.all.size)]
  var edges = List<Part>(), width = 10 * mm
  for line in closed_line(corners.map(corner => turn.point(corner))) {
    if rng.below(3) == 0 {
      width = [0, 1, 5 * mm, 10 * mm, 10 * mm + 1, rng.below(40 * mm), 300 * mm][rng.below(7)]
    }

    if line.from != line.to { edges.push(Part { line, kind: :straight, width }) }
  }

  edges
}

// Swaps the ends of any two sides that cross, which shortens the shape, until none do.
fn untangle(edit corners: List<Point>) {
  for _ in 0..corners.size {
    for i in 1..corners.size {
      for j in i + 1..corners.size {
        (a, b, c, d) = (corners[i - 1], corners[i], corners[j], corners[(j + 1) % corners.size])
        if segment(a, b).meets(segment(c, d), 0) { corners[i..j + 1].reverse() }
      }
    }
  }
}

fn quarter_along(line: Segment) -> Point {
  point((3 * line.from.x + line.to.x) / 4, (3 * line.from.y + line.to.y) / 4)
}

pub fn bands_of(edges: [Part]) -> List<Band> {
  ruling.bands(lines_of(edges.map(edge => edge.line)), edges.map(edge => F64(edge.width) / 1000.0))
}

test "the cutting line is the one that would be ruled by hand" (seed: u64) {
  var rng = random.new(seed)
  edges = random_edges(edit rng)
  if is_refused(edges) { return }

  ruling.check_cutting_line(lines_of(cutting_line(edges)), bands_of(edges))
}

test "a needle's cutting line is as ruled by hand, though its corners are all but in line" {
  needle = closed_line([point(198_345, 494_832), point(198_416, 593_827), point(198_132, 197_848)])
  edges = either_way(with_widths(needle, [10]))
  ruling.check_cutting_line(lines_of(cutting_line(edges)), bands_of(edges))
}
