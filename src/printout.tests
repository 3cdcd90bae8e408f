// Prints a piece, reads its PDF back, tapes the sheets together, and looks the result over.
import vectors { vec2 }
import server/scenarios { run_command }
import ./cutting_table
import ./inspection { Pattern }
import ./main { cuff, with_tool }
import ./paper { Paper }
import ./ruling
import ./samples { Scribble, Spot }
import ./survey
import ./viewer { Line, Place }

test "the PDF asks to be printed at full size, on one side" with scenarios {
  with_tool(() => {
    expect viewer.catalog(run_command("cuff.txt").stdout)
      .contains("/ViewerPreferences << /PrintScaling /None /Duplex /Simplex >>")
  })
}

// A printer would scale a page of any other size to fit.
test "the pages are the size of the real paper" with scenarios {
  with_tool(() => {
    for (options, size) in [
      ("", vec2(8.5, 11.0) * 25.4),
      ("--paper legal", vec2(8.5, 14.0) * 25.4),
      ("--paper tabloid", vec2(11.0, 17.0) * 25.4),
      ("--paper a4", vec2(210.0, 297.0)),
      ("--paper a3", vec2(297.0, 420.0)),
    ] {
      for page in viewer.pages(run_command(options, input: cuff).stdout) {
        expect (page.size - size).length() < 0.001
      }
    }
  })
}

pub fn strokes(lines: [Line]) -> Text {
  lines.map(line => "move {line.from.x} {line.from.y}\nline {line.to.x} {line.to.y}\n").join("")
}

fn check_printout(outline: [Line], tail: Place, paper: Paper, margin: Int, overlap: Int) {
  check_drawing(strokes(outline), Pattern { cutting: outline }, tail, paper, margin, overlap)
}

// Prints a piece, tapes it together, and looks it over.
fn check_drawing(
  drawing: Str,
  expected: Pattern,
  tail: Place,
  paper: Paper,
  margin: Int,
  overlap: Int,
) {
  grain = Line { from: tail, to: tail + vec2(180.0, 240.0) }
  input = "units mm\npiece Sample\ngrain {tail.x} {tail.y} {grain.to.x} {grain.to.y}\n{drawing}"
  options = "--paper {paper.name} --margin {margin} --overlap {overlap}"
  printed = run_command(options, input: "{input}end\n")
  expect printed.exit_code == 0

  pages = viewer.pages(printed.stdout)
  taped = cutting_table.tape_together(pages[1..])
  degrees = printed.stderr.cut_text("turned ").1?.cut(' ').0.to_float() else 0.0
  expect printed.stderr.starts_with("1. Sample: {taped.size} sheet")
  inspection.check_against_draft(taped, expected, grain, degrees)
  inspection.check_marks(taped)
  inspection.check_map(pages[0], taped)
  for page in pages { inspection.check_margins(page, F64(margin)) }
  for sheet in taped {
    inspection.check_ruler(sheet.page)
    inspection.check_guides(sheet, taped, F64(overlap))
  }
}

// The tests that print put a generated spot on a table that's about 1.3 m square.
pub fn on_table(spot: Spot) -> Place { survey.place(spot.point(5250)) }

pub type Inset = Int where 0 <= it <= 30

test "the taped sheets show the piece as it was drafted" (
  scribble: Scribble,
  tail: Spot,
  paper: Paper,
  margin: Inset,
  overlap: Inset,
) with scenarios {
  // A line of no length draws nothing, so the notch makes sure that there's an outline.
  notch = Line { from: vec2(1.0, 2.0), to: vec2(9.0, 3.0) }
  lines =
    scribble.filter(((a, b)) => a != b).map(((a, b)) => Line { from: on_table(a), to: on_table(b) })
  with_tool(() => check_printout(lines + [notch], on_table(tail), paper, margin, overlap + 1))
}

test "the taped sheets show a cloak with a hollow middle" with scenarios {
  corners = [vec2(0.0, 0.0), vec2(2900.0, 400.0), vec2(2100.0, 2300.0), vec2(300.0, 1900.0)]
  outline = List.filled_by(4, i => Line { from: corners[i], to: corners[(i + 1) % 4] })
  with_tool(() => check_printout(outline, vec2(1200.0, 1000.0), :letter, 6, 10))
}

test "the taped sheets show a piece with the least room that the options allow" with scenarios {
  (margin, overlap) = each((6, 63), (35, 10), (56, 1), (56, 30))
  outline = [Line { from: vec2(0.0, 0.0), to: vec2(450.0, 20.0) }]
  with_tool(() => check_printout(outline, vec2(0.0, 10.0), :a4, margin, overlap))
}

fn box(left: Int, bottom: Int, right: Int, top: Int) -> List<Line> {
  corners = [(left, bottom), (right, bottom), (right, top), (left, top)]
  ruling.outline(corners.map(((x, y)) => vec2(F64(x), F64(y))))
}

test "the taped sheets show a panel's allowances and markings, each in its own style" (
  size: (u8, u8),
  widths: [u8; 4],
  scribble: Scribble,
  paper: Paper,
) with scenarios {
  (wide, tall) = (4 * Int(size.0) + 2, 4 * Int(size.1) + 2)
  (below, right, above, left) = (Int(widths[0]) + 1, Int(widths[1]), Int(widths[2]), Int(widths[3]))
  markings =
    scribble.filter(((a, b)) => a != b).map(((a, b)) => Line { from: on_table(a), to: on_table(b) })
  drawing = "move 0 0\nallowance {below}\nline {wide} 0\nallowance {right}\nline {wide} {tall}\n"
    + "allowance {above}\nline 0 {tall}\nallowance {left}\nclose\n{strokes(markings)}"
  expected = Pattern {
    cutting: box(-left, -below, wide + right, tall + above),
    stitching: box(0, 0, wide, tall),
    markings,
  }

  with_tool(() => check_drawing(drawing, expected, vec2(1.0, 1.0), paper, 6, 10))
}

test "the taped sheets show a border, and the cutting line inside it too" with scenarios {
  drawing = "allowance 15\nmove 0 0\nline 900 0\nline 900 900\nline 460 900\nline 460 800\n"
    + "line 800 800\nline 800 100\nline 100 100\nline 100 800\nline 440 800\nline 440 900\n"
    + "line 0 900\nclose\n"
  corners = drawing.lines().filter_map(line => {
    [_, x, y] = line.words().list() else return none
    vec2(try x.to_float(), try y.to_float())
  })

  expected = Pattern {
    cutting: box(-15, -15, 915, 915) + box(115, 115, 785, 785),
    stitching: ruling.outline(corners),
  }

  with_tool(() => check_drawing(drawing, expected, vec2(1.0, 1.0), :letter, 6, 10))
}
