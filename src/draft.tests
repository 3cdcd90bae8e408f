// Which lines get which allowance, and which drafts are refused one.
import server/scenarios { CommandResult, run_command }
import ./main { cuff, with_tool }
import ./reader { DrawingError, read_all, read_one, three_sides }

test "the first run is the stitching line, and later ones are markings that get no allowance" {
  dart = "move 40 -90; line 50 20; line 60 -90; close"
  drawing = "move 7 7; line 7 7; {three_sides}; close; {dart}; grain 9 9 9 30"
  (plain, piece) = (read_one(drawing), read_one("allowance 10; {drawing}"))
  expect piece.stitching == plain.heavy[..4] and piece.markings == plain.heavy[4..]
  expect piece.grain == plain.grain and piece.cut_size() == (120, 70)
}

test "an allowance lasts until the next, in the unit that it was given in, and not past the end" {
  hemmed = "allowance 99; units cm; allowance 1; units mm; {three_sides}; allowance 40; close"
  pieces = read_all("piece A; {hemmed}; end; piece B; {three_sides}; end")
  expect pieces.map(piece => piece.cut_size()) == [(150, 70), (100, 50)]
  expect not pieces[1].has_allowance()
}

test "an allowance of 0 changes nothing, even on a line that's open or crosses itself" {
  drawing = "{three_sides}; line 50 -9; move 1 1; line 2 2"
  expect read_one("{each("", "allowance 5;")} allowance 0; {drawing}") == read_one(drawing)
}

const tab_pdf: [u8] = embed "golden/tab.pdf"

test "a piece with no allowance above 0 prints every line heavy, just as it was drawn"
    with scenarios {
  with_tool(() => {
    drawing = "move 0 0\nline 10 0\nline 10 4\nmove 5 0\nline 5 1\n"
    printed = run_command("", input: "units cm\npiece Tab\nallowance 0\n{drawing}end\n")
    expect printed.exit_code == 0 and printed.stderr == "1. Tab: 1 sheet\n"
    expect printed.stdout.bytes == tab_pdf
  })
}

test "an allowance needs a piece, and an edge of the stitching line after it" {
  expect read_all("allowance 1") fails DrawingError.outside_piece

  given = "allowance {each(0, 15)}"
  unused = each(
    "close; {given}",
    "close; {given}; line 0 0",
    "close; {given}; move 5 5; line 9 9",
    "close; move 5 5; {given}; line 9 9",
    "line 0 1; {given}; close",
    "line 0 1; {given}; line 0 0",
  )
  expect read_one("{three_sides}; {unused}") fails AllowanceError.unused_allowance
  expect read_one("{three_sides}; line 0 1.001; {given}; close") succeeds
}

test "an allowance that no edge follows is a mistake" with scenarios {
  with_tool(() => {
    input = "units cm\npiece Tab\nmove 0 0\nline 10 0\nline 10 4\nclose\nallowance 1.5\nend\n"
    expect run_command("", input) == CommandResult {
      exit_code: 1,
      stderr: "tile: line 8: no edge follows an `allowance` in the stitching line\n",
    }
  })
}

test "with an allowance, the stitching line has to be closed and simple" {
  open = each("line 0 1.001", "move 0 50; line 0 0")
  expect read_one("allowance 1; {three_sides}; {open}") fails AllowanceError.not_closed

  tangled = each(
    "{three_sides}; line 50 0; close",
    "{three_sides}; close; line 9 9; line 9 5; close",
    "move 0 0; line 0.5 0",
    "move 0 0; line 0.5 0; close",
    "move 50 0; arc 0 0 360; arc 0 0 360",
  )
  expect read_one("allowance 1; {tangled}") fails AllowanceError.meets_itself
}

test "a stitching line that isn't closed is a mistake" with scenarios {
  with_tool(() => {
    input = "units mm\npiece Patch\nallowance 10\nmove 50 0\narc 0 0 360\nend\n"
      + "piece Open\nallowance 10\nmove 0 0\nline 100 0\nline 100 100\nline 0 2\nend\n"
    expect run_command("--plan", input) == CommandResult {
      exit_code: 1,
      stdout: "1. Patch: 1 sheet; cut 120 x 120 mm\n",
      stderr: "tile: line 13: the stitching line isn't closed: it has to end within 1 mm of its start\n",
    }
  })
}

test "the cutting line may be up to 100 m from zero" {
  (x, y) = each((99_990, 9), (-99_990, 9), (9, 99_990), (9, -99_990))
  drawing = "move 0 0; line {x} 0; line {x} {y}; line 0 {y}; close"
  expect read_one("allowance 10; {drawing}") succeeds
  expect read_one("allowance 10.001; {drawing}") fails AllowanceError.cut_out_of_range
}

test "a cutting line that's out of range is a mistake" with scenarios {
  with_tool(() => {
    expect run_command("", input: cuff.replace("move 0", "allowance 1\nmove -100000"))
      == CommandResult {
        exit_code: 1,
        stderr: "tile: line 9: the cutting line goes more than 100 m from zero\n",
      }
  })
}

test "a closed marking is refused just if it's over 1 mm past all four sides of the stitching" {
  past = List.filled_by(4, _ => each(1.0, 1.001))
  (left, right, bottom, top) = (-past[0], 100.0 + past[1], -past[2], 50.0 + past[3])
  (gap, width) = (each(0.0, 1.0, 1.001), each(0, 15))
  diamond =
    "move {left} 25; line 50 {bottom}; line {right} 25; line 50 {top}; line {left} {25.0 + gap}"
  notch = "move 5 5; move 6 6; line 9 9"
  markings = each(diamond, "{notch}; {diamond}; {notch}; move 0 0")

  var problem = ""
  _ = read_one("allowance {width}; {three_sides}; close; {markings}") catch AllowanceError(error) {
    problem = error.message
  }

  if width > 0 and gap <= 1.0 and past.all(by => by > 1.0) {
    expect problem.contains("draw the outer edge first")
  } else {
    expect problem == ""
  }
}

test "markings that only go around the stitching line together aren't refused" {
  darts = "move -9 -9; line 5 5; line 5 0; close; move 109 59; line 95 45; line 95 50; close"
  expect read_one("allowance 15; {three_sides}; close; {darts}; move 0 0; line -9 -9") succeeds
}

test "a piece that's drawn from the inside out is a mistake" with scenarios {
  with_tool(() => {
    input = "units mm\npiece Circle skirt\nallowance 15\nmove 110 0\narc 0 0 360\n"
      + "move 700 0\narc 0 0 360\nend\n"
    expect run_command("", input) == CommandResult {
      exit_code: 1,
      stderr: "tile: line 8: a marking goes around the stitching line: draw the outer edge first\n",
    }
  })
}

test "a hole, an open marking and a piece with no allowance aren't taken for inside out"
    with scenarios {
  with_tool(() => {
    input = "units mm\npiece Peplum\nallowance 15\nmove 300 0\narc 0 0 360\nmove 110 0\n"
      + "arc 0 0 360\nend\nunits mm\npiece Gusset\nallowance 10\nmove 0 0\nline 100 0\n"
      + "line 100 100\nline 0 100\nclose\nmove -20 -20\nline 120 120\nend\nunits mm\n"
      + "piece Ruff\nmove 30 0\narc 0 0 360\nmove 80 0\narc 0 0 360\nend\n"
    expect run_command("--plan", input) == CommandResult {
      exit_code: 0,
      stdout: "1. Peplum: 12 sheets; cut 630 x 630 mm\n2. Gusset: 1 sheet; cut 120 x 120 mm\n"
        + "3. Ruff: 1 sheet; cut 160 x 160 mm\n",
    }
  })
}

test "`draw the outer edge first` is reported ahead of the stitching line's other mistakes"
    with scenarios {
  with_tool(() => {
    input = "units mm\npiece Skirt\nallowance 15\nmove 110 0\narc 0 0 350\nmove 700 0\n"
      + "allowance 40\narc 0 0 360\nend\n"
    expect run_command("", input) == CommandResult {
      exit_code: 1,
      stderr: "tile: line 9: a marking goes around the stitching line: draw the outer edge first\n",
    }
  })
}
