import server/scenarios { CommandResult, becomes_true, run_command, start_command }
import ./inspection
import ./main { cuff, waistband, with_tool }
import ./printout { Inset, on_table, strokes }
import ./samples { Scribble, a4_window }
import ./viewer { Line }

expect label(7, 56, :a4, a4_window)
  == Label { text: "page 7 of 56", at: point(10 * mm, 288 * mm), size: 3 * mm }

test "a long number has no commas, and shrinks to no less than 2 mm" {
  // That's more pages than a PDF can hold.
  longest = label(99_999_998, 99_999_999, :a4, a4_window)
  expect longest.text == "page 99999998 of 99999999" and longest.size == 2 * mm
}

// Prints the input with and without numbers, and compares the pages, the reports and the plans.
fn check_numbering(input: Str, paper: Paper, margin: Int, overlap: Int) {
  options = "--paper {paper.name} --margin {margin} --overlap {overlap}"
  (plain, numbered) = (run_command(options, input), run_command("{options} --number", input))
  expect plain.exit_code == 0 and numbered.exit_code == 0

  (plain_pages, pages) = (viewer.pages(plain.stdout), viewer.pages(numbered.stdout))
  expect pages.size == plain_pages.size
  for i, page in pages {
    inspection.check_number(page, plain_pages[i], "page {i + 1} of {pages.size}", F64(margin))
  }

  expect numbered.stderr == with_ranges(plain.stderr, plain_pages)

  plan = with_ranges(run_command("{options} --plan", input).stdout, plain_pages)
  expect run_command("{options} --plan --number", input)
    == CommandResult { exit_code: 0, stdout: "{plan}{pages.size} pages in all\n" }
}

// Ends each report with the first and the last page that have its piece's title.
fn with_ranges(reports: Str, pages: [viewer.Page]) -> Text {
  var ranged = ""
  for line in reports.lines() {
    has_title = pages.map(page => page.writings.any(writing => writing.text == line.cut(':').0))
    first = has_title.find(true) else panic("a piece has no pages")
    ranged += "{line}; pages {first + 1} to {first + has_title.count(has => has)}\n"
  }

  ranged
}

type Scribbles = List<Scribble> where 1 <= it.size <= 3

test "each page shows its place and the total, and is otherwise the same" (
  scribbles: Scribbles,
  paper: Paper,
  margin: Inset,
  overlap: Inset,
) with scenarios {
  var input = "units mm\n"
  for scribble in scribbles {
    lines = scribble.map(((a, b)) => Line { from: on_table(a), to: on_table(b) })
    input += "piece Sample\nallowance 5\nmove 0 0\nline 9 0\nline 0 9\nclose\n{strokes(lines)}end\n"
  }

  with_tool(() => check_numbering(input, paper, margin, overlap + 1))
}

test "each of over a thousand pages shows its number, on the narrowest sheets" with scenarios {
  ring = "piece Ring\nmove 13000 0\narc 0 0 360\nend\n"
  with_tool(() => check_numbering(cuff + ring + cuff, :a4, 56, 30))
}

test "after a mistake, the total is that of the earlier pieces" with scenarios {
  with_tool(() => {
    collar = "piece Collar\nmove 0 0\nline 9 9\n{each("", "oops\nend\n{cuff}")}"
    failed = run_command("--number", input: cuff + cuff + collar)
    expect failed.exit_code == 1
    expect failed.stderr.lines()[..2]
      == ["1. Cuff: 1 sheet; pages 1 to 2", "2. Cuff: 1 sheet; pages 3 to 4"]
    expect viewer.pages(failed.stdout).map(page => page.writings[0].text)
      == ["page 1 of 4", "page 2 of 4", "page 3 of 4", "page 4 of 4"]
  })
}

const waistband_pdf: [u8] = embed "golden/waistband.pdf"

test "the pages before a mistake are numbered, on the paper that was asked for" with scenarios {
  with_tool(() => {
    input = "{waistband}piece Loop\nmove 0 0\nline 8 two\nend\n"
    failed = run_command("--number --paper a4 --margin 8 --overlap 15", input)
    expect failed.exit_code == 1 and failed.stdout.bytes == waistband_pdf
    expect failed.stderr.lines() == [
      "1. Waistband: 2 sheets, turned 90 degrees; pages 1 to 3",
      "tile: line 15: `two` isn't a number",
    ]
  })
}

test "if no piece was finished, there's nothing to number" with scenarios {
  with_tool(() => {
    expect run_command("--number", input: "units cm\npiece Tab\nmove 0 0\nline 10 0\n")
      == CommandResult { exit_code: 1, stderr: "tile: line 4: the piece above has no `end`\n" }
    expect run_command("--plan --number", input: "units cm\n")
      == CommandResult { exit_code: 1, stderr: "tile: the input has no pieces\n" }
  })
}

const hemmed_pocket = "units mm\npiece Pocket\nallowance 15\nmove 0 0\nline 150 0\nline 150 200\n"
  + "allowance 40\nline 0 200\nallowance 15\nclose\nend\n"

const pocket_plan = "1. Pocket: 1 sheet; cut 180 x 255 mm; pages 1 to 2\n"

test "a numbered plan gives a piece's pages as it ends, and the total when the input does"
    with scenarios {
  with_tool(() => {
    process = start_command("--plan --number")
    process.type_text(hemmed_pocket)
    expect becomes_true(1s, () => process.stdout() == pocket_plan)
    process.close_input()
    expect process.wait_for_exit(1s) == 0 and process.stdout() == "{pocket_plan}2 pages in all\n"
  })
}

test "a plan that ends in a mistake has no total" with scenarios {
  with_tool(() => {
    open = "piece Open\nallowance 10\nmove 0 0\nline 100 0\nline 100 100\nend\n"
    expect run_command("--number --plan", input: hemmed_pocket + open) == CommandResult {
      exit_code: 1,
      stdout: pocket_plan,
      stderr: "tile: line 17: the stitching line isn't closed: it has to end within 1 mm of its start\n",
    }
  })
}

test "page numbers or a total that can't be written exit with 3" with scenarios {
  with_tool(() => {
    process = start_command(each("--number", "--number --plan"))
    process.type_text(cuff)
    expect becomes_true(1s, () => (process.stdout() + process.stderr()).contains("pages 1 to 2"))
    process.close_output()
    process.close_input()
    expect process.wait_for_exit(1m) == 3
  })
}

test "each piece's pages follow the last one's" with scenarios {
  with_tool(() => {
    input = "units cm\npiece Cuff\nmove 0 0\nline 18 0\nline 18 6\nline 0 6\nclose\nend\n"
      + "piece Apron\nmove 0 0\nline 50 0\nline 50 50\nline 0 50\nclose\nend\n"
      + "piece Waistband\nmove 0 0\nline 80 0\nline 80 8\nline 0 8\nclose\nend\n"
    expect run_command("--plan --number --paper a4", input) == CommandResult {
      exit_code: 0,
      stdout: "1. Cuff: 1 sheet; cut 180 x 60 mm; pages 1 to 2\n"
        + "2. Apron: 6 sheets; cut 500 x 500 mm; pages 3 to 9\n"
        + "3. Waistband: 3 sheets, turned 90 degrees; cut 800 x 80 mm; pages 10 to 13\n"
        + "13 pages in all\n",
    }
  })
}

test "a blank sheet that's printed is a page, and a skipped one isn't" with scenarios {
  with_tool(() => {
    input = "units cm\npiece Cloak back\nallowance 1.5\nmove 12 0\nline 140 0\nallowance 5\n"
      + "arc 0 0 90\nallowance 0\nline 0 12\nallowance 1\narc 0 0 -90\ngrain 55 65 55 50\nend\n"
    expect run_command("--plan --number", input) == CommandResult {
      exit_code: 0,
      stdout: "1. Cloak back: 27 sheets (1 blank), 21 skipped; cut 1450 x 1465 mm; pages 1 to 28\n"
        + "28 pages in all\n",
    }
  })
}

test "pages and totals have no commas, though sheets do" with scenarios {
  with_tool(() => {
    input = "units cm\npiece Floor cloth\nmove 3000 0\narc 0 0 360\nend\n"
    expect run_command("--plan --number", input) == CommandResult {
      exit_code: 0,
      stdout: "1. Floor cloth: 1,158 sheets, 76,926 skipped; cut 60000 x 60000 mm; "
        + "pages 1 to 1159\n1159 pages in all\n",
    }
  })
}
