// Which unit a coordinate is read in, and that joining files doesn't change it.
import server/scenarios { CommandResult, run_command }
import ./commands { parse }
import ./geometry { point }
import ./main { with_tool }
import ./reader { DrawingError, read_all }
import ./samples { Measure }
import ./viewer { Line }

test "every command with coordinates needs a unit, and no other does" {
  expect parse(
    each("move 0 0", "line 1 2", "curve 1 2 3 4 5 6", "arc 1 2 90", "grain 1 2 3 4"),
    none,
  ) fails :no_unit
  expect parse(each("", "# move 0 0", "units cm", "piece A", "close", "end"), none) succeeds
  expect parse("scale 2 2", none) fails :unknown_command("scale")
}

test "a coordinate before the first `units` is a mistake" with scenarios {
  with_tool(() => {
    advice = "put `units mm`, `units cm` or `units in` first"
    pocket = "piece Pocket\nmove 0 0\nline 150 0\nline 150 200\nline 0 200\nclose\nend\n"
    expect run_command("", input: pocket)
      == CommandResult { exit_code: 1, stderr: "tile: line 2: {advice}\n" }

    tab =
      "# A tab\npiece Tab\ngrain 2 1 8 1\nunits cm\nmove 0 0\nline 10 0\nline 10 4\nclose\nend\n"
    expect run_command("", input: tab)
      == CommandResult { exit_code: 1, stderr: "tile: line 3: {advice}\n" }
  })
}

test "the unit carries over to the next piece, and the pen doesn't" {
  first = "units cm; piece A; move 0 0; line 1 0; end"
  expect read_all("{first}; piece B; move 0 0; line 2 0; end")[1].heavy[0].to == point(20_000, 0)
  expect read_all("{first}; piece B; line 2 0; end") fails DrawingError.missing_move
}

const tab_and_loop_pdf: [u8] = embed "golden/tab_and_loop.pdf"

test "a unit may be given inside a piece, and lasts past its end" with scenarios {
  with_tool(() => {
    tab = "piece Tab\nunits cm\nmove 0 0\nline 10 0\nline 10 4\nclose\nend\n"
    printed = run_command("", input: "{tab}piece Loop\nmove 0 0\nline 8 0\nline 8 2\nclose\nend\n")
    expect printed.exit_code == 0 and printed.stderr == "1. Tab: 1 sheet\n2. Loop: 1 sheet\n"
    expect printed.stdout.bytes == tab_and_loop_pdf
  })
}

const tab_and_pocket_pdf: [u8] = embed "golden/tab_and_pocket.pdf"

test "files that were saved on Windows can be joined" with scenarios {
  with_tool(() => {
    tab = "\u{feff}units cm\r\npiece Tab\r\nmove 0 0\r\nline 10 0\r\nline 10 4\r\nclose\r\nend\r\n"
    pocket = "\u{feff}\u{feff}units mm\r\npiece Pocket\r\n"
      + "move 0 0\r\nline 150 0\r\nline 150 200\r\nline 0 200\r\nclose\r\nend\r\n"
    printed = run_command("", input: tab + pocket)
    expect printed.stderr == "1. Tab: 1 sheet\n2. Pocket: 1 sheet\n"
    expect printed.exit_code == 0 and printed.stdout.bytes == tab_and_pocket_pdf
  })
}

type UnitsPlace = nowhere | above | inside | midway | below

// A small piece, with at most one `units` line.
data Tab { measure: Measure, place: UnitsPlace }

fn Tab.units_at(self, place: UnitsPlace) -> Text {
  if place == @place { "units {@measure.word}\n" } else { "" }
}

fn Tab.text(self) -> Text {
  "{@units_at(:above)}piece Tab\n{@units_at(:inside)}move 1 0\nline 5 0\n"
    + "{@units_at(:midway)}line 0 3\nclose\nend\n{@units_at(:below)}"
}

data PatternFile { first: Tab, second: Tab?, is_from_windows: Bool }

fn PatternFile.text(self) -> Text {
  text = @first.text() + (@second?.text() else "")
  if @is_from_windows { "\u{feff}" + text.replace("\n", "\r\n") } else { text }
}

type PatternFiles = List<PatternFile> where 2 <= it.size <= 4

// Returns the pattern's lines on each page, or none if the input is refused.
fn printed_lines(input: Str) -> List<List<Line>>? {
  printed = run_command("", input)
  if printed.exit_code != 0 { return none }
  viewer.pages(printed.stdout).map(page => page.cutting)
}

test "files that print alone print joined, with each piece at the same size" (files: PatternFiles)
    with scenarios {
  with_tool(() => {
    var joined = "", expected = List<List<Line>>()
    for file in files {
      alone = printed_lines(file.text()) else continue
      joined += file.text()
      expected += alone
    }

    if joined != "" { expect printed_lines(joined) == expected }
  })
}
