// These tests run the real main on a simulated machine.
import server/scenarios { CommandResult, becomes_true, run_command, start_command }
import ./samples { Measure }
import ./viewer { Line }

pub const cuff = "units mm\npiece Cuff\nmove 0 0\nline 100 0\nline 100 50\nline 0 50\nclose\nend\n"

fn page_count(file: Str) -> Int { file.count("/Type /Page ") }

pub fn with_tool(scene: fn()) {
  scenarios.run(main, autostart: false, files: [("cuff.txt", cuff)], scene)
}

test "a file and standard input give the same result" with scenarios {
  with_tool(() => {
    from_file = run_command("cuff.txt")
    expect from_file.exit_code == 0 and from_file.stderr == "1. Cuff: 1 sheet\n"
    expect page_count(from_file.stdout) == 2  // The map, and the sheet.
    expect run_command("", input: cuff) == from_file
    expect run_command("-", input: cuff) == from_file
  })
}

test "a mistake is reported with its line" with scenarios {
  with_tool(() => {
    expect run_command("", input: "units mm\npiece Cuff\n\nmove 0 zero\n")
      == CommandResult { exit_code: 1, stderr: "tile: line 4: `zero` isn't a number\n" }
    expect run_command("", input: "units mm\npiece Cuff\nmove 0 0\n")
      == CommandResult { exit_code: 1, stderr: "tile: line 3: the piece above has no `end`\n" }
  })
}

test "a coordinate before the first `units` is a mistake" with scenarios {
  with_tool(() => {
    advice = "put `units mm`, `units cm` or `units in` first"
    pocket = "piece Pocket\nmove 0 0\nline 150 0\nline 150 200\nline 0 200\nclose\nend\n"
    expect run_command("", input: pocket)
      == CommandResult { exit_code: 1, stderr: "tile: line 2: {advice}\n" }

    tab =
      "# A tab\npiece Tab\ngrain 2 1 8 1\nunits cm\nmove 0 0\nline 10 0\nline 10 4\nclose\nend\n"
    expect run_command("", input: tab)
      == CommandResult { exit_code: 1, stderr: "tile: line 3: {advice}\n" }
  })
}

const tab_and_loop_pdf: [u8] = embed "golden/tab_and_loop.pdf"

test "a unit may be given inside a piece, and lasts past its end" with scenarios {
  with_tool(() => {
    tab = "piece Tab\nunits cm\nmove 0 0\nline 10 0\nline 10 4\nclose\nend\n"
    printed = run_command("", input: "{tab}piece Loop\nmove 0 0\nline 8 0\nline 8 2\nclose\nend\n")
    expect printed.exit_code == 0 and printed.stderr == "1. Tab: 1 sheet\n2. Loop: 1 sheet\n"
    expect printed.stdout.bytes == tab_and_loop_pdf
  })
}

const tab_and_pocket_pdf: [u8] = embed "golden/tab_and_pocket.pdf"

test "files that were saved on Windows can be joined" with scenarios {
  with_tool(() => {
    tab = "\u{feff}units cm\r\npiece Tab\r\nmove 0 0\r\nline 10 0\r\nline 10 4\r\nclose\r\nend\r\n"
    pocket = "\u{feff}\u{feff}units mm\r\npiece Pocket\r\n"
      + "move 0 0\r\nline 150 0\r\nline 150 200\r\nline 0 200\r\nclose\r\nend\r\n"
    printed = run_command("", input: tab + pocket)
    expect printed.stderr == "1. Tab: 1 sheet\n2. Pocket: 1 sheet\n"
    expect printed.exit_code == 0 and printed.stdout.bytes == tab_and_pocket_pdf
  })
}

test "a byte-order mark in the middle of a line isn't ignored" with scenarios {
  with_tool(() => {
    expect run_command("", input: "units mm\npiece Tab\nmove 0 0\nline \u{feff}10 0\nend\n")
      == CommandResult { exit_code: 1, stderr: "tile: line 4: `\u{feff}10` isn't a number\n" }
  })
}

test "a name can't send escape codes to the terminal" with scenarios {
  with_tool(() => {
    expect run_command("", input: cuff.replace("Cuff", "\u{1b}[31m")).stderr
      == "1. \u{fffd}[31m: 1 sheet\n"
  })
}

test "a missing file exits with 2" with scenarios {
  with_tool(() => {
    expect run_command("x")
      == CommandResult { exit_code: 2, stderr: "tile: \"x\": no such file or folder\n" }
  })
}

test "the paper, the margin and the overlap decide how much fits" with scenarios {
  with_tool(() => {
    panel = "units mm\npiece Panel\nmove 0 0\nline 380 0\nline 380 255\nline 0 255\nclose\nend\n"
    for (options, summary) in [
      ("", "2 sheets"),
      ("--paper a3", "1 sheet, turned 90 degrees"),
      ("--margin 7", "3 sheets"),
      ("--overlap 12", "3 sheets"),
    ] {
      expect run_command(options, input: panel).stderr == "1. Panel: {summary}\n"
    }
  })
}

test "options that leave no room are refused" with scenarios {
  with_tool(() => {
    for options in [
      "--margin 100",
      "--margin 90 --overlap 9",
      "--margin 59",
      "--margin -1",
      "--overlap 0",
      "--overlap 66",
      "--paper a0",
    ] {
      refused = run_command("cuff.txt {options}")
      expect refused.exit_code == 2 and refused.stdout == ""
    }
  })
}

test "a piece's pages come out before the next piece has been sent" with scenarios {
  with_tool(() => {
    per_piece = page_count(run_command("cuff.txt").stdout)
    process = start_command(each("", "--number"))
    for sent in 1..=3 {
      process.type_text(cuff)
      expect becomes_true(1s, () => page_count(process.stdout()) == sent * per_piece)
    }

    process.close_input()
    expect process.wait_for_exit(1s) == 0 and process.stdout().ends_with("%%EOF\n")
  })
}

test "after a mistake, the earlier pieces still make a whole PDF" with scenarios {
  with_tool(() => {
    failed = run_command("", input: "{cuff}piece Collar\nmove 0 0\nline 9 9\n{each("", "oops")}")
    expect failed.exit_code == 1 and failed.stdout == run_command("cuff.txt").stdout
  })
}

test "input with no pieces is refused" with scenarios {
  with_tool(() => {
    expect run_command("", input: each("", "# nothing yet\n"))
      == CommandResult { exit_code: 1, stderr: "tile: the input has no pieces\n" }
  })
}

test "output that can't be written exits with 3" with scenarios {
  with_tool(() => {
    process = start_command(each("cuff.txt", "cuff.txt --number"))
    process.close_output()
    expect process.wait_for_exit(1m) == 3
  })
}

type UnitsPlace = nowhere | above | inside | midway | below

// A small piece, with at most one `units` line.
data Tab { measure: Measure, place: UnitsPlace }

fn Tab.units_at(self, place: UnitsPlace) -> Text {
  if place == @place { "units {@measure.word}\n" } else { "" }
}

fn Tab.text(self) -> Text {
  "{@units_at(:above)}piece Tab\n{@units_at(:inside)}move 1 0\nline 5 0\n"
    + "{@units_at(:midway)}line 0 3\nclose\nend\n{@units_at(:below)}"
}

data PatternFile { first: Tab, second: Tab?, is_from_windows: Bool }

fn PatternFile.text(self) -> Text {
  text = @first.text() + (@second?.text() else "")
  if @is_from_windows { "\u{feff}" + text.replace("\n", "\r\n") } else { text }
}

type PatternFiles = List<PatternFile> where 2 <= it.size <= 4

// Returns the pattern's lines on each page, or none if the input is refused.
fn printed_outlines(input: Str) -> List<List<Line>>? {
  printed = run_command("", input)
  if printed.exit_code != 0 { return none }
  viewer.pages(printed.stdout).map(page => page.cutting)
}

test "files that print alone print joined, with each piece at the same size" (files: PatternFiles)
    with scenarios {
  with_tool(() => {
    var joined = "", expected = List<List<Line>>()
    for file in files {
      alone = printed_outlines(file.text()) else continue
      joined += file.text()
      expected += alone
    }

    if joined != "" { expect printed_outlines(joined) == expected }
  })
}

fn triangle(name: Str) -> Text {
  "units in\npiece {name}\nmove 0 0\nline 5 0\nline 0 3\nclose\nend\n"
}

const yoke_pdf: [u8] = embed "golden/yoke.pdf"

test "seam widths are spelled out on paper, and reported as they were typed" with scenarios {
  with_tool(() => {
    printed = run_command("", input: triangle("Yoke ⅝\u{2033} seams, 1⅛\u{2033} hem"))
    expect printed.exit_code == 0
      and printed.stderr == "1. Yoke ⅝\u{2033} seams, 1⅛\u{2033} hem: 1 sheet\n"
    expect printed.stdout.count(`(1. Yoke 5/8" seams, 1 1/8" hem)`) == 2  // The map, and the sheet.
    expect printed.stdout.bytes == yoke_pdf
  })
}

const sash_pdf: [u8] = embed "golden/sash.pdf"

test "a long name shrinks to fit once it's spelled out" with scenarios {
  with_tool(() => {
    name = "Łucja’s sash, 6\u{2032} long: tucks of ⅛ ⅜ ⅞, pleats of 2⅓ and ⅔, "
      + "facing 1½\u{2033}, hem 10⅝\u{2033}"
    printed = run_command("--paper a4", input: triangle(name))
    expect printed.exit_code == 0 and printed.stderr == "1. {name}: 1 sheet\n"
    expect printed.stdout.bytes == sash_pdf
  })
}

// Characters of a name, and what to type in their place to get the same pages.
table Character | typed: Str | spelled: Str {
  one_eighth    | "⅛"        | "1/8"
  three_eighths | "⅜"        | "3/8"
  five_eighths  | "⅝"        | "5/8"
  seven_eighths | "⅞"        | "7/8"
  one_third     | "⅓"        | "1/3"
  two_thirds    | "⅔"        | "2/3"
  inches        | "\u{2033}" | "\""
  feet          | "\u{2032}" | "'"
  zero          | "0"        | "0"
  nine          | "9"        | "9"
  quarter       | "¼"        | "¼"
  half          | "½"        | "½"
  three_fourths | "¾"        | "¾"
  squared       | "²"        | "²"
  letter        | "é"        | "é"
  slash         | "/"        | "/"
  space         | " "        | " "
  one_fifth     | "⅕"        | "?"
}

fn Character.is_spelled_fraction(self) -> Bool { "⅛⅜⅝⅞⅓⅔".contains(@typed) }

// Prints a piece of two sheets under this name, and again under its spelling.
fn check_spelling(name: [Character]) {
  var typed = "", spelled = ""
  for i, character in name {
    is_after_number = i > 0 and (name[i - 1] is :zero | :nine or name[i - 1].is_spelled_fraction())
    if is_after_number and character.is_spelled_fraction() { spelled += " " }
    typed += character.typed
    spelled += character.spelled
  }

  drawing = "units cm\nmove 0 0\nline 40 0\nend\n"
  printed = run_command("", input: "piece Hem {typed}\n{drawing}")
  expect printed.exit_code == 0
  expect printed.stdout == run_command("", input: "piece Hem {spelled}\n{drawing}").stdout

  title = "1. Hem {typed}".words().list().join(" ")
  expect printed.stderr == "{title}: 2 sheets, turned 90 degrees\n"
}

test "a name gives the same pages as its spelling" (name: List<Character>) with scenarios {
  with_tool(() => check_spelling(name))
}

test "so does one with every pair of those characters" with scenarios {
  var name = List<Character>()
  for first in Character.all {
    for second in Character.all { name.extend([first, second]) }
  }

  with_tool(() => check_spelling(name))
}

pub const waistband = "units cm\npiece Waistband\nallowance 1\nmove 0 0\nline 44 0\nline 44 8\n"
  + "line 0 8\nclose\nmove 22 0\nline 22 1\ngrain 10 4 34 4\nend\n"

test "an overlap of over a third of the sheet is refused, with the reason" with scenarios {
  with_tool(() => {
    refused = run_command("--paper a4 --overlap 64", input: waistband)
    expect refused.exit_code == 2 and refused.stdout == "" and refused.stderr.contains("too little")
  })
}
