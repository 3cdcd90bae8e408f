import server/scenarios { run_command }
import ./main { cuff, with_tool }

test for_paper {
  "⅝"          => "5/8"
  "1⅛"         => "1 1/8"
  "1 ⅛"        => "1 1/8"
  "⅓⅔⅞"        => "1/3 2/3 7/8"
  "½⅜"         => "½3/8"
  "2\u{2032}⅛" => "2'1/8"
}

test "spelling a name leaves all but eight characters as they are" {
  var others = ""
  for code in 0..=0x10ffff {
    if Char.of(u32(code)) is some(char)
        and char is not '⅛'..='⅞' | '⅓' | '⅔' | '\u{2032}' | '\u{2033}' {
      others.push_char(char)
    }
  }

  expect for_paper(others) == others
}

test "a name can't send escape codes to the terminal" with scenarios {
  with_tool(() => {
    expect run_command("", input: cuff.replace("Cuff", "\u{1b}[31m")).stderr
      == "1. \u{fffd}[31m: 1 sheet\n"
  })
}

fn triangle(name: Str) -> Text {
  "units in\npiece {name}\nmove 0 0\nline 5 0\nline 0 3\nclose\nend\n"
}

const yoke_pdf: [u8] = embed "golden/yoke.pdf"

test "seam widths are spelled out on paper, and reported as they were typed" with scenarios {
  with_tool(() => {
    printed = run_command("", input: triangle("Yoke ⅝\u{2033} seams, 1⅛\u{2033} hem"))
    expect printed.exit_code == 0
      and printed.stderr == "1. Yoke ⅝\u{2033} seams, 1⅛\u{2033} hem: 1 sheet\n"
    expect printed.stdout.count(`(1. Yoke 5/8" seams, 1 1/8" hem)`) == 2  // The map, and the sheet.
    expect printed.stdout.bytes == yoke_pdf
  })
}

const sash_pdf: [u8] = embed "golden/sash.pdf"

test "a long name shrinks to fit once it's spelled out" with scenarios {
  with_tool(() => {
    name = "Łucja’s sash, 6\u{2032} long: tucks of ⅛ ⅜ ⅞, pleats of 2⅓ and ⅔, "
      + "facing 1½\u{2033}, hem 10⅝\u{2033}"
    printed = run_command("--paper a4", input: triangle(name))
    expect printed.exit_code == 0 and printed.stderr == "1. {name}: 1 sheet\n"
    expect printed.stdout.bytes == sash_pdf
  })
}

// Characters of a name, and what to type in their place to get the same pages.
table Character | typed: Str | spelled: Str {
  one_eighth    | "⅛"        | "1/8"
  three_eighths | "⅜"        | "3/8"
  five_eighths  | "⅝"        | "5/8"
  seven_eighths | "⅞"        | "7/8"
  one_third     | "⅓"        | "1/3"
  two_thirds    | "⅔"        | "2/3"
  inches        | "\u{2033}" | "\""
  feet          | "\u{2032}" | "'"
  zero          | "0"        | "0"
  nine          | "9"        | "9"
  quarter       | "¼"        | "¼"
  half          | "½"        | "½"
  three_fourths | "¾"        | "¾"
  squared       | "²"        | "²"
  letter        | "é"        | "é"
  slash         | "/"        | "/"
  space         | " "        | " "
  one_fifth     | "⅕"        | "?"
}

fn Character.is_spelled_fraction(self) -> Bool { "⅛⅜⅝⅞⅓⅔".contains(@typed) }

// Prints a piece of two sheets under this name, and again under its spelling.
fn check_spelling(name: [Character]) {
  var typed = "", spelled = ""
  for i, character in name {
    is_after_number = i > 0 and (name[i - 1] is :zero | :nine or name[i - 1].is_spelled_fraction())
    if is_after_number and character.is_spelled_fraction() { spelled += " " }
    typed += character.typed
    spelled += character.spelled
  }

  drawing = "units cm\nmove 0 0\nline 40 0\nend\n"
  printed = run_command("", input: "piece Hem {typed}\n{drawing}")
  expect printed.exit_code == 0
  expect printed.stdout == run_command("", input: "piece Hem {spelled}\n{drawing}").stdout

  title = "1. Hem {typed}".words().list().join(" ")
  expect printed.stderr == "{title}: 2 sheets, turned 90 degrees\n"
}

test "a name gives the same pages as its spelling" (name: List<Character>) with scenarios {
  with_tool(() => check_spelling(name))
}

test "a name with every pair of special characters gives the same pages as its spelling"
    with scenarios {
  var name = List<Character>()
  for first in Character.all {
    for second in Character.all { name.extend([first, second]) }
  }

  with_tool(() => check_spelling(name))
}
