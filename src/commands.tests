import server/scenarios { CommandResult, run_command }
import ./main { cuff, with_tool }

test "numbers are read to the nearest micrometer, in the given unit" {
  expect parse("move 1.5 -2", :mm) == :draw(:move(point(1500, -2000)))
  expect parse("line 1.5 0.00006", :cm) == :draw(:line(point(15_000, 1)))
  expect parse("line 0.625 1", :inch) == :draw(:line(point(15_875, 25_400)))
}

test "comments and blank lines say nothing, but a name keeps its #" {
  expect parse(each("", " \t", "# piece Cloak"), :mm) is none
  expect parse("\tclose  # the hem", :mm) == :draw(:close)
  expect parse("piece  Guard  #2 ", :mm) == :piece("Guard #2")
}

test "byte-order marks at the start of any line change nothing" {
  line = each("", " ", "# note", "units cm", "piece Guard #2", "move 1 2", "  close", "end")
  marks = "\u{feff}".repeat(each(1..=3))
  expect parse(marks + line, :mm) == parse(line, :mm)
}

test "past the start of a line, a byte-order mark is a character like any other" {
  expect parse(each(" \u{feff}end", "\u{feff} \u{feff}end"), :mm) fails :unknown_command(
    "\u{feff}end"
  )
  expect parse("end\u{feff}", :mm) fails :unknown_command("end\u{feff}")
  expect parse("piece \u{feff}A", :mm) == :piece("\u{feff}A")
}

test "a byte-order mark in the middle of a line isn't ignored" with scenarios {
  with_tool(() => {
    expect run_command("", input: "units mm\npiece Tab\nmove 0 0\nline \u{feff}10 0\nend\n")
      == CommandResult { exit_code: 1, stderr: "tile: line 4: `\u{feff}10` isn't a number\n" }
  })
}

test "a coordinate may be up to 100 m from zero" {
  expect parse("move 100000 -100000", :mm) == :draw(:move(point(100_000_000, -100_000_000)))
  expect parse(
    each("move 100000.001 0", "move 0 -100000.001", "move 1e300 0"),
    :mm,
  ) fails :out_of_range
}

test "a malformed line says what was expected" {
  expect parse(each("line 1", "line 1 2 3"), :mm) fails :expected("line X Y")
  expect parse("arc 0 0 {each("360.1", "-361")}", :mm) fails :sweep_too_wide
  expect parse("piece", :mm) fails :expected("piece NAME")
  expect parse("units feet", :mm) fails :expected("units mm|cm|in")
  expect parse("end now", :mm) fails :expected("end")
  expect parse("close it", :mm) fails :expected("close")
  expect parse("scale 2", :mm) fails :unknown_command("scale")
  expect parse("move 0 {each("1,5", "nan", "inf")}", :mm) fails :not_a_number(_)
  expect parse([0xff], :mm) fails :not_utf8
}

test "a width is a number or a fraction, in the given unit" {
  expect parse("allowance 5/8", :inch) == :draw(:allowance(15_875))
  expect parse("allowance 1/3  # a hem", :cm) == :draw(:allowance(3333))
  expect parse("allowance 1.5", :cm) == :draw(:allowance(15_000))
  expect parse("allowance {each("0", "0/8", "0.0004")}", :mm) == :draw(:allowance(0))
  expect parse("allowance {each("30", "60/2")}", :cm) == :draw(:allowance(300_000))
}

test "a width is refused if it's malformed, out of range or has no unit" {
  word = each(
    "-1",
    "-0.0001",
    "300.001",
    "601/2",
    "1e300",
    "nan",
    "inf",
    "wide",
    "1,5",
    "⅝",
    "1/0",
    "0/0",
    "-1/2",
    "-1/-2",
    "1/",
    "/2",
    "1/2/3",
    "1.5/2",
  )
  expect parse("allowance {word}", :mm) fails :bad_width("{word}")
  expect parse("allowance 12", :inch) fails :bad_width("12")
  expect parse(each("allowance", "allowance 1 1/8"), :mm) fails :expected("allowance W")
  expect parse("allowance 0", none) fails :no_unit
}

test "a bad width is reported at its own line" with scenarios {
  with_tool(() => {
    expect run_command("", input: cuff.replace("move", "allowance 301\nmove")) == CommandResult {
      exit_code: 1,
      stderr: "tile: line 3: `301` isn't a number or a fraction from 0 to 300 mm\n",
    }
  })
}
