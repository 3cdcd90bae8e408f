// The command's input, options, streaming and exit codes. Tests that call `with_tool`, here and in
// other files, run the real main on a simulated machine.
import server/scenarios { CommandResult, becomes_true, run_command, start_command }

pub const cuff = "units mm\npiece Cuff\nmove 0 0\nline 100 0\nline 100 50\nline 0 50\nclose\nend\n"

pub const waistband = "units cm\npiece Waistband\nallowance 1\nmove 0 0\nline 44 0\nline 44 8\n"
  + "line 0 8\nclose\nmove 22 0\nline 22 1\ngrain 10 4 34 4\nend\n"

fn page_count(file: Str) -> Int { file.count("/Type /Page ") }

pub fn with_tool(scene: fn()) {
  scenarios.run(main, autostart: false, files: [("cuff.txt", cuff)], scene)
}

test "a file and standard input give the same result" with scenarios {
  with_tool(() => {
    from_file = run_command("cuff.txt")
    expect from_file.exit_code == 0 and from_file.stderr == "1. Cuff: 1 sheet\n"
    expect page_count(from_file.stdout) == 2  // The map, and the sheet.
    expect run_command("", input: cuff) == from_file
    expect run_command("-", input: cuff) == from_file
  })
}

test "a missing file exits with 2" with scenarios {
  with_tool(() => {
    expect run_command("x")
      == CommandResult { exit_code: 2, stderr: "tile: \"x\": no such file or folder\n" }
  })
}

test "the paper, the margin and the overlap decide how much fits" with scenarios {
  with_tool(() => {
    panel = "units mm\npiece Panel\nmove 0 0\nline 380 0\nline 380 255\nline 0 255\nclose\nend\n"
    for (options, summary) in [
      ("", "2 sheets"),
      ("--paper a3", "1 sheet, turned 90 degrees"),
      ("--margin 7", "3 sheets"),
      ("--overlap 12", "3 sheets"),
    ] {
      expect run_command(options, input: panel).stderr == "1. Panel: {summary}\n"
    }
  })
}

test "options that leave no room are refused" with scenarios {
  with_tool(() => {
    for options in [
      "--margin 100",
      "--margin 90 --overlap 9",
      "--margin 59",
      "--margin -1",
      "--overlap 0",
      "--overlap 66",
      "--paper a0",
    ] {
      refused = run_command("cuff.txt {options}")
      expect refused.exit_code == 2 and refused.stdout == ""
    }
  })
}

test "an overlap of over a third of the sheet is refused, with the reason" with scenarios {
  with_tool(() => {
    refused = run_command("--paper a4 --overlap 64", input: waistband)
    expect refused.exit_code == 2 and refused.stdout == "" and refused.stderr.contains("too little")
  })
}

test "a piece's pages come out before the next piece has been sent" with scenarios {
  with_tool(() => {
    per_piece = page_count(run_command("cuff.txt").stdout)
    process = start_command(each("", "--number"))
    for sent in 1..=3 {
      process.type_text(cuff)
      expect becomes_true(1s, () => page_count(process.stdout()) == sent * per_piece)
    }

    process.close_input()
    expect process.wait_for_exit(1s) == 0 and process.stdout().ends_with("%%EOF\n")
  })
}

test "output that can't be written exits with 3" with scenarios {
  with_tool(() => {
    process = start_command(each("cuff.txt", "cuff.txt --number"))
    process.close_output()
    expect process.wait_for_exit(1m) == 3
  })
}

test "a mistake is reported with its line" with scenarios {
  with_tool(() => {
    expect run_command("", input: "units mm\npiece Cuff\n\nmove 0 zero\n")
      == CommandResult { exit_code: 1, stderr: "tile: line 4: `zero` isn't a number\n" }
    expect run_command("", input: "units mm\npiece Cuff\nmove 0 0\n")
      == CommandResult { exit_code: 1, stderr: "tile: line 3: the piece above has no `end`\n" }
  })
}

test "after a mistake, the earlier pieces still make a whole PDF" with scenarios {
  with_tool(() => {
    failed = run_command("", input: "{cuff}piece Collar\nmove 0 0\nline 9 9\n{each("", "oops")}")
    expect failed.exit_code == 1 and failed.stdout == run_command("cuff.txt").stdout
  })
}

test "input with no pieces is refused" with scenarios {
  with_tool(() => {
    expect run_command("", input: each("", "# nothing yet\n"))
      == CommandResult { exit_code: 1, stderr: "tile: the input has no pieces\n" }
  })
}
