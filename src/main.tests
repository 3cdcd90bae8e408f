// These tests run the real main on a simulated machine.
import server/scenarios { CommandResult, run_command }

const cuff = "piece Cuff\nmove 0 0\nline 100 0\nline 100 50\nline 0 50\nclose\nend\n"

fn with_tool(scene: fn()) {
  scenarios.run(main, autostart: false, files: [("cuff.txt", cuff)], scene)
}

test "a file and standard input give the same result" with scenarios {
  with_tool(() => {
    from_file = run_command("cuff.txt")
    expect from_file == CommandResult { stderr: "Cuff: 1 sheet\n" }
    expect run_command("", input: cuff) == from_file
    expect run_command("-", input: cuff) == from_file
  })
}

test "a mistake is reported with its line" with scenarios {
  with_tool(() => {
    expect run_command("", input: "piece Cuff\n\nmove 0 zero\n")
      == CommandResult { exit_code: 1, stderr: "tile: line 3: `zero` isn't a number\n" }
    expect run_command("", input: "piece Cuff\nmove 0 0\n")
      == CommandResult { exit_code: 1, stderr: "tile: line 2: the piece above has no `end`\n" }
  })
}

test "a missing file exits with 2" with scenarios {
  with_tool(() => {
    expect run_command("x")
      == CommandResult { exit_code: 2, stderr: "tile: \"x\": no such file or folder\n" }
  })
}

test "the paper, the margin and the overlap decide how much fits" with scenarios {
  with_tool(() => {
    panel = "piece Panel\nmove 0 0\nline 380 0\nline 380 255\nline 0 255\nclose\nend\n"
    for (options, summary) in [
      ("", "2 sheets"),
      ("--paper a3", "1 sheet, turned 90 degrees"),
      ("--margin 7", "3 sheets"),
      ("--overlap 12", "3 sheets"),
    ] {
      expect run_command(options, input: panel).stderr == "Panel: {summary}\n"
    }
  })
}

test "options that leave no room are refused" with scenarios {
  with_tool(() => {
    for options in ["--margin 100", "--margin -1", "--overlap 0", "--overlap 66", "--paper a0"] {
      refused = run_command("cuff.txt {options}")
      expect refused.exit_code == 2 and refused.stdout == ""
    }
  })
}
