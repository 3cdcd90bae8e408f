// What --plan writes, and when. Its page ranges and total are in page_number.tests.
import server/scenarios { CommandResult, becomes_true, run_command, start_command }
import ./main { cuff, with_tool }

test "a plan is each piece's report and cut size, with no PDF" with scenarios {
  with_tool(() => {
    sash = "piece Sash ⅝\nmove 0 0\nline 700 0\nline 700 90\nmove 5 -10\nline 5 0\nend\n"
    expect run_command("--plan", input: cuff + sash) == CommandResult {
      exit_code: 0,
      stdout: "1. Cuff: 1 sheet; cut 100 x 50 mm\n"
        + "2. Sash ⅝: 3 sheets, turned 90 degrees; cut 700 x 100 mm\n",
    }
  })
}

test "a cut size rounds halves up, and leaves out the grain arrow" with scenarios {
  with_tool(() => {
    tab = "units mm\npiece Tab\nmove -10.5 -9\nline 0 11.499\ngrain 0 0 90 90\nend\n"
    expect run_command("--plan", input: tab).stdout == "1. Tab: 1 sheet; cut 11 x 20 mm\n"
  })
}

test "a cut size is measured before any turn, and includes an overhang at a fold" with scenarios {
  with_tool(() => {
    scenarios.write_file(
      "front.txt",
      "units mm\npiece Bias strip\nmove 0 0\nline 700 700\nline 650 750\nline -50 50\nclose\nend\n"
        + "piece V-neck front\nmove 0 300\nline 0 0\nallowance 15\nline 230 0\nline 230 400\n"
        + "line 80 440.4\nclose\nend\n",
    )
    expect run_command("--plan --paper tabloid front.txt") == CommandResult {
      exit_code: 0,
      stdout: "1. Bias strip: 3 sheets, turned 45 degrees; cut 750 x 750 mm\n"
        + "2. V-neck front: 2 sheets; cut 258 x 473 mm\n",
    }
  })
}

test "a piece's plan comes out before the next piece has been sent" with scenarios {
  with_tool(() => {
    process = start_command("--plan")
    process.type_text(cuff)
    expect becomes_true(1s, () => process.stdout() == "1. Cuff: 1 sheet; cut 100 x 50 mm\n")
    process.close_input()
    expect process.wait_for_exit(1s) == 0
  })
}

test "a plan has the usual mistakes and exit codes" with scenarios {
  with_tool(() => {
    expect run_command("--plan", input: "{cuff}oops\n") == CommandResult {
      exit_code: 1,
      stdout: "1. Cuff: 1 sheet; cut 100 x 50 mm\n",
      stderr: "tile: line 9: unknown command `oops`\n",
    }

    expect run_command("--plan")
      == CommandResult { exit_code: 1, stderr: "tile: the input has no pieces\n" }
    expect run_command("--plan x").exit_code == 2

    process = start_command("--plan cuff.txt")
    process.close_output()
    expect process.wait_for_exit(1m) == 3
  })
}
