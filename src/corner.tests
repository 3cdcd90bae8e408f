import server/scenarios { CommandResult, run_command }
import ./allowance { cut }
import ./main { with_tool }
import ./samples { polygon, run_through }

test "a sharp point is cut off at twice the wider allowance" {
  // At the right, the outer sides would meet 30 mm past their ends. At the top, they do at 20 mm.
  expect cut([(0, 0), (160, 0), (0, 120)], [10])
    == polygon([(-10, -10), (180, -10), (182, -4), (-10, 140)])
}

test "a sharp point is cut off, and a slit is filled" with scenarios {
  with_tool(() => {
    input = "units mm\npiece Godet\nallowance 15\nmove 0 0\nline 140 0\nline 70 240\nclose\nend\n"
      + "piece Slit cuff\nallowance 10\nmove 0 0\nline 60 0\nallowance 30\nline 120 0\n"
      + "allowance 10\nline 120 80\nline 62 80\nline 60 20\nline 58 80\nline 0 80\nclose\nend\n"
    expect run_command("--plan", input) == CommandResult {
      exit_code: 0,
      stdout: "1. Godet: 2 sheets; cut 180 x 288 mm\n"
        + "2. Slit cuff: 1 sheet; cut 140 x 120 mm\n",
    }
  })
}

test "where the width changes along a straight edge, the wider band ends square" {
  expect cut([(0, 0), (60, 0), (120, 0), (120, 80), (0, 80)], [10, 30, 10, 10, 10])
    == polygon([(-10, -10), (60, -10), (60, -30), (130, -30), (130, 90), (-10, 90)])
}

test "at a gentle bend, the narrower band runs up to the wider" {
  expect cut([(0, 0), (100, 0), (180, 60), (0, 60)], [30, 8, 0, 0]) == run_through([
    (0.0, -30.0),
    (100.0, -30.0),
    (100.0, -10.0),
    (193.333, 60.0),
    (0.0, 60.0),
    (0.0, -30.0),
  ])
}

test "an inward corner leaves no loop" {
  expect cut([(0, 0), (90, 0), (90, 40), (40, 40), (40, 90), (0, 90)], [10])
    == polygon([(-10, -10), (100, -10), (100, 50), (50, 50), (50, 100), (-10, 100)])
}
