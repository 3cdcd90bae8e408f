# tile

Splits full-size costume patterns into printer pages. It reads drawing commands one piece at a time,
tries 12 rotations with 36 offsets each, and picks the tiling that takes the fewest sheets. It writes
one PDF, with an assembly map for each piece and then that piece's overlapping sheets. Blank sheets
are skipped, unless the others need them to hold together.

    stet build -o tmp/tile
    tmp/tile examples/cloak.txt > tmp/cloak.pdf

With no file, it reads standard input. It reports each piece on standard error:

    1. Cloak back (cut 2): 26 sheets (1 blank), 22 skipped
    2. Hood (cut 2): 4 sheets
    3. Skirt gore (cut 6): 10 sheets, turned 90 degrees

| Option | Default | |
|-|-|-|
| `--paper NAME` | letter | letter, legal, tabloid, a4 or a3 |
| `--margin MM` | 6 | the edge that the printer can't reach, in whole millimeters |
| `--overlap MM` | 10 | how far neighboring sheets overlap, in whole millimeters |

It exits with 1 for a mistake in the pattern, with 2 for a bad option or input that can't be read,
and with 3 if the output can't be written. After a mistake, the pieces before it still make a whole PDF.

**To assemble a piece,** print at 100% and check the 50 mm ruler at the foot of a sheet. Lay the
sheets out as the map shows. At each join, trim one sheet to its frame, lay that edge on the other's
dashed line, and line up the two marks.

## Drawing a piece

    units cm
    piece Collar (cut 2)
    move 0 0
    line 42 0
    curve 42 5 40 8 36 8    # a rounded end
    line 0 8
    close
    grain 10 4 30 4
    end

X runs to the right and **Y runs up**, as on drafting paper. Coordinates from a program whose Y runs
down, as SVG's does, have to be negated first, or they describe the mirror image.

| Command | |
|-|-|
| `units mm`, `units cm`, `units in` | sets the unit from here on. It starts as mm |
| `piece NAME` … `end` | one piece. Its name is the rest of the line |
| `move X Y` | puts the pen down somewhere new, for the outline, a notch or a dart |
| `line X Y` | draws a straight line |
| `curve X1 Y1 X2 Y2 X Y` | draws a cubic Bézier curve to X Y, with two control points |
| `arc X Y DEGREES` | swings around the center X Y, counterclockwise if DEGREES is positive |
| `close` | draws a line back to the last `move` |
| `grain X1 Y1 X2 Y2` | the grain arrow, from its tail to its tip |
| `# …` | a comment, except within a name |

## What's proved, and what's tested

These are proved, for every run that doesn't panic:
- No rotation scales or mirrors a piece, apart from rounding each coordinate to the nearest micrometer.
- The grain line gets the same rotation as the outline.
- Every point of the outline and the grain line falls on a sheet that's chosen for printing.
- Those sheets connect, side to side.
- Two of them that share a side get two joining marks. Each mark has exactly one partner at the same
  place on the pattern, which is on that neighbor.
- None of the tilings that are tried has fewer sheets than the chosen one.
- Once a piece has ended, the call that prints it returns before another line is read.

These are only tested:
- Reading the commands, drawing arrowheads, and following curves to about 0.02 mm.
- That no blank sheet which is printed could be left out.
- Getting the chosen sheets onto pages, with their lines, marks and labels, and the map. One test
  reads the PDF back, tapes its sheets together by their labels and marks alone, and compares the
  result with the draft.
- That the pages leave the program while its input is still open, and pieces up to 200 m across.
