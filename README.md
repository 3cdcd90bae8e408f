# tile

`tile` is for a costume shop that drafts pieces far larger than its printer's paper. You describe each
pattern piece with a few drawing commands, and it writes a PDF of overlapping sheets that tape together
into that piece at full size. It can add the seam and hem allowances too.

## A first piece

This builds the program, and drafts a waistband of 44 by 8 cm with a 1 cm seam allowance. Run it in
the project's folder.

```sh
stet build -o tmp/tile
tmp/tile > tmp/waistband.pdf <<'END'
units cm
piece Waistband
allowance 1
move 0 0
line 44 0
line 44 8
line 0 8
close
grain 10 4 34 4
end
END
```

The program reports how much paper the piece takes:

    1. Waistband: 2 sheets, turned 90 degrees

The PDF has three pages. The first is a small map of the piece, and the others are sheets A1 and B1.

1. Print the PDF at 100%, and check that the ruler at the foot of a sheet is 50 mm long.
2. Lay the sheets out as the map shows, with A1 above B1. Each says which sheet its edge joins to.
3. Where they join, trim one sheet to its gray frame, and lay that edge on the other's gray dashed line.
4. Line up the two round marks, and tape the sheets together.
5. Cut on the heavy line. The long black dashes are the stitching line.

## Running it

`tile` reads the file that you name, or else standard input. It writes one PDF to standard output, with
a map and then the sheets for each piece. For each, it tries 12 rotations with 36 offsets, and picks
the tiling that takes the fewest sheets. Blank sheets are skipped, unless the others need them to hold
together.

    tmp/tile examples/cloak.txt > tmp/cloak.pdf

It reports each piece on standard error:

    1. Cloak back (cut 2): 26 sheets (1 blank), 22 skipped
    2. Hood (cut 2): 4 sheets
    3. Skirt gore (cut 6): 10 sheets, turned 90 degrees

| Option | Default | |
|-|-|-|
| `--paper NAME` | letter | letter, legal, tabloid, a4 or a3 |
| `--margin MM` | 6 | the edge that the printer can't reach, in whole millimeters |
| `--overlap MM` | 10 | how far neighboring sheets overlap, in whole millimeters |
| `--plan` | | writes no PDF, only the report |
| `--number` | | numbers the pages, and reports which ones each piece has |

**To check before you print,** use `--plan`. As each piece ends, its report goes to standard output
instead of standard error, with its cut size:

    1. Pocket: 1 sheet; cut 180 x 255 mm

That's the cutting line's width and height as drafted, before any turn, to the nearest millimeter,
with halves rounded up. With no allowance, it measures all lines but the grain arrow.

**To check that the stack is whole,** use `--number`. Every page, maps included, then says something
like `page 7 of 56` at its top left, between the margin and the frame. Each piece's report ends with
its pages, from its map to its last sheet. With `--plan` too, a run that succeeds ends by saying how
much paper to load:

    1. Pocket: 1 sheet; cut 180 x 255 mm; pages 1 to 2
    2 pages in all

The program exits with 1 for a mistake in the pattern, with 2 for a bad option or input that can't be
read, and with 3 if the output can't be written. After a mistake, the pieces before it still make a
whole PDF, and its page numbers count only those.

## Drawing a piece

    units cm
    piece Collar (cut 2)
    move 0 0
    line 42 0
    curve 42 5 40 8 36 8    # a rounded end
    line 0 8
    close
    grain 10 4 30 4
    end

X runs to the right and **Y runs up**, as on drafting paper. Coordinates from a program whose Y runs
down, as SVG's does, have to be negated first, or they describe the mirror image.

| Command | |
|-|-|
| `units mm`, `units cm`, `units in` | sets the unit until the next `units`, even past the end of a piece |
| `piece NAME` … `end` | one piece. Its name is the rest of the line |
| `move X Y` | puts the pen down somewhere new, for the outer edge, a notch or a dart |
| `line X Y` | draws a straight line |
| `curve X1 Y1 X2 Y2 X Y` | draws a cubic Bézier curve to X Y, with two control points |
| `arc X Y DEGREES` | swings around the center X Y, counterclockwise if DEGREES is positive |
| `close` | draws a line back to the last `move` |
| `grain X1 Y1 X2 Y2` | the grain arrow, from its tail to its tip |
| `allowance W` | the seam or hem allowance of the edges that are drawn after it |
| `# …` | a comment, except within a name |

There's no default unit, so a `units` line has to come before the first coordinate or allowance.
It may stand before a piece or inside one.

## Seam and hem allowances

Draft on the stitching line, and `allowance` draws the cutting line around it:

    units mm
    piece Pocket
    allowance 15
    move 0 0
    line 150 0
    line 150 200
    allowance 40            # the hem
    line 0 200
    allowance 15
    close
    end

A width lasts until the next `allowance` or `end`. It's in the current unit, as a number or a fraction
such as `5/8`, from 0 to 300 mm. Every piece starts at 0, which also suits a fold.

The piece's first run of lines, up to the next `move`, is its **stitching line**, drawn in either
direction. Later runs are **markings**, such as darts, and get no allowance. So **draw the outer edge
first,** and remember that **a hole that's drawn as a marking gets no allowance.** Each `allowance`
needs an edge of the stitching line after it.

If any edge has an allowance above 0, the stitching line has to end within 1 mm of its start, and
mustn't cross or touch itself. The cutting line has to stay within 100 m of zero.

On the sheets and the map, **cut on the heavy line.** The stitching line has long black dashes, and
the joining guides have short gray ones. Markings are thinner solid lines. In a piece with no allowance
above 0, every line that you drew is heavy.

## What's proved, and what's tested

The program turns your commands into straight lines, lays those out on pages, and turns the pages into
PDF. What's proved about a piece's size and shape covers only the middle step. The first and the last
are tested. These things are proved, for every run that doesn't crash:
- No coordinate or width is accepted until there's a unit. Only a `units` command sets or changes it.
- An allowance never moves, resizes or drops what was drawn: the stitching line and the markings are
  those very lines, and the grain arrow is unchanged. With no allowance above 0, the piece is exactly
  as it was drawn.
- Every cutting line is closed. A piece's are checked as they're made, so that none crosses or touches
  itself or another. That check is only tested.
- No rotation scales or mirrors a piece, apart from rounding each coordinate to the nearest micrometer.
- The grain line gets the same rotation as all the other lines. Its arrow is that line, and two more
  from its tip.
- The chosen tiling is one of those that are tried, and none of them has fewer sheets. Each of its
  sheets fills the paper inside the margin and the labels, and has the given overlap.
- Every point of the heavy lines, the stitching line, the markings and the grain arrow falls on a
  sheet that's chosen for printing. Only blank sheets are skipped.
- Those sheets connect, side to side. Without any one of the blank ones, the rest would fall apart.
  Another route might still take fewer blanks.
- Two of them that share a side get two joining marks. Each mark has exactly one partner at the same
  place on the pattern, which is on that neighbor.
- A sheet's page has the whole part of each line that's on the sheet, with its ends rounded to the
  nearest micrometer, and a circle at each of its marks. They're all moved alike, and aren't scaled or
  mirrored. Each kind of line has a style that nothing else uses, and there's no other circle.
- Unless a write fails or the PDF reaches 10 GB, one page is written for the map, and then one for
  each chosen sheet.
- Unless a piece is refused as a mistake, its pages are written before the line after its `end` is
  read. With `--plan`, no page is written.
- With `--number`, the PDF isn't ended until a number has been written for each page in turn, with that
  page's place and the PDF's total. It's black, and in type of 2 to 3 mm for any total of up to eight
  digits. Writing the numbers adds no page. Without `--number`, none is written.
- With `--number`, a printed piece's report ends with the first and last of the pages that were written
  for it. A plan counts just as many pages for that piece.

These things are only tested:
- That each command draws what you typed, at its true size in each unit and not mirrored, and that
  `allowance` does nothing but set a width. Curves are followed to about 0.02 mm.
- Which options and commands are refused, byte-order marks, and the shape of an arrowhead.
- That a piece with an allowance gets a cutting line, which goes around it and leaves each edge's
  allowance. Random shapes are compared with a slow model that rules it by hand, to 0.05 mm.
- That each enclosed space of 100 square millimeters or more gets a cutting line, and no other does.
- Which lines are the stitching line, which width each edge gets, and which lines are slivers. That a
  sliver leaves an ordinary corner, and opens no slit.
- Which stitching lines and markings are refused, and that a tapered point or slit isn't.
- What `--plan` prints and when, including its page ranges and total.
- That some sample pieces, with and without allowances and page numbers, give exactly the PDFs that
  are kept in src/golden.
- That each page number shows on its own page, clear of the other labels, and moves or hides nothing.
- That files which print alone also print joined, at the same sizes.
- Which characters of a name print, and how they're spelled.
- The angle of each rotation, and where each offset puts the piece.
- The rest of a sheet: its ruler, frame, dashed lines and labels, and the crosses of its marks.
- The assembly map.
- Turning each page into PDF at its true size, how each kind of line looks, the paper sizes, and
  asking the viewer to print at full size.
- That the input is read to its end or its first mistake, and that the PDF is then finished.
- That the pages leave the program while its input is still open.
- That a run ends, and doesn't crash, for pieces up to 200 m across. Arithmetic is checked as it
  runs, so an overflow would stop the program, and not print a wrong line.
- That a piece with hundreds of separate marks takes seconds. Joining separate groups still takes
  time that grows with the square of the sheets, so thousands of those can take minutes.
- That an allowance around 100,000 traced edges takes seconds. If they're long spikes packed side by
  side, it can take minutes.
- The exit code at 10 GB, by slow/too_long.sh, which has to be run by hand.

Five tests cover the whole way to the paper. They read the PDF back, tape its sheets together by their
labels and marks alone, and compare the result with the draft and with the map. They also measure each
ruler, and check that each trimmed edge lands on a dashed line and that nothing is in the margin. The
PDF reader is the tests' own, and no test uses a real viewer or a printer.

## The fine print

### How the cutting line is drawn

Each edge gets a band of its width on the outside, and a curve counts as the short straight lines
that print for it. The **cutting line** is the outer boundary of the piece, its bands and their corners:
- At an outward corner, the bands' outer sides are extended until they meet, but by no more than twice
  the wider allowance. If that stops them short, a straight line joins them.
- Where they can't meet, as when the width changes along a straight edge, the wider band ends square,
  and the narrower runs up to it.
- Inward corners and tight curves leave no loops, and a slit that's narrower than its bands is filled.
  So is one that a sliver would open through an allowance.
- A thin notch can remain at an inward corner that's a little wider than square, if one edge has no
  allowance. The other's band ends square, so the cutting line runs in to the stitching line, where a
  sewer would clip that corner anyway.

A space that these enclose but don't cover, such as a cape's neck behind a narrow front opening, gets
its own closed cutting line if it's 100 square millimeters or more. That line is on the sheets and the
map, and counts in the tiling, but doesn't change the cut size. A smaller space is filled.

An allowance can overhang a fold, where its edge meets the fold at a slant, as a V-neck does. That
overhang counts toward the cut size.

### Slivers and tapered points

A gap of 1 mm or less at the start of the stitching line is a **sliver**, with or without `close`. So is
each `line` of 1 mm or less straight after an `arc`, which lets you type an arc's end rounded. A sliver
prints as it was drawn, but counts as a corner, and not as an edge or a crossing. Other tiny edges stay
edges.

Sides that meet only at their shared corner are sound, however finely they taper. A curve or an arc is
even excused for crossing the other side there, for as far as they run within 1 mm of each other. A
`line` that doubles back along another is refused. So may a curved piece be, if the whole of it is
under 0.05 mm thick, since curves are only followed to about 0.02 mm.

### Markings that go around a piece

With an allowance above 0, it's a mistake if a closed marking reaches over 1 mm past the stitching
line's left, right, top and bottom, all four, as the hem of a circle skirt does if its waist comes
first. A marking is closed if it ends within 1 mm of its start.

### Joined files

To print several files, join them, as in `cat cloak.txt skirt.txt | tmp/tile`. If each prints
alone and ends in a newline, they print together in any order, and every piece keeps its size. But
the input can't show where one file ends. So a file with no `units` line, joined after another, takes
that one's unit with no warning, and so do any coordinates above a file's first `units` line. If a
file ends in a comment with no newline, that comment swallows the next file's first line, which may
be its `units`.

### Characters in names

In a name, these characters print:
- Those of ASCII and Latin-1, which has é, ñ, ß, °, ¼, ½ and ¾, apart from control characters.
- Œ and œ, the curly quotes ‘ ’ “ ”, and the dashes – and —.
- ⅛ ⅜ ⅝ ⅞ ⅓ ⅔, which are spelled 1/8, 3/8, 5/8, 7/8, 1/3 and 2/3. After a digit or another of these
  six, a space comes first, so `1⅛` prints as `1 1/8`.
- ″ and ′, which print as `"` and `'`.

Any other character prints as `?`. So does an accent that's stored separately from its letter, which
turns `Café` into `Cafe?`. The report on standard error keeps the name as it was typed, apart from
control characters and extra spaces.

### Dots and line endings

A line of no length draws no dot, so mark a point with a small cross or circle. A line of input ends
with LF or CR LF. CR alone doesn't end one, so a file that has only those is read as a single line,
and if that starts with `#`, it's all a comment.
