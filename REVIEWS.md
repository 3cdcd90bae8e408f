# Reviews

## 2027-01-08, of 3dcb0bc

Two small bugs, both with allowances. None was found in the tiling, the marks or the page numbers.

### Bugs, worst first

**1. A piece that tapers smoothly to a point is refused as touching itself.**

    units mm
    piece Taper
    allowance 15
    move 0 0
    line 300 0
    line 300 100
    curve 200 0 100 0 0 0
    end

- Right: it prints with its allowance. The curve stays above the first line until they meet at their
  shared corner, so the stitching line is closed, and neither crosses nor touches itself.
- Seen: exit 1, no PDF, and `line 8: the stitching line crosses or touches itself`. It's accepted
  with `line 300 60` in place of `line 300 100`, and even if the curve ends at `0 -0.1`, where it
  really does cross.
- A crescent's tip is refused in the same way, though its curve stays inside its arc:
  `move 0 0`, `arc 0 300 60`, `line 200 200`, `curve 180 60 100 0 0 0`.

README.md says that for the bands, a curve counts as the short lines that print for it. But the
drafter can't see or choose those, and has no crossing to find in these drafts.

**2. A sliver at an inward corner cuts a slit through the whole allowance.**

    units mm
    piece L
    move 50 100
    line 50 0
    line 0 0
    line 0 200
    line 150 200
    line 150 100
    allowance 40
    line 50.1 100
    close
    end

- Right: the cutting line runs (50, 0), (50, 60), (150, 60), as it does if the last `line` is
  `line 50 100` or `line 49.9 100`. README.md says that a sliver "counts as a corner, and not as an
  edge".
- Seen: exit 0, and the heavy line runs (50, 0), (50, 100), (50.1, 100), (50.1, 60), (150, 60). That's
  a cut 40 mm deep, up to the stitching line. Gaps of 0.5 and 1 mm do the same, with or without
  `close`. It was only seen at square or nearly square inward corners, where one edge has no allowance.

### For the owner to decide

These follow README.md and NOTES.md, but could hurt a user. Lengths are millimeters, and the first
two have `allowance 15`.

1. **Should a tiny edge count as a corner anywhere, and not just at the start?** The gore `move 0 0`,
   `line 500 0`, `arc 0 0 45`, `close` is cut 547 x 390. Its arc ends at 353.553 353.553. With the
   rounded `line 353.6 353.6` before `close`, it's refused as crossing itself. With `line 353.6 353.5`,
   that corner grows a tab with no warning, and it's cut 547 x 400. The message about a crossing gives
   the line of `end`, and not the place, so such an edge is hard to find.
2. **Should a marking outside the cutting line get a warning?** A circle skirt that's drawn waist first
   (`move 110 0`, `arc 0 0 360`, `move 700 0`, `arc 0 0 360`) takes 29 sheets and exits with 0. Its hem
   has no allowance, and its only cutting line is 15 mm into the skirt from the waist. `--plan` says
   `cut 250 x 250 mm`, against 1430 x 1430 if the hem is drawn first.
3. **Should a comment that swallows a `units` line get a warning?** A file in mm ended in `# done`
   with no newline, and one in cm was joined after it. Its 150 x 200 piece became 15 x 20, with exit 0.
   A file with no `units` line also changes size when it's joined, which you've already accepted.
4. **Should an accent that's stored as a separate character print?** `Café`, written with `e` and
   U+0301, prints as `Cafe?`, though it looks just like the spelling that prints.

### What was tried

The built program was run, and its PDFs were read with a reader written for this review. There was no
real viewer or printer.

- 600 random streams, over all papers and units, with the least and most margin and overlap, some
  ending in a mistake. The sheets were laid out by their names, and compared with the draft to 0.01 mm.
  Marks paired up, sheets connected, and page numbers, reports and plans agreed. Numbering changed
  nothing else on a page.
- About 28,000 polygons with mixed widths, each with and without a sliver. None left less than its
  allowance. Of 20,000 more shapes with curves, down to 0.04 mm across, none panicked or hung.
- Odd widths and arcs, names that look like PDF or a page number, CR and CR LF, UTF-16, a 50 MB line,
  a piece twice, a piece inside another, and the program's own PDF as input.
- A file that's cut short, linked, or replaced while it's read. A full disk, a closed standard error,
  a stalled output pipe, and input that's held open.
- Outlines traced in up to 113,000 rounded or pixel-sized steps, with allowances, took at most 16 s.
  100,000 edges packed as 500 mm spikes took 130 s, but no real piece is like that.

## 2027-01-08, of a4a5718

A second look at the same code, where the review above didn't look. No new bug was found. Its two bugs
are still there.

### For the owner to decide

None of these breaks a rule, but each could hurt a user, and exits with 0 and no warning. Lengths are
millimeters.

1. **Should a wide opening behind a narrow slit lose its cutting line?** This full-circle cape has a
   160 mm neck and a 20 mm front opening: `allowance 15`, `move 80 10`, `line 700 10`,
   `arc 0 0 358.363`, `line 80 -10`, `arc 0 0 -345.75`. Its cutting line is a plain disk. The slit is
   filled, as README.md says, but so is the whole neck. Only the dashes show there, and cutting on
   those leaves no allowance, though the map says "The allowance is included."
2. **Should an allowance stop at a fold?** README.md says that a width of 0 "suits a fold". This V-neck
   front has its fold at X = 0: `move 0 300`, `line 0 0`, `allowance 15`, `line 230 0`, `line 230 400`,
   `line 80 440`, `close`. The neck's band ends square at (-13, 307.4), so it hangs 13 mm over the fold,
   and `--plan` gives a width of 258 where the folded cloth needs 245.
3. **Should a dot print?** `move 70 30`, `line 70 30` is a natural way to mark a dart's point or a
   button. As NOTES.md says, it draws nothing, and the PDF is the same without it. README.md doesn't
   say so.
4. **Should a CR with no LF be refused in a comment?** A file whose lines end in CR alone, and whose
   first is `# Hood`, is read as one comment. Joined between two others, with a newline after it, its
   piece is left out, and the other two print.

### What was tried

The built program was run, and its PDFs were read with a new reader. There was still no real viewer or
printer.

- 3,000 curved shapes with mixed widths, such as bodices, gores and scallops, each drawn again from
  another corner, backward, and with a sliver. The starting corner made no difference. The direction
  made at most 0.4 mm, between the saw teeth that a 75 mm allowance gets on an inward curve of radius
  20. The largest changes from a sliver came where it also turned the end of a curve.
- About 1,900 curved shapes and 9,000 polygons on a grid, whose bands often just touch, against a model
  of the bands and corners. Some were turned, or 99 m from zero. No cutting line was more than 0.1 mm
  too far in or out.
- Which stitching lines are refused. All 12,000 polygons with no sliver were judged rightly. Of 2,000
  with one, 33 were accepted that would be refused without it, all where the two ends run within 1 mm
  of each other, as NOTES.md allows. Of 120 refused curved shapes, one was sound: a taper like bug 1.
- Labels on maps and sheets, in 60 mixes of paper, margin and overlap. None was in the margin or on
  another label.
- A named pipe that opens 70 s late or stalls for 330 s, non-blocking pipes, closed input and output,
  and output appended to the input file. An interrupt, a hangup or a request to terminate ends the
  program at once, never with exit 0, and leaves its PDF unfinished.
- Repeated and malformed options, odd file names, 23 ways to write a number, and invisible and control
  characters in names.
- Time. A cloak in the wrong unit, a mark mistyped to 99 m, fringes, spirals, 10,000 curves, and
  allowances wider than their curves' radius each took under 3 s, and a 200 m triangle took 5 s.
  3,000 pieces on 43,000 numbered pages took 30 s, and an outline of a million lines took 42 s.
