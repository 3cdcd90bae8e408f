# Notes

## Rules that must always hold
1. My piece comes out at its true size, and never mirrored. An allowance never moves or resizes what
   I drew, slivers included.
2. The grain arrow turns with its piece.
3. No part of a line is lost, whether I drew it or it's a cutting line: only blank sheets are skipped.
4. Every joining mark has exactly one partner, at the same place on the pattern.
5. The sheets of a piece can be taped into one whole, and a blank one is only printed if that needs it.
6. Of the tilings that were tried, I get one with the fewest sheets.
7. A piece's pages come out before the next piece is read: its map, and one for each sheet.
   With `--plan`, its report does. That holds with `--number` too.
8. I can trust the ruler, the dashed lines and the map when I assemble a piece.
9. If each of several files prints alone and ends in a newline, then joined in any order they print
   too, and every piece has the size that it has alone.
10. Every cutting line is closed, and never crosses or touches itself or another. Measured square out
    from any point of an edge, they leave at least that edge's allowance, to within 0.1 mm.
11. With `--number`, every page shows its own place in the PDF and the true total, and the reports
    agree with the pages, with or without `--plan`. Numbering adds no page, and moves or hides nothing
    on one.

## Other rules

### Reading
- The first mistake stops the run. A piece with no `end` and input with no pieces are mistakes. If no
  piece was finished, nothing is written. At `end`, `draw the outer edge first` is reported ahead of
  any other mistake in the stitching line.
- Coordinates and widths are rounded to micrometers. Each coordinate, even of a cutting line, has to be
  within 100 m of zero, which keeps the exact arithmetic in 64 bits. An arc turns at most 360 degrees.
- A piece needs at least one line. Without an allowance above 0, its lines needn't be closed. Its
  grain arrow is optional. It has at most one, of 1 mm or more.
- Byte-order marks at the start of any line are ignored. Elsewhere, one is a character like any other.

### Allowances
- A width's fraction is two whole numbers, so 1⅛ is written `9/8`.
- Even `allowance 0` needs an edge after it. An `allowance` that another replaces before any edge is no
  mistake, and the later one counts.
- A line of no length doesn't begin the stitching line, which needs three edges besides its slivers.
- A marking may lie outside the cutting line, unless it's closed and goes around the stitching line.
  It's printed, but doesn't count toward the cut size.
- **Which lines are slivers.** A last `line` of 1 mm or less back to the start is one, just as `close`
  would be, but the last short line of a curve is always an edge. A `line` is straight after an `arc`
  if no other `line`, even one of no length, and no `move`, `curve` or `close` comes between them. Such
  a line counts as an edge in a piece that asks for no width above 0, not even for a sliver, so
  `allowance 0` may stand before it there. Whether the stitching line is closed goes by where it's
  drawn to, slivers included, and slivers in a row make one corner.
- **Which crossings are excused.** A corner's sides may cross for as far as they run within 1 mm of
  each other, or within the corner's width if slivers in a row make that more. At a sliver, any of
  their lines may, unless one `line` doubles back along another. At a corner sharper than 45 degrees, a
  curve or an arc may cross or touch the other side at less than that angle, but two `line`s may not.
  If the sides never part by that distance, or if they're crossed around more area than the rest of the
  piece has, it's halved until neither is so. Sides that never part by 0.003 mm aren't excused.
- **Which gaps are filled.** At a sliver, the space between the end of a band and the stitching line is
  a slit if it's nowhere over 2 mm wider than the sliver is long. A wider one is a notch, which is only
  filled beside those edges at its foot that are no further from the band than the sliver is long.
- A crack of 0.002 mm or less between bands is filled, which moves the cutting line out by about
  0.005 mm there. So a space behind such a crack is enclosed. Two cutting lines that would touch are
  parted in the same way.

### Tiling
- The rotations are the multiples of 15 degrees from 0 to 165, counterclockwise. In a tie, upright
  beats turned, and centered beats offset.
- Sheets connect when they share a side, and a ring of them around a blank middle is connected.
- A sheet isn't blank if it has only the grain arrow, or only a line in its overlap that its neighbor
  has too. A line may fall exactly on a sheet's frame.
- Blank sheets that hold others together count toward "fewest", and the map doesn't. They needn't be
  the fewest possible, so the same piece can take a sheet more if its lines are drawn in another order.

### Pages
- Rows are lettered from the top and columns are numbered from the left. Skipped sheets leave gaps in
  the names.
- Labels take 4 mm inside the margin. What's left has to be at least three overlaps each way, and
  90 mm wide, so that the ruler and a neighbor's label fit side by side at the foot.
- A page number starts above the frame's left corner, level with the upper neighbor's label. Its type
  is 3 mm, and shrinks if the text would be wider than 30 mm, but never below 2 mm.
- A name's pages are exactly those of its spelling, and a long one shrinks to fit. Only 0 to 9 count
  as digits before a fraction. No space follows one, so `⅛2` prints as `1/82`, and `½⅛` as `½1/8`.
- A viewer can only open the PDF once all of it is there. The text of the page numbers needs the total,
  so it comes at the end of the file, and each page refers ahead to its own.
- A PDF's index can't reach past 10 GB, which is some five million pages. A run stops there with
  exit 3, as it does on a full disk, and its PDF can't be opened. That goes for joined files too.
  Page numbers count toward it, at about 200 bytes each.
