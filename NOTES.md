# Notes

## Open questions about the spec
- **Should a space also follow a spelled fraction, if a digit comes next?** Here it doesn't, so `⅛2`
  prints as `1/82`. Nor does one come after ¼, ½ or ¾, so `½⅛` prints as `½1/8`.

## Rules that must always hold
1. My piece comes out at its true size, and never mirrored.
2. The grain arrow turns with its piece.
3. No part of a line is lost: only blank sheets are skipped.
4. Every joining mark has exactly one partner, at the same place on the pattern.
5. The sheets of a piece can be taped into one whole, and a blank one is only printed if that needs it.
6. Of the tilings that were tried, I get one with the fewest sheets.
7. A piece's pages come out before the next piece is read: its map, and one for each sheet.
8. I can trust the ruler, the dashed lines and the map when I assemble a piece.
9. If each of several files prints alone and ends in a newline, then joined in any order they print
   too, and every piece has the size that it has alone.

## Other rules
- The output is one PDF. A piece's pages are written as soon as it ends, but a viewer can only open
  the PDF once all of it is there.
- Sheets connect when they share a side, and a ring of them around a blank middle is connected.
- A sheet whose only line is in its overlap is printed, though its neighbor has that line too.
- Each blank sheet that's printed has to be needed, but they needn't be the fewest possible. So the
  same piece can take a sheet more if its lines are drawn in another order.
- The rotations are the multiples of 15 degrees from 0 to 165, counterclockwise. In a tie, upright
  beats turned, and centered beats offset.
- Blank sheets that hold others together count toward "fewest". The map doesn't, and every piece has one.
- A sheet that has only the grain arrow isn't blank.
- A line may fall exactly on a sheet's frame.
- Rows are lettered from the top and columns are numbered from the left. Skipped sheets leave gaps in the names.
- Labels take 4 mm inside the margin. What's left has to be at least three overlaps each way, and
  90 mm wide, so that the ruler and a neighbor's label fit side by side at the foot.
- Coordinates are rounded to micrometers, and have to be within 100 m of zero, which keeps the exact
  arithmetic in 64 bits. An arc turns at most 360 degrees.
- A piece needs at least one line, and its outline needn't be closed. Its grain arrow is optional.
  It has at most one, of 1 mm or more.
- The first mistake stops the run. A piece with no `end` and input with no pieces are mistakes. If no
  piece was finished, nothing is written.
- A name's pages are exactly those of its spelling, and a long one shrinks to fit. Only 0 to 9 count
  as digits before a fraction.
- Byte-order marks at the start of any line are ignored. Elsewhere, one is a character like any other.
- A PDF's index can't reach past 10 GB, which is some five million pages. A run stops there with
  exit 3, as it does on a full disk, and its PDF can't be opened. That goes for joined files too.
