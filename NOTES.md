# Notes

## Open questions about the spec
- **Which formats?** The spec names none. The input is a small text language, and the output is one
  PDF. A piece's pages are written as soon as the piece ends, but a viewer can only open a PDF once
  all of it is there. A shop that wants paper while the stream still runs would need PostScript.
- **When do sheets "connect"?** Here, when they share a side. A corner is too little to tape. A ring
  of sheets around a blank middle counts as connected.
- **Is a sheet blank if its only line is in the overlap,** where its neighbor has that line too?
  Here it isn't, so it's printed.
- **Must a piece have a grain arrow?** Here it may have none, as felt and leather have no grain.

## Rules that must always hold
1. My piece comes out at its true size, and never mirrored.
2. The grain arrow turns with its piece.
3. No part of a line is lost: only blank sheets are skipped.
4. Every joining mark has exactly one partner, at the same place on the pattern.
5. The sheets of a piece can be taped into one whole.
6. Of the tilings that were tried, I get one with the fewest sheets.
7. A piece's pages come out before the next piece is read.
