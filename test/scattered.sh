#!/bin/sh
# Runs pieces with hundreds of separate marks, which blank sheets have to join. Each takes a few
# seconds, and the time limit is there to catch work that grows with the cube of the marks.
set -eu
. "$(dirname "$0")/whole_pdf.sh"

# Tiles a piece that has a small mark at each "X Y" of standard input. $1 names the case.
check() {
  awk '
    BEGIN { print "units mm\npiece Backdrop" }
    { print "move", $1, $2; print "line", $1 + 5, $2 }
    END { print "end" }
  ' > piece.txt
  timeout 30 "$PROGRAM" piece.txt > out.pdf 2> err || { echo "$1: exit code $?"; exit 1; }
  check_ended
}

awk 'BEGIN { for (i = 0; i < 26 * 16; i++) print i % 26 * 500, int(i / 26) * 500 }' | check rows

# The more thinly the marks are strewn, the longer the bridges between them.
for case in '600 12000' '500 20000' '250 60000'; do
  set -- $case
  awk -v marks="$1" -v side="$2" 'BEGIN {
    srand(marks)
    for (i = 0; i < marks; i++) print int(rand() * side), int(rand() * side)
  }' | check "$1 marks strewn over $2 mm"
done
