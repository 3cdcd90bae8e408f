#!/bin/sh
# Runs pieces with hundreds of separate marks, which blank sheets have to join. Each takes a few
# seconds, and the time limit is there to catch work that grows with the cube of the marks.
set -eu

# Tiles a piece that has a small mark at each "X Y" of standard input. $1 names the case.
check() {
  awk '
    BEGIN { print "piece Backdrop" }
    { print "move", $1, $2; print "line", $1 + 5, $2 }
    END { print "end" }
  ' > piece.txt
  timeout 30 "$PROGRAM" piece.txt > out.pdf 2> err || { echo "$1: exit code $?"; exit 1; }
  [ "$(tail -n 1 out.pdf)" = '%%EOF' ]
}

awk 'BEGIN { for (i = 0; i < 26 * 16; i++) print i % 26 * 500, int(i / 26) * 500 }' | check rows
