#!/bin/sh
# Gives the widest allowance to pieces as large as the coordinates allow, and to a very detailed one.
set -eu
. "$(dirname "$0")/whole_pdf.sh"

cat > widest.txt <<'END'
units mm
piece Square
allowance 300
move -99700 -99700
line 99700 -99700
line 99700 99700
line -99700 99700
close
grain -99700 -99700 99700 99700
end
piece Circle
allowance 300
move 99699 0
arc 0 0 360
grain 0 0 0 100
end
END
check_whole_pdf widest.txt 2

"$PROGRAM" --plan widest.txt > plan
grep -q 'Square: .*; cut 200000 x 200000 mm$' plan
grep -q 'Circle: .*; cut 199998 x 199998 mm$' plan

# Rounding makes the traced edges wobble, so each wide band overlaps dozens of others.
awk 'BEGIN {
  print "units mm\npiece Traced\nallowance 300\nmove 1500 0"
  for (i = 1; i < 100000; i++) printf "line %.3f %.3f\n", 1500 * cos(i / 15916), 1500 * sin(i / 15916)
  print "close\nend"
}' | "$PROGRAM" --plan > plan
grep -q '; cut 3600 x 3600 mm$' plan
