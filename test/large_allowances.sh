#!/bin/sh
# Gives the widest allowance to pieces as large as the coordinates allow, and to a very detailed one.
set -eu

cat > widest.txt <<'END'
units mm
piece Square
allowance 300
move -99700 -99700
line 99700 -99700
line 99700 99700
line -99700 99700
close
grain -99700 -99700 99700 99700
end
piece Circle
allowance 300
move 99699 0
arc 0 0 360
grain 0 0 0 100
end
END

# The PDF is whole, and has a map and the reported sheets for each piece.
"$PROGRAM" widest.txt > out.pdf 2> err
[ "$(wc -l < err)" -eq 2 ]
pages=$(tr -d , < err | awk '{ total += $3 + 1 } END { print total }')
[ "$(grep -c '/Type /Page ' out.pdf)" -eq "$pages" ]
[ "$(tail -n 1 out.pdf)" = '%%EOF' ]

"$PROGRAM" --plan widest.txt > plan
grep -q 'Square: .*; cut 200000 x 200000 mm$' plan
grep -q 'Circle: .*; cut 199998 x 199998 mm$' plan

# Rounding makes the traced edges wobble, so each wide band overlaps dozens of others.
awk 'BEGIN {
  print "units mm\npiece Traced\nallowance 300\nmove 1500 0"
  for (i = 1; i < 100000; i++) printf "line %.3f %.3f\n", 1500 * cos(i / 15916), 1500 * sin(i / 15916)
  print "close\nend"
}' | "$PROGRAM" --plan > plan
grep -q '; cut 3600 x 3600 mm$' plan
