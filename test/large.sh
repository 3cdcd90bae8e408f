#!/bin/sh
# Runs pieces as large as the coordinates allow, a very detailed one, and a long stream. The first two
# kinds run with allowances too.
set -eu

# Checks that the PDF is whole, and has a map and the reported sheets for each of $2 pieces.
check() {
  "$PROGRAM" "$1" > out.pdf 2> err
  [ "$(wc -l < err)" -eq "$2" ]
  pages=$(tr -d , < err | awk '{ total += $3 + 1 } END { print total }')
  [ "$(grep -c '/Type /Page ' out.pdf)" -eq "$pages" ]
  [ "$(tail -n 1 out.pdf)" = '%%EOF' ]
}

cat > widest.txt <<'END'
units mm
piece Square
move -100000 -100000
line 100000 -100000
line 100000 100000
line -100000 100000
close
grain -100000 -100000 100000 100000
end
piece Circle
move 100000 0
arc 0 0 360
grain 0 0 0 100
end
END
check widest.txt 2

awk 'BEGIN {
  print "units mm\npiece Traced\nmove 1500 0"
  for (i = 1; i < 100000; i++) printf "line %.3f %.3f\n", 1500 * cos(i / 15916), 1500 * sin(i / 15916)
  print "close\nend"
}' > traced.txt
check traced.txt 1

# The widest allowance brings these back to 100 m, or just short of it.
awk '{ gsub(/100000/, "99700"); sub(/^move 99700 0/, "move 99699 0"); print }
  /^piece/ { print "allowance 300" }' widest.txt > hemmed.txt
check hemmed.txt 2
"$PROGRAM" --plan hemmed.txt > plan
grep -q 'Square: .*; cut 200000 x 200000 mm$' plan
grep -q 'Circle: .*; cut 199998 x 199998 mm$' plan

# Rounding makes the traced edges wobble, so each wide band overlaps dozens of others.
awk '{ print } /^piece/ { print "allowance 300" }' traced.txt > hemmed.txt
"$PROGRAM" --plan hemmed.txt > plan
grep -q '; cut 3600 x 3600 mm$' plan

awk 'BEGIN {
  print "units mm"
  for (i = 0; i < 1000; i++) print "piece Gore\nmove 0 0\nline 400 0\nline 200", 300 + i, "\nclose\nend"
}' > stream.txt
check stream.txt 1000
