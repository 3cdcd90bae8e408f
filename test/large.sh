#!/bin/sh
# Runs pieces as large as the coordinates allow, a very detailed one, and a long stream.
set -eu
. "$(dirname "$0")/whole_pdf.sh"

cat > widest.txt <<'END'
units mm
piece Square
move -100000 -100000
line 100000 -100000
line 100000 100000
line -100000 100000
close
grain -100000 -100000 100000 100000
end
piece Circle
move 100000 0
arc 0 0 360
grain 0 0 0 100
end
END
check_whole_pdf widest.txt 2

awk 'BEGIN {
  print "units mm\npiece Traced\nmove 1500 0"
  for (i = 1; i < 100000; i++) printf "line %.3f %.3f\n", 1500 * cos(i / 15916), 1500 * sin(i / 15916)
  print "close\nend"
}' > traced.txt
check_whole_pdf traced.txt 1

awk 'BEGIN {
  print "units mm"
  for (i = 0; i < 1000; i++) print "piece Gore\nmove 0 0\nline 400 0\nline 200", 300 + i, "\nclose\nend"
}' > stream.txt
check_whole_pdf stream.txt 1000

# Numbers the widest pieces and the stream, and checks the pages against the reports.
cat widest.txt stream.txt | "$PROGRAM" --number > out.pdf 2> err
pages=$(grep -c '/Type /Page ' out.pdf)
seq -f "(page %.0f of $pages)" "$pages" > expected
grep -o '(page [^)]*)' out.pdf | cmp - expected
awk -v pages="$pages" '
  $(NF - 2) != last + 1 { gaps++ }
  { last = $NF }
  END { exit gaps || last != pages }
' err
check_ended
