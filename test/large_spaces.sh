#!/bin/sh
# Cuts pieces with very many enclosed spaces or slivers, and the largest cape.
set -eu

# Each of these windows is behind a slit that's filled, and so is the widest cape's neck.
awk 'BEGIN {
  print "units mm\npiece Windows\nallowance 5\nmove -20 0"
  for (x = 0; x < 90000; x += 45) {
    printf "line %d 0\nline %d 50\nline %d 50\n", x, x, x + 30
    printf "line %d 20\nline %d 20\nline %d 0\n", x + 30, x + 1, x + 1
  }
  print "line 90020 0\nline 90020 80\nline -20 80\nclose\nend"
  print "piece Cape\nallowance 300\nmove 50000 0\nline 99699 0\narc 0 0 359.9"
  print "line 49999.924 -87.266\narc 0 0 -359.9\nend"
}' | "$PROGRAM" --plan > plan
grep -q 'Windows: .*; cut 90050 x 90 mm$' plan
grep -q 'Cape: .*; cut 199999 x 199998 mm$' plan

# Between each two of these scallops, a slit tapers to a sliver.
awk 'BEGIN {
  print "units mm\npiece Scallops\nallowance 3\nmove 0 0"
  for (x = 0; x < 20000; x += 10) printf "arc %.2f 0 180\nline %d 0\n", x + 5.02, x + 10
  print "line 20000 100\nline 0 100\nclose\nend"
}' | "$PROGRAM" --plan > plan
grep -q '; cut 20006 x 111 mm$' plan
