#!/bin/sh
# Asks for more than the 10 GB that a PDF can hold. A long name on every sheet is the quickest way.
# It can take over a minute. To run it: stet build && PROGRAM=tmp/main slow/too_long.sh
set -eu

piece() {
  printf 'units mm\npiece '
  head -c 3000000 /dev/zero | tr '\0' x
  printf '\nmove 100000 0\narc 0 0 360\nend\n'
}

code=0
message=$(piece | "$PROGRAM" 2>&1 > /dev/null) || code=$?
[ "$code" -eq 3 ] || { echo "expected exit code 3, but got $code"; exit 1; }
[ "$message" = "tile: the output is incomplete: a PDF can't hold more than 10 GB" ]
