#!/bin/sh
# Holds a real pipe open after one piece, and checks that all of that piece's pages come out anyway.
set -eu

piece() {
  printf 'units mm\npiece %s\nmove 0 0\nline 700 0\nline 700 90\nline 0 90\nclose\nend\n' "$1"
}

pages() {
  grep -c '/Type /Page ' "$1" || true
}

piece Sash | "$PROGRAM" > alone.pdf 2> err
per_piece=$(pages alone.pdf)
[ "$per_piece" -gt 0 ]

mkfifo input
: > out.pdf
"$PROGRAM" < input > out.pdf 2> err &
exec 3> input
piece Sash >&3

tries=0
until [ "$(pages out.pdf)" -eq "$per_piece" ]; do
  tries=$((tries + 1))
  [ "$tries" -lt 300 ] || { echo "the first piece's pages were held back"; exit 1; }
  sleep 0.1
done

piece Belt >&3
exec 3>&-
wait $!
[ "$(pages out.pdf)" -eq $((2 * per_piece)) ]
