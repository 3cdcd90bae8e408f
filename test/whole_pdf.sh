# The scripts that print a PDF share these checks. They expect it in out.pdf, and its report in err.

check_ended() {
  [ "$(tail -n 1 out.pdf)" = '%%EOF' ]
}

# Prints the file $1. Checks that the PDF is whole, and has a map and the reported sheets for each
# of $2 pieces.
check_whole_pdf() {
  "$PROGRAM" "$1" > out.pdf 2> err
  [ "$(wc -l < err)" -eq "$2" ]
  pages=$(tr -d , < err | awk '{ total += $3 + 1 } END { print total }')
  [ "$(grep -c '/Type /Page ' out.pdf)" -eq "$pages" ]
  check_ended
}
