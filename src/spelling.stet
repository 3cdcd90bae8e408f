// Spells out the fractions and the inch and foot marks that the font lacks.

// This has to come before a page is laid out, since labels are measured by their characters.
pub fn for_paper(text: Str) -> Text {
  var out = "", is_after_number = false
  for char in text.chars {
    if fraction(char) is some(spelled) {
      if is_after_number { out.push(' ') }  // Or else 1⅛ would read as 11/8.
      out += spelled
    } else {
      out.push_char(plain_mark(char))
    }

    is_after_number = char.is_digit() or fraction(char) is not none
  }

  out
}

// The font has ¼, ½ and ¾.
table fraction(char: Char) -> Str? {
  '⅛'  => "1/8"
  '⅜'  => "3/8"
  '⅝'  => "5/8"
  '⅞'  => "7/8"
  '⅓'  => "1/3"
  '⅔'  => "2/3"
  else => none
}

fn plain_mark(char: Char) -> Char {
  match char {
    '\u{2033}' => '"'   // A double prime, for inches.
    '\u{2032}' => '\''  // A prime, for feet.
    else => char
  }
}
