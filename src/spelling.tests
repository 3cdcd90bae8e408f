test for_paper {
  "⅝"          => "5/8"
  "1⅛"         => "1 1/8"
  "1 ⅛"        => "1 1/8"
  "⅓⅔⅞"        => "1/3 2/3 7/8"
  "½⅜"         => "½3/8"
  "2\u{2032}⅛" => "2'1/8"
}

test "all but eight characters are left as they are" {
  var others = ""
  for code in 0..=0x10ffff {
    if Char.of(u32(code)) is some(char)
        and char is not '⅛'..='⅞' | '⅓' | '⅔' | '\u{2032}' | '\u{2033}' {
      others.push_char(char)
    }
  }

  expect for_paper(others) == others
}
