import ./samples { a4_window }

expect label(7, 56, :a4, a4_window)
  == Label { text: "page 7 of 56", at: point(10 * mm, 288 * mm), size: 3 * mm }

test "a long number has no commas, and shrinks to no less than 2 mm" {
  // That's more pages than a PDF can hold.
  longest = label(99_999_998, 99_999_999, :a4, a4_window)
  expect longest.text == "page 99999998 of 99999999" and longest.size == 2 * mm
}
