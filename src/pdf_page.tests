import ./geometry { mm, segment }

test "lines that meet are one path, in millimeters" {
  (a, b, c) = (point(0, 0), point(10 * mm, 1), point(1500, 200 * mm))
  expect draw(:lines(:heavy, [segment(a, b), segment(b, c), segment(a, c)]))
    == "0.6 w 0 G [] 0 d\n0 0 m\n10 0.001 l\n1.5 200 l\n0 0 m\n1.5 200 l\nS\n"
  expect draw(:lines(:heavy, [])) == ""
}

test "a label is aligned along its own direction" {
  label = Label { text: "A1", at: point(50 * mm, 50 * mm), size: 5 * mm, align: :middle }
  expect write(label) == "0 g BT /F1 5 Tf 1 0 0 1 47 50 Tm (A1) Tj ET\n"
  expect write(Label { ..label, runs_upward: true }).contains("0 1 -1 0 50 47 Tm")
}

test "a name can't break out of its string" {
  expect escaped(`a) Tj \(`) == `a\051 Tj \134\050`
  expect escaped("Fée’s 袖\u{1b}") == `F\351e\222s ??`
}

test "the stitching line is black and dashed unlike a guide, and a marking is solid" {
  expect select(:stitching) == "0.4 w 0 G [5 1.5] 0 d\n"
  expect select(:guide) == "0.2 w 0.6 G [2 2] 0 d\n"
  expect select(:marking) == "0.4 w 0 G [] 0 d\n"
}
