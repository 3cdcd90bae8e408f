import ./geometry { point }
import ./shapes { Label }
import ./viewer

fn saying(text: Str) -> List<Shape> { [:label(Label { text, at: point(1000, 2000), size: 3000 })] }

fn number_after(text: Str, key: Str) -> Int {
  text.cut_text(key).1?.words().first()?.to_int() else panic("expected a number")
}

test "a document with no pages is no file" {
  var document = Document.new(:a4)
  expect document.finish() == ""
}

test "the index and the lengths are right, whatever the pages say" (
  first: Text,
  others: List<Text>,
  has_stamps: Bool,
) {
  var document = Document.new(:letter, has_stamps), file = ""
  texts = [first] + others
  for text in texts { file += document.add_page(saying(text)) }
  if has_stamps {
    for i, text in texts { file += document.add_stamp(i, saying(text)) }
  }

  file += document.finish()
  expect file.starts_with("%PDF-1.7\n") and file.ends_with("\n%%EOF\n") and file.is_ascii()
  expect file.contains("/Count {others.size + 1}\n/MediaBox [0 0 612.000 792.000]")

  index = file[number_after(file, "\nstartxref\n")..].lines()
  objects = 3 + texts.size * if has_stamps { 3 } else { 2 }
  expect index[0] == "xref" and index[1] == "0 {objects + 1}" and index[objects + 3] == "trailer"
  for number in 1..=objects {
    entry = index[number + 2]
    expect entry.size == 19
    expect entry[..10].to_int() is some(at) and file[at..].starts_with("{number} 0 obj\n")
  }

  for object in file.split_text("\nendobj\n") {
    (head, some(stream)) = object.cut_text("\nstream\n") else continue
    expect stream[number_after(head, "/Length")..] == "\nendstream"
  }
}

test "a stamp shows on its own page, beneath the contents and at the same scale" {
  var document = Document.new(:a4, has_stamps: true), file = ""
  for text in ["one", "two"] { file += document.add_page(saying(text)) }
  file += document.add_stamp(1, saying("TWO"))
  file += document.add_stamp(0, saying("ONE"))
  file += document.finish()

  pages = viewer.pages(file)
  expect pages.map(page => page.writings.map(writing => writing.text).join(" "))
    == ["ONE one", "TWO two"]
  expect pages.all(page => page.writings[0].baseline == page.writings[1].baseline)
}

test "a document is refused as soon as an object would start past the index's ten digits" {
  var document = Document.new(:a4)
  _ = document.add_page([])

  var just_fits = Document { ..document, written: 9_999_999_999 }
  expect just_fits.finish().contains("\n9999999999 00000 n \n")

  document.written = 10_000_000_000
  expect document.finish() fails TooLong {}
  expect document.add_page([]) fails TooLong {}
}

test "a document is refused as soon as a stamp would start past the index's ten digits" {
  var document = Document.new(:a4, has_stamps: true)
  _ = document.add_page([])
  document.written = 10_000_000_000
  expect document.add_stamp(0, []) fails TooLong {}
}
