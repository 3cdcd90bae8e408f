// Writes a PDF file a page at a time. It keeps only each object's position, for the index at the
// end.
//
// A page may have a stamp, for what isn't known yet when the page is written. The page only names
// that object, which can then come anywhere later in the file.
import ./paper { Paper }
import ./pdf_page
import ./shapes { Shape }

// Objects 1 to 3 are these, and each page then has two: its contents, and the page itself. A stamp
// is one more.
const catalog = 1
const font = 2
const page_tree = 3

// The index has ten digits to say where an object starts.
type Position = Int where 0 <= it < 10_000_000_000

pub type TooLong {}

pub type Document {
  paper: Paper,
  has_stamps: Bool,
  written: Size = 0,                      // How many bytes have been handed out.
  positions: List<Position> = [0, 0, 0],  // Object n starts at positions[n - 1].
  pages: List<Int> = [],
  stamps: List<Int> = [],
}

// If it has stamps, every page needs an `add_stamp` before `finish`.
pub fn Document.new(paper: Paper, has_stamps: Bool = false) -> Document {
  Document { paper, has_stamps }
}

pub fn Document.page_count(self) -> Int { @pages.size }

// Returns the next part of the file.
pub fn Document.add_page(edit self, shapes: [Shape]) -> Text {
  // The page tree gets one more page, which is a new object.
  claim if succeeds {
    @pages == old @pages + [@positions.size] and @positions.size > old @positions.size
  }

  claim if fails { @written >= 10_000_000_000 }

  var out = if @pages.is_empty() { @start() } else { "" }
  contents = @new_object()
  layers = if @has_stamps { "[{@new_stamp()} 0 R {contents} 0 R]" } else { "{contents} 0 R" }
  page = @new_object()
  out += @stream(contents, pdf_page.operators(shapes))
  out += @object(page, "<< /Type /Page /Parent {page_tree} 0 R /Contents {layers} >>")
  @pages.push(page)
  out
}

// Returns the next part of the file, which draws the shapes beneath all else on an earlier page.
pub fn Document.add_stamp(edit self, page_index: Int, shapes: [Shape]) -> Text {
  // Without q and Q, the stamp's change of unit would carry over, and scale the page's contents.
  @stream(@stamps[page_index], "q\n{pdf_page.operators(shapes)}Q\n")
}

// Returns the rest of the file. A PDF has to have a page, so without one there's no file at all.
pub fn Document.finish(edit self) -> Text {
  if @pages.is_empty() { return "" }
  var out = @object(page_tree, """
    << /Type /Pages /Count {@pages.size}
    /MediaBox [0 0 {points(@paper.width)} {points(@paper.height)}]
    /Resources << /Font << /F1 {font} 0 R >> >>
    /Kids [
    {@pages.map(page => "{page} 0 R").join("\n")}
    ] >>
    """)

  entries = @positions.size + 1
  out += "xref\n0 {entries}\n0000000000 65535 f \n"
  for position in @positions { out += index_entry(position) }
  out + "trailer\n<< /Size {entries} /Root {catalog} 0 R >>\nstartxref\n{@written}\n%%EOF\n"
}

fn index_entry(position: Position) -> Text { "{position.zero_pad(10)} 00000 n \n" }

fn points(micrometers: Int) -> Text { (F64(micrometers) * 72.0 / 25400.0).to_fixed(3) }

fn Document.start(edit self) -> Text {
  var out = "%PDF-1.7\n"
  @written += out.size

  // A viewer would otherwise offer to shrink each page to fit, or to print on both sides.
  preferences = "/ViewerPreferences << /PrintScaling /None /Duplex /Simplex >>"
  out += @object(catalog, "<< /Type /Catalog /Pages {page_tree} 0 R {preferences} >>")
  out + @object(
    font,
    "<< /Type /Font /Subtype /Type1 /BaseFont /Courier-Bold /Encoding /WinAnsiEncoding >>",
  )
}

fn Document.new_object(edit self) -> Int {
  @positions.push(0)
  @positions.size
}

fn Document.new_stamp(edit self) -> Int {
  stamp = @new_object()
  @stamps.push(stamp)
  stamp
}

fn Document.stream(edit self, number: Int, operators: Str) -> Text {
  @object(number, "<< /Length {operators.size} >>\nstream\n{operators}\nendstream")
}

fn Document.object(edit self, number: Int, body: Str) -> Text {
  text = "{number} 0 obj\n{body}\nendobj\n"
  @positions[number - 1] = Position.of(@written) else fail TooLong {}
  @written += text.size
  text
}
