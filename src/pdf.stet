// Writes a PDF file a page at a time. It keeps only each object's position, for the index at the
// end.
import ./paper { Paper }
import ./pdf_page
import ./shapes { Shape }

// Objects 1 to 3 are these, and each page then has two: its contents, and the page itself.
const catalog = 1
const font = 2
const page_tree = 3

// The index has ten digits to say where an object starts.
type Position = Int where 0 <= it < 10_000_000_000

pub type TooLong {}

pub type Document {
  paper: Paper,
  written: Size = 0,                      // How many bytes have been handed out.
  positions: List<Position> = [0, 0, 0],  // Object n starts at positions[n - 1].
  pages: List<Int> = [],
}

pub fn Document.new(paper: Paper) -> Document { Document { paper } }

// Returns the next part of the file.
pub fn Document.add_page(edit self, shapes: [Shape]) -> Text {
  // The page tree gets one more page, which is a new object.
  claim if succeeds {
    @pages == old @pages + [@positions.size] and @positions.size > old @positions.size
  }

  claim if fails { @written >= 10_000_000_000 }

  var out = if @pages.is_empty() { @start() } else { "" }
  (contents, page) = (@new_object(), @new_object())
  operators = pdf_page.operators(shapes)
  out += @object(contents, "<< /Length {operators.size} >>\nstream\n{operators}\nendstream")
  out += @object(page, "<< /Type /Page /Parent {page_tree} 0 R /Contents {contents} 0 R >>")
  @pages.push(page)
  out
}

// Returns the rest of the file. A PDF has to have a page, so without one there's no file at all.
pub fn Document.finish(edit self) -> Text {
  if @pages.is_empty() { return "" }
  var out = @object(page_tree, """
    << /Type /Pages /Count {@pages.size}
    /MediaBox [0 0 {points(@paper.width)} {points(@paper.height)}]
    /Resources << /Font << /F1 {font} 0 R >> >>
    /Kids [
    {@pages.map(page => "{page} 0 R").join("\n")}
    ] >>
    """)

  entries = @positions.size + 1
  out += "xref\n0 {entries}\n0000000000 65535 f \n"
  for position in @positions { out += index_entry(position) }
  out + "trailer\n<< /Size {entries} /Root {catalog} 0 R >>\nstartxref\n{@written}\n%%EOF\n"
}

fn index_entry(position: Position) -> Text { "{position.zero_pad(10)} 00000 n \n" }

fn points(micrometers: Int) -> Text { (F64(micrometers) * 72.0 / 25400.0).to_fixed(3) }

fn Document.start(edit self) -> Text {
  var out = "%PDF-1.7\n"
  @written += out.size

  // A viewer would otherwise offer to shrink each page to fit, or to print on both sides.
  preferences = "/ViewerPreferences << /PrintScaling /None /Duplex /Simplex >>"
  out += @object(catalog, "<< /Type /Catalog /Pages {page_tree} 0 R {preferences} >>")
  out + @object(
    font,
    "<< /Type /Font /Subtype /Type1 /BaseFont /Courier-Bold /Encoding /WinAnsiEncoding >>",
  )
}

fn Document.new_object(edit self) -> Int {
  @positions.push(0)
  @positions.size
}

fn Document.object(edit self, number: Int, body: Str) -> Text {
  text = "{number} 0 obj\n{body}\nendobj\n"
  @positions[number - 1] = Position.of(@written) else fail TooLong {}
  @written += text.size
  text
}
