// tile [FILE]
//
// Reads pattern pieces, and writes each one's pages to a PDF on standard output as soon as the
// piece ends. With --plan, it writes each one's report there instead. Only this module uses ports.
import cli
import io
import printf
import system
import ./commands { SyntaxError }
import ./draft { AllowanceError }
import ./geometry { mm }
import ./map_page
import ./page_number
import ./paper { Paper, Window }
import ./pdf { Document, TooLong }
import ./piece { Piece }
import ./reader { DrawingError, Reader }
import ./shapes { Shape }
import ./sheet_page
import ./spelling
import ./tiling

// Splits full-size pattern pieces into printer pages, and writes a PDF to standard output.
data Options {
  file: cli.FileOrDash?,   // the drawing commands, or standard input if it's left out
  paper: Paper = :letter,  // the paper in the printer
  margin: Margin = 6,      // the edge that the printer can't reach, in millimeters
  overlap: Overlap = 10,   // how far neighboring sheets overlap, in millimeters
  plan: Bool,              // write no PDF, but each piece's report with its cut size
  number: Bool,            // number the pages, and report which ones each piece has
}

// No paper is a meter wide. `Paper.window` says what fits on the chosen one.
type Margin = Int where 0 <= it <= 1000
type Overlap = Int where 1 <= it <= 1000

Options is cli.Cli {
  file as "FILE", paper as "--paper", margin as "--margin MM", overlap as "--overlap MM"
}

type Failure =
  | bad_pattern(line_number: Int, message: Text)
  | no_pieces
  | unreadable(Text)
  | unwritable(Text)

const too_long = Failure.unwritable("a PDF can't hold more than 10 GB")

// The PDF that's on its way to standard output.
type Printer {
  paper: Paper,
  window: Window,
  is_numbered: Bool,
  document: Document,
  piece_count: Int = 0,
  page_count: Int = 0,  // A plan counts these too, though its document stays empty.
}

fn Printer.new(paper: Paper, window: Window, is_numbered: Bool) -> Printer {
  Printer { paper, window, is_numbered, document: Document.new(paper, has_stamps: is_numbered) }
}

fn Printer.print(edit self, piece: Piece) {
  // The map is drawn first, and then each chosen sheet, once.
  spec chosen = tiling.fewest_sheets(piece, old @window)
  claim before map_page.draw(drawn, _, paper) { identical(drawn, chosen) and paper == old @paper }
  claim before sheet_page.draw(drawn, cell, _, paper) {
    identical(drawn, chosen)
      and paper == old @paper
      and chosen.in_reading_order().get(sheet_page.draw.calls.size) == cell
  }

  // Each drawing becomes one page, which is written before the next.
  claim before Document.add_page(_, shapes) {
    Document.add_page.calls.size == sheet_page.draw.calls.size
      and if sheet_page.draw called {
        last sheet_page.draw returned drawn and drawn == shapes
      } else {
        last map_page.draw returned drawn and drawn == shapes
      }
  }

  claim before io.write_stdout(bytes) {
    io.write_stdout.calls.size + 1 == Document.add_page.calls.size
      and last Document.add_page returned page
      and page.bytes == bytes
  }

  claim if succeeds {
    io.write_stdout.calls.size == 1 + chosen.sheet_count() and io.write_stdout never failed
  }

  claim if fails { io.write_stdout failed or Document.add_page failed }

  // The report names just the pages that the PDF gained, which are as many as a plan counts.
  claim if succeeds {
    @page_count == old @page_count + 1 + chosen.sheet_count()
      and @document.page_count() == old @document.page_count() + 1 + chosen.sheet_count()
      and io.print_error called
  }

  claim before io.print_error(line) {
    if old @is_numbered {
      line.ends_with(
        "; pages {old @page_count + 1} to {old @page_count + 1 + chosen.sheet_count()}"
      )
    }
  }

  title = @next_title(piece)
  spelled = spelling.for_paper(title)
  best = tiling.fewest_sheets(piece, @window)
  @write_page(map_page.draw(best, spelled, @paper))
  for cell in best.in_reading_order() { @write_page(sheet_page.draw(best, cell, spelled, @paper)) }

  pages = @next_pages(best.sheet_count())
  io.print_error("{title}: {best.summary()}{pages}")
}

// Reports what `print` would use, and how much fabric the piece takes.
fn Printer.plan(edit self, piece: Piece) {
  spec chosen = tiling.fewest_sheets(piece, old @window)
  claim @page_count == old @page_count + 1 + chosen.sheet_count()
  claim if succeeds and @is_numbered {
    last write(line) returned _
      and line.ends_with("; pages {old @page_count + 1} to {@page_count}\n")
  }

  title = @next_title(piece)
  (width, height) = piece.cut_size()
  best = tiling.fewest_sheets(piece, @window)
  pages = @next_pages(best.sheet_count())
  write("{title}: {best.summary()}; cut {width} x {height} mm{pages}\n")
}

fn Printer.next_title(edit self, piece: Piece) -> Text {
  @piece_count += 1
  "{@piece_count}. {printf.replace_control_chars(piece.name)}"
}

// Counts a piece's map and sheets, and returns the end of its report.
fn Printer.next_pages(edit self, sheet_count: Int) -> Text {
  first = @page_count + 1
  @page_count = first + sheet_count
  if @is_numbered { "; pages {first} to {@page_count}" } else { "" }
}

fn Printer.write_page(edit self, shapes: [Shape]) {
  write(@document.add_page(shapes) catch TooLong(_) { fail too_long })
}

// Ends the output. A plan has no PDF to end, but may have a total.
fn Printer.finish(edit self, reports_total: Bool) {
  // The PDF doesn't end before its pages have their numbers.
  claim before Document.finish {
    if old @is_numbered { Printer.number_pages returned _ }
  }

  claim if succeeds and reports_total {
    last write(line) returned _ and line == "{old @page_count} pages in all\n"
  }

  if @is_numbered { @number_pages() }
  write(@document.finish() catch TooLong(_) { fail too_long })
  if reports_total { write("{@page_count} pages in all\n") }
}

// The pages went out before their total was known, so their numbers follow as stamps.
fn Printer.number_pages(edit self) {
  // Each page in turn gets its place and the PDF's total, and nothing else.
  claim before Document.add_stamp(document, index, shapes) {
    index == Document.add_stamp.calls.size
      and shapes is [:label(label)]
      and label == page_number.label(index + 1, document.page_count(), old @paper, old @window)
  }

  claim before io.write_stdout(bytes) {
    io.write_stdout.calls.size + 1 == Document.add_stamp.calls.size
      and last Document.add_stamp returned stamp
      and stamp.bytes == bytes
  }

  // No page is left out, and none is added.
  claim if succeeds {
    io.write_stdout.calls.size == @document.page_count() and io.write_stdout never failed
  }

  claim @document.page_count() == old @document.page_count()

  total = @document.page_count()
  for index in 0..total {
    label = page_number.label(index + 1, total, @paper, @window)
    write(@document.add_stamp(index, [:label(label)]) catch TooLong(_) { fail too_long })
  }
}

// This isn't buffered, so a page has left the program by the time it returns.
fn write(text: Str) {
  io.write_stdout(text) catch e { fail Failure.unwritable("{e}") }
}

// Calls `handle` with each piece, before it reads the line after that piece's `end`.
fn each_piece(file: cli.FileOrDash?, handle: fn(Piece) fails Failure) {
  var pieces = Reader.new(), line_number = 0
  {
    var input = io.reader_or_stdin(file?.path())
    while input.read_line() is some(line) {
      line_number += 1
      if pieces.feed(line) is some(piece) { handle(piece) }
    }

    pieces.check_ended()
  } catch e {
    match e {
      SyntaxError(error) => fail Failure.bad_pattern(line_number, error.message())
      DrawingError(error) => fail Failure.bad_pattern(line_number, error.message)
      AllowanceError(error) => fail Failure.bad_pattern(line_number, error.message)
      io.Error(error) => fail Failure.unreadable("{error}")
      Failure(failure) => fail failure
    }
  }
}

fn run(options: Options, window: Window) {
  // Each line goes to the reader before the next is read.
  claim before io.Reader.read_line {
    after io.Reader.read_line returned some(_) { Reader.feed called }
  }

  // No more is read until each piece that has ended has been printed, or planned.
  claim before io.Reader.read_line {
    if options.plan {
      after Reader.feed returned some(_) { Printer.plan returned _ }
    } else {
      after Reader.feed returned some(_) { Printer.print returned _ }
    }
  }

  // A plan has no pages, and a PDF has no report in it.
  claim if options.plan { Document.add_page never called } else { Printer.plan never called }

  // What's printed is the piece that was just read, on the paper that was asked for.
  claim before Printer.print(used, piece) {
    used.paper == options.paper
      and used.window == window
      and last Reader.feed returned ended
      and ended == piece
  }

  claim before Printer.plan(used, piece) {
    used.window == window and last Reader.feed returned ended and ended == piece
  }

  // Pages are numbered just if that was asked for, and the reports count from the PDF's last page.
  claim if not options.number { Document.add_stamp never called }
  claim before Printer.print(used, _) {
    used.is_numbered == options.number and used.page_count == used.document.page_count()
  }

  claim before Printer.plan(used, _) { used.is_numbered == options.number }
  claim before Printer.finish(used, _) { used.is_numbered == options.number }

  claim never uses Stdout except [Printer.print, Printer.plan, Printer.finish]

  var printer = Printer.new(options.paper, window, is_numbered: options.number)
  each_piece(options.file, piece => {
    if options.plan { printer.plan(piece) } else { printer.print(piece) }
  }) catch failure {
    // The pieces before a mistake are whole, so they still make a PDF that can be printed.
    if failure is not :unwritable(_) { printer.finish(reports_total: false) }
    fail failure
  }

  if printer.piece_count == 0 { fail Failure.no_pieces }
  printer.finish(reports_total: options.plan and options.number)
}

// Prints the failure, and returns its exit code.
fn report(failure: Failure) -> u8 {
  (exit_code, message) = match failure {
    :bad_pattern(line_number, problem) => (u8(1), "line {line_number}: {problem}")
    :no_pieces => (u8(1), "the input has no pieces")
    :unreadable(reason) => (u8(2), reason)
    :unwritable(reason) => (u8(3), "the output is incomplete: {reason}")
  }

  io.report(exit_code, "tile: {system.unquoted_line(message)}")
}

fn main() -> u8 {
  // The sheets have the overlap that was asked for, and fill the paper up to its margin and labels.
  claim before run(asked, window) {
    window.overlap == asked.overlap * mm
      and window.width + 2 * (asked.margin * mm + paper.label_strip) == asked.paper.width
      and window.height + 2 * (asked.margin * mm + paper.label_strip) == asked.paper.height
  }

  options = cli.read<Options>("tile") catch e { return cli.report(e) }
  window = options.paper.window(options.margin * mm, options.overlap * mm) else return cli.report(
    cli.invalid("tile", "--margin and --overlap leave too little of the paper")
  )

  run(options, window) catch failure { return report(failure) }
  0
}
