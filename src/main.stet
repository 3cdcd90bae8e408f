// tile [FILE]
//
// Reads pattern pieces, and writes each one's pages to a PDF on standard output as soon as the
// piece ends. With --plan, it writes each one's report there instead. Only this module uses ports.
import cli
import io
import printf
import system
import ./commands { SyntaxError }
import ./draft { AllowanceError }
import ./geometry { mm }
import ./map_page
import ./page_number
import ./paper { Paper, Window }
import ./pdf { Document, TooLong }
import ./piece { Piece }
import ./reader { DrawingError, Reader }
import ./shapes { Shape }
import ./sheet_page
import ./spelling
import ./tiling { Tiling }

// Splits full-size pattern pieces into printer pages, and writes a PDF to standard output.
data Options {
  file: cli.FileOrDash?,   // the drawing commands, or standard input if it's left out
  paper: Paper = :letter,  // the paper in the printer
  margin: Margin = 6,      // the edge that the printer can't reach, in millimeters
  overlap: Overlap = 10,   // how far neighboring sheets overlap, in millimeters
  plan: Bool,              // write no PDF, but each piece's report with its cut size
  number: Bool,            // number the pages, and report which ones each piece has
}

// No paper is a meter wide. `Paper.window` says what fits on the chosen one.
type Margin = Int where 0 <= it <= 1000
type Overlap = Int where 1 <= it <= 1000

Options is cli.Cli {
  file as "FILE", paper as "--paper", margin as "--margin MM", overlap as "--overlap MM"
}

type Failure =
  | bad_pattern(line_number: Int, message: Text)
  | no_pieces
  | unreadable(Text)
  | unwritable(Text)

const too_long = Failure.unwritable("a PDF can't hold more than 10 GB")

// A piece and its chosen tiling, ready to be printed or planned.
type Job { title: Text, piece: Piece, chosen: Tiling }

// `place` counts the pieces from 1.
fn Job.new(place: Int, take piece: Piece, window: Window) -> Job {
  claim result.piece == old piece
  claim identical(result.chosen, tiling.fewest_sheets(old piece, window))

  title = "{place}. {printf.replace_control_chars(piece.name)}"
  chosen = tiling.fewest_sheets(piece, window)
  Job { title, piece, chosen }
}

// Counts the map and the sheets.
fn Job.page_count(self) -> Int { 1 + @chosen.sheet_count() }

// A piece's report starts with this.
fn Job.summary(self) -> Text { "{@title}: {@chosen.summary()}" }

// With --number, it ends with this.
fn Job.page_range(self, pages_before: Int) -> Text {
  "; pages {pages_before + 1} to {pages_before + @page_count()}"
}

// The PDF that's on its way to standard output.
type Printer { paper: Paper, window: Window, is_numbered: Bool, document: Document }

fn Printer.new(paper: Paper, window: Window, is_numbered: Bool) -> Printer {
  Printer { paper, window, is_numbered, document: Document.new(paper, has_stamps: is_numbered) }
}

fn Printer.print(edit self, job: Job) {
  // The map is drawn first, and then each chosen sheet, once.
  spec chosen = job.chosen
  claim before map_page.draw(drawn, _, paper) { identical(drawn, chosen) and paper == old @paper }
  claim before sheet_page.draw(drawn, cell, _, paper) {
    identical(drawn, chosen)
      and paper == old @paper
      and chosen.in_reading_order().get(sheet_page.draw.calls.size) == cell
  }

  // Each drawing becomes one page, which is written before the next.
  claim before Document.add_page(_, shapes) {
    Document.add_page.calls.size == sheet_page.draw.calls.size
      and if sheet_page.draw called {
        last sheet_page.draw returned drawn and drawn == shapes
      } else {
        last map_page.draw returned drawn and drawn == shapes
      }
  }

  claim before io.write_stdout(bytes) {
    io.write_stdout.calls.size + 1 == Document.add_page.calls.size
      and last Document.add_page returned page
      and page.bytes == bytes
  }

  claim if succeeds {
    io.write_stdout.calls.size == 1 + chosen.sheet_count() and io.write_stdout never failed
  }

  claim if fails { io.write_stdout failed or Document.add_page failed }

  // The report names just the pages that the PDF gained, which are as many as a plan counts.
  spec earlier = old @document.page_count()
  claim if succeeds {
    @document.page_count() == earlier + 1 + chosen.sheet_count() and io.print_error called
  }

  claim before io.print_error(line) {
    if old @is_numbered {
      line.ends_with("; pages {earlier + 1} to {earlier + 1 + chosen.sheet_count()}")
    }
  }

  pages = if @is_numbered { job.page_range(@document.page_count()) } else { "" }
  title = spelling.for_paper(job.title)
  @write_page(map_page.draw(job.chosen, title, @paper))
  for cell in job.chosen.in_reading_order() {
    @write_page(sheet_page.draw(job.chosen, cell, title, @paper))
  }

  io.print_error("{job.summary()}{pages}")
}

fn Printer.write_page(edit self, shapes: [Shape]) {
  write(@document.add_page(shapes) catch TooLong(_) { fail too_long })
}

fn Printer.finish(edit self) {
  // The PDF doesn't end before its pages have their numbers.
  claim before Document.finish {
    if old @is_numbered { Printer.number_pages returned _ }
  }

  if @is_numbered { @number_pages() }
  write(@document.finish() catch TooLong(_) { fail too_long })
}

// The pages went out before their total was known, so their numbers follow as stamps.
fn Printer.number_pages(edit self) {
  // Each page in turn gets its place and the PDF's total, and nothing else.
  claim before Document.add_stamp(document, index, shapes) {
    index == Document.add_stamp.calls.size
      and shapes is [:label(label)]
      and label == page_number.label(index + 1, document.page_count(), old @paper, old @window)
  }

  claim before io.write_stdout(bytes) {
    io.write_stdout.calls.size + 1 == Document.add_stamp.calls.size
      and last Document.add_stamp returned stamp
      and stamp.bytes == bytes
  }

  // No page is left out, and none is added.
  claim if succeeds {
    io.write_stdout.calls.size == @document.page_count() and io.write_stdout never failed
  }

  claim @document.page_count() == old @document.page_count()

  total = @document.page_count()
  for index in 0..total {
    label = page_number.label(index + 1, total, @paper, @window)
    write(@document.add_stamp(index, [:label(label)]) catch TooLong(_) { fail too_long })
  }
}

// The reports that --plan writes in place of a PDF.
type Planner { is_numbered: Bool, page_count: Int = 0 }

// Reports what printing would use, and how much fabric the piece takes.
fn Planner.plan(edit self, job: Job) {
  claim @page_count == old @page_count + 1 + job.chosen.sheet_count()
  claim if succeeds and @is_numbered {
    last write(line) returned _
      and line.ends_with("; pages {old @page_count + 1} to {@page_count}\n")
  }

  (width, height) = job.piece.cut_size()
  pages = if @is_numbered { job.page_range(@page_count) } else { "" }
  @page_count += job.page_count()
  write("{job.summary()}; cut {width} x {height} mm{pages}\n")
}

fn Planner.finish(self) {
  claim if succeeds and @is_numbered {
    last write(line) returned _ and line == "{@page_count} pages in all\n"
  }

  if @is_numbered { write("{@page_count} pages in all\n") }
}

// This isn't buffered, so a page has left the program by the time it returns.
fn write(text: Str) {
  io.write_stdout(text) catch e { fail Failure.unwritable("{e}") }
}

// Calls `handle` with each piece, before it reads the line after that piece's `end`.
fn each_job(file: cli.FileOrDash?, window: Window, handle: fn(Job) fails Failure) {
  var pieces = Reader.new(), line_number = 0, piece_count = 0
  {
    var input = io.reader_or_stdin(file?.path())
    while input.read_line() is some(line) {
      line_number += 1
      piece = pieces.feed(line) else continue
      piece_count += 1
      handle(Job(piece_count, piece, window))
    }

    pieces.check_ended()
  } catch e {
    match e {
      SyntaxError(error) => fail Failure.bad_pattern(line_number, error.message())
      DrawingError(error) => fail Failure.bad_pattern(line_number, error.message)
      AllowanceError(error) => fail Failure.bad_pattern(line_number, error.message)
      io.Error(error) => fail Failure.unreadable("{error}")
      Failure(failure) => fail failure
    }
  }

  if piece_count == 0 { fail Failure.no_pieces }
}

fn print_all(options: Options, window: Window) {
  var printer = Printer.new(options.paper, window, is_numbered: options.number)
  each_job(options.file, window, job => printer.print(job)) catch failure {
    // The pieces before a mistake are whole, so they still make a PDF that can be printed.
    if failure is not :unwritable(_) { printer.finish() }
    fail failure
  }

  printer.finish()
}

// After a mistake there's no total, since it wouldn't be that of the whole input.
fn plan_all(options: Options, window: Window) {
  var planner = Planner { is_numbered: options.number }
  each_job(options.file, window, job => planner.plan(job))
  planner.finish()
}

fn run(options: Options, window: Window) {
  // Each line goes to the reader before the next is read.
  claim before io.Reader.read_line {
    after io.Reader.read_line returned some(_) { Reader.feed called }
  }

  // No more is read until each piece that has ended has been printed, or planned.
  claim before io.Reader.read_line {
    if options.plan {
      after Reader.feed returned some(_) { Planner.plan returned _ }
    } else {
      after Reader.feed returned some(_) { Printer.print returned _ }
    }
  }

  // A plan has no pages, and a PDF has no report in it.
  claim if options.plan { Document.add_page never called } else { Planner.plan never called }

  // What's printed or planned is the best tiling of the piece that was just read, on the paper that
  // was asked for.
  claim before Printer.print(used, job) {
    used.paper == options.paper
      and used.window == window
      and identical(job.chosen, tiling.fewest_sheets(job.piece, window))
      and last Reader.feed returned ended
      and ended == job.piece
  }

  claim before Planner.plan(_, job) {
    identical(job.chosen, tiling.fewest_sheets(job.piece, window))
      and last Reader.feed returned ended
      and ended == job.piece
  }

  // Pages are numbered just if that was asked for.
  claim if not options.number { Document.add_stamp never called }
  claim before Printer.print(used, _) { used.is_numbered == options.number }
  claim before Printer.finish(used) { used.is_numbered == options.number }
  claim before Planner.plan(used, _) { used.is_numbered == options.number }
  claim before Planner.finish(used) { used.is_numbered == options.number }

  claim never uses Stdout except [Printer.print, Printer.finish, Planner.plan, Planner.finish]

  if options.plan { plan_all(options, window) } else { print_all(options, window) }
}

// Prints the failure, and returns its exit code.
fn report(failure: Failure) -> u8 {
  (exit_code, message) = match failure {
    :bad_pattern(line_number, problem) => (u8(1), "line {line_number}: {problem}")
    :no_pieces => (u8(1), "the input has no pieces")
    :unreadable(reason) => (u8(2), reason)
    :unwritable(reason) => (u8(3), "the output is incomplete: {reason}")
  }

  io.report(exit_code, "tile: {system.unquoted_line(message)}")
}

fn main() -> u8 {
  // The sheets have the overlap that was asked for, and fill the paper up to its margin and labels.
  claim before run(asked, window) {
    window.overlap == asked.overlap * mm
      and window.width + 2 * (asked.margin * mm + paper.label_strip) == asked.paper.width
      and window.height + 2 * (asked.margin * mm + paper.label_strip) == asked.paper.height
  }

  options = cli.read<Options>("tile") catch e { return cli.report(e) }
  window = options.paper.window(options.margin * mm, options.overlap * mm) else return cli.report(
    cli.invalid("tile", "--margin and --overlap leave too little of the paper")
  )

  run(options, window) catch failure { return report(failure) }
  0
}
