// tile [FILE]
//
// Reads pattern pieces, and reports each one as soon as it ends. Only this module uses ports.
import cli
import io
import system
import ./commands { SyntaxError }
import ./geometry { mm }
import ./paper { Paper, Window }
import ./piece { Piece }
import ./reader { DrawingError, Reader }
import ./tiling

// Splits full-size pattern pieces into printer pages.
data Options {
  file: cli.FileOrDash?,   // the drawing commands, or standard input if it's left out
  paper: Paper = :letter,  // the paper in the printer
  margin: Margin = 6,      // the edge that the printer can't reach, in millimeters
  overlap: Overlap = 10,   // how far neighboring sheets overlap, in millimeters
}

// No paper is a meter wide. `Paper.window` says what fits on the chosen one.
type Margin = Int where 0 <= it <= 1000
type Overlap = Int where 1 <= it <= 1000

Options is cli.Cli {
  file as "FILE", paper as "--paper", margin as "--margin MM", overlap as "--overlap MM"
}

type Failure = bad_pattern(line_number: Int, message: Text) | unreadable(Text)

fn print_piece(piece: Piece, window: Window) {
  io.print_error("{piece.name}: {tiling.fewest_sheets(piece, window).summary()}")
}

// Calls `handle` with each piece, before it reads the line after that piece's `end`.
fn each_piece(file: cli.FileOrDash?, handle: fn(Piece) fails Failure) {
  var pieces = Reader.new(), line_number = 0
  {
    var input = io.reader_or_stdin(file?.path())
    while input.read_line() is some(line) {
      line_number += 1
      if pieces.feed(line) is some(piece) { handle(piece) }
    }

    pieces.check_ended()
  } catch e {
    match e {
      SyntaxError(error) => fail Failure.bad_pattern(line_number, error.message())
      DrawingError(error) => fail Failure.bad_pattern(line_number, error.message)
      io.Error(error) => fail Failure.unreadable("{error}")
      Failure(failure) => fail failure
    }
  }
}

// Prints the failure, and returns its exit code.
fn report(failure: Failure) -> u8 {
  (exit_code, message) = match failure {
    :bad_pattern(line_number, problem) => (u8(1), "line {line_number}: {problem}")
    :unreadable(reason) => (u8(2), reason)
  }

  io.report(exit_code, "tile: {system.unquoted_line(message)}")
}

fn main() -> u8 {
  options = cli.read<Options>("tile") catch e { return cli.report(e) }
  window = options.paper.window(options.margin * mm, options.overlap * mm) else return cli.report(
    cli.invalid("tile", "--margin and --overlap leave too little of the paper")
  )

  each_piece(options.file, piece => print_piece(piece, window)) catch e { return report(e) }
  0
}
