// Chooses how a piece is laid on its sheets.
import ./cell { Cell }
import ./clip { Fraction }
import ./geometry { Segment }
import ./grid { Grid, Offset }
import ./joining { Island }
import ./paper { Window }
import ./piece { Piece }
import ./turn { Turn }

pub data Placement { turn: Turn = :upright, across: Offset = :centered, up: Offset = :centered }

pub type Tiling {
  pub readonly turn: Turn,
  pub readonly piece: Piece,  // This has been turned.
  pub readonly grid: Grid,
  pub readonly inked: Set<Cell>,
  pub readonly sheets: Island,  // These are printed.
}
  // Only blank sheets are skipped, and nothing falls outside the grid.
  claim every line in @piece.heavy { prints_all_of(line, @grid, @sheets) }
  claim every line in @piece.stitching { prints_all_of(line, @grid, @sheets) }
  claim every line in @piece.markings { prints_all_of(line, @grid, @sheets) }
  claim if @piece.grain is some(shaft) { prints_all_of(shaft, @grid, @sheets) }
  claim every cell in @inked { @sheets.cells.has(cell) }
  claim every cell in @sheets.cells { @grid.has(cell) }
  // A blank sheet is only printed if the others would fall apart without it.
  claim every cell in @sheets.cells { @inked.has(cell) or joining.is_needed(cell, @sheets.cells) }

spec fn prints_all_of(line: Segment, grid: Grid, sheets: Island) -> Bool {
  every at: Fraction {
    if 0 <= at.over <= at.under {
      any cell: Cell { sheets.cells.has(cell) and grid.shows(cell, line, at) }
    }
  }
}

pub fn Tiling.new(piece: Piece, window: Window, placement: Placement) -> Tiling {
  claim result.turn == placement.turn and result.piece == piece.turned(placement.turn)
  claim result.grid.is_made_of(window)

  // A sheet is inked just if one of the piece's lines or its arrow is on it.
  claim every cell: Cell {
    result.inked.has(cell) == any line in result.piece.ink() { result.grid.is_on(line, cell) }
  }

  claim every line in result.piece.ink() { prints_all_of(line, result.grid, result.sheets) }

  Placement { turn, across, up } = placement
  turned = piece.turned(turn)
  ink = turned.ink()
  grid = Grid.covering(geometry.bounds(ink), window, across, up)
  inked = grid.inked(ink)
  sheets = joining.connect(inked)
  prove every line in ink { prints_all_of(line, grid, sheets) } by {
    loses_nothing(line, grid, sheets)
  }

  proof stays_in_grid(grid, inked, sheets.cells)  // The search is slow without this.
  Tiling { turn, piece: turned, grid, inked, sheets }
}

proof fn stays_in_grid(over: Grid, inked: Set<Cell>, sheets: Set<Cell>) {
  require every cell in inked { over.has(cell) }
  require every cell in sheets { joining.is_amid(cell, inked) }
  claim every cell in sheets { over.has(cell) }
}

proof fn loses_nothing(line: Segment, over: Grid, sheets: Island) {
  require over.spans(line.from), over.spans(line.to)
  require every cell: Cell {
    if over.is_on(line, cell) { sheets.cells.has(cell) }
  }

  claim prints_all_of(line, over, sheets)

  prove every at: Fraction {
    if 0 <= at.over <= at.under {
      any cell: Cell { over.shows(cell, line, at) }
    }
  } by {
    grid.leaves_no_gap(over, line, at)
  }
}

pub fn Tiling.sheet_count(self) -> Int { @sheets.cells.size }

// Returns the printed sheets, a row at a time from the top.
pub fn Tiling.in_reading_order(self) -> List<Cell> {
  claim is_permutation(result, @sheets.cells.keys())

  @sheets.cells.keys().sorted_by(cell => (-cell.row, cell.column))
}

// Tries every turn and offset. The first wins a tie, so a piece stays upright and centered unless
// something else saves paper.
pub fn fewest_sheets(piece: Piece, window: Window) -> Tiling {
  claim result.piece == piece.turned(result.turn)
  claim result.grid.is_made_of(window)
  claim any tried: Placement { identical(result, Tiling.new(piece, window, tried)) }
  claim every other: Placement {
    result.sheet_count() <= Tiling.new(piece, window, other).sheet_count()
  }

  best = all_placements().min_by(placement => Tiling.new(piece, window, placement).sheet_count())
  Tiling.new(piece, window, best else panic("there's always a placement"))
}

fn all_placements() -> List<Placement> {
  claim every placement: Placement { result.has(placement) }

  Turn.all.flat_map(turn => {
    Offset.all.flat_map(across => Offset.all.map(up => Placement { turn, across, up }))
  })
}

// Returns a line such as "31 sheets (2 blank), 11 skipped, turned 90 degrees".
pub fn Tiling.summary(self) -> Text {
  blank = @sheet_count() - @inked.size
  skipped = @grid.columns.count * @grid.rows.count - @sheet_count()
  var summary = @sheet_count().with_noun("sheet", "sheets")
  if blank > 0 { summary += " ({blank.with_commas()} blank)" }
  if skipped > 0 { summary += ", {skipped.with_commas()} skipped" }
  if @turn != :upright { summary += ", turned {@turn.degrees} degrees" }
  summary
}
