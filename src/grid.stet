// A grid of overlapping sheets, laid over a piece.
import ./cell { Cell }
import ./clip { Fraction, is_between, touches }
import ./geometry { Point, Rect, Segment }
import ./paper { Window }

// The grid's columns, or its rows: `count` windows of one length, the first of them at `start`.
pub data Axis { start: Int, length: Int, overlap: Int, count: Int }
  where overlap >= geometry.mm, length >= 3 * overlap, count >= 1

pub data Grid { columns: Axis, rows: Axis }

// Where the piece lies along one axis: centered on the fewest windows that span it, moved on from
// there by part of a sheet, or pushed against either end.
pub type Offset = centered | quarter | half | three_quarters | at_start | at_end

fn Axis.step(self) -> Int { @length - @overlap }

pub fn Axis.low(self, index: Int) -> Int { @start + index * @step() }

pub fn Axis.high(self, index: Int) -> Int { @low(index) + @length }

fn Axis.end(self) -> Int { @high(@count - 1) }

pub spec fn Axis.exact_low(self, index: Int) -> Int { @start + index * (@length - @overlap) }

spec fn Axis.spans(self, position: Int) -> Bool {
  @start <= position <= @exact_low(@count - 1) + @length
}

// Whether a window has the number that's `at` of the way from `from` to `to`.
spec fn Axis.shows(self, index: Int, from: Int, to: Int, at: Fraction) -> Bool {
  low = @exact_low(index)
  0 <= index < @count and 0 <= at.over <= at.under and is_between(from, to, at, low, low + @length)
}

fn Axis.covering(low: Int, high: Int, length: Int, overlap: Int, offset: Offset) -> Axis {
  claim if low <= high { result.spans(low) and result.spans(high) }

  step = length - overlap
  slack = windows_to_span(high - low, length, overlap) * step + overlap - (high - low)
  shift = match offset {
    :centered => slack / 2
    :quarter => slack / 2 + step / 4
    :half => slack / 2 + step / 2
    :three_quarters => slack / 2 + step * 3 / 4
    :at_start => 0
    :at_end => slack
  }

  start = low - shift.floor_mod(step)
  Axis { start, length, overlap, count: windows_to_span(high - start, length, overlap) }
}

fn windows_to_span(distance: Int, length: Int, overlap: Int) -> Int {
  max((distance - overlap).ceil_div(length - overlap), 1)
}

// Returns the first window that has anything between `from` and `to`, and the one after the last.
fn Axis.meeting(self, from: Int, to: Int) -> (Int, Int) {
  claim every index: Int, at: Fraction {
    if @shows(index, from, to, at) { result.0 <= index < result.1 }
  } by {
    stays_between_ends(from, to, at, @exact_low(index), @exact_low(index) + @length)
  }

  (low, high) = (min(from, to), max(from, to))
  (
    max((low - @start - @length).ceil_div(@step()), 0),
    min((high - @start).floor_div(@step()) + 1, @count),
  )
}

pub fn Grid.covering(area: Rect, window: Window, across: Offset, up: Offset) -> Grid {
  Grid {
    columns: Axis.covering(area.left, area.right, window.width, window.overlap, across),
    rows: Axis.covering(area.bottom, area.top, window.height, window.overlap, up),
  }
}

// Whether every sheet has the window's size and overlap.
pub spec fn Grid.is_made_of(self, window: Window) -> Bool {
  @columns.length == window.width
    and @rows.length == window.height
    and @columns.overlap == window.overlap
    and @rows.overlap == window.overlap
}

pub fn Grid.has(self, cell: Cell) -> Bool {
  0 <= cell.column < @columns.count and 0 <= cell.row < @rows.count
}

// Rows are lettered from the top, and columns are numbered from the left, so A1 is the top left.
pub fn Grid.sheet_name(self, cell: Cell) -> Text {
  require @has(cell)

  "{letters(@rows.count - 1 - cell.row)}{cell.column + 1}"
}

// A to Z, then AA, AB and so on.
fn letters(index: Size) -> Text {
  last = Char('A' + u8(index % 26))
  if index < 26 { "{last}" } else { "{letters(index / 26 - 1)}{last}" }
}

// Returns the part of the pattern that a sheet shows.
pub fn Grid.window(self, cell: Cell) -> Rect {
  claim every line: Segment, at: Fraction {
    @shows(cell, line, at) == (@has(cell) and clip.shows(result, line, at))
  }

  Rect {
    left: @columns.low(cell.column),
    bottom: @rows.low(cell.row),
    right: @columns.high(cell.column),
    top: @rows.high(cell.row),
  }
}

// Returns the part of the pattern that all the sheets show together.
pub fn Grid.area(self) -> Rect {
  Rect { left: @columns.start, bottom: @rows.start, right: @columns.end(), top: @rows.end() }
}

pub spec fn Grid.spans(self, at: Point) -> Bool { @columns.spans(at.x) and @rows.spans(at.y) }

// Whether a sheet shows the point that's `at` of the way along the line.
pub spec fn Grid.shows(self, cell: Cell, line: Segment, at: Fraction) -> Bool {
  @columns.shows(cell.column, line.from.x, line.to.x, at)
    and @rows.shows(cell.row, line.from.y, line.to.y, at)
}

pub spec fn Grid.is_on(self, line: Segment, cell: Cell) -> Bool {
  any at: Fraction { @shows(cell, line, at) }
}

// Returns the sheets that aren't blank.
pub fn Grid.inked(self, lines: [Segment]) -> Set<Cell> {
  claim every cell: Cell {
    result.has(cell) == any line in lines { @is_on(line, cell) }
  }

  var inked = Set<Cell>()
  for line in lines { @add_inked(line, edit inked) }
  inked
}

fn Grid.add_inked(self, line: Segment, edit inked: Set<Cell>) {
  claim every cell: Cell {
    inked.has(cell) == ((old inked).has(cell) or @is_on(line, cell))
  }

  (first_column, end_column) = @columns.meeting(line.from.x, line.to.x)
  (first_row, end_row) = @rows.meeting(line.from.y, line.to.y)

  // The line can't be on any sheet that the loops leave out.
  prove every cell: Cell {
    if @is_on(line, cell) {
      first_column <= cell.column < end_column and first_row <= cell.row < end_row
    }
  }

  for row in first_row..end_row {
    invariant every cell: Cell {
      inked.has(cell) == ((old inked).has(cell) or (@is_on(line, cell) and cell.row < row))
    }

    for column in first_column..end_column {
      invariant every cell: Cell {
        is_done = cell.row < row or (cell.row == row and cell.column < column)
        inked.has(cell) == ((old inked).has(cell) or (@is_on(line, cell) and is_done))
      }

      cell = Cell { column, row }
      if touches(line, @window(cell)) { inked.add(cell) }
    }
  }
}

// The sheets leave no gap, so a point of a line that's anywhere in the grid is on one of them.
pub proof fn leaves_no_gap(grid: Grid, line: Segment, at: Fraction) {
  require grid.spans(line.from), grid.spans(line.to), 0 <= at.over <= at.under
  claim any cell: Cell { grid.shows(cell, line, at) }

  column = grid.columns.index_at(line.from.x, line.to.x, at)
  row = grid.rows.index_at(line.from.y, line.to.y, at)
  prove grid.shows(Cell { column, row }, line, at)
}

// A window that has the number that's `at` of the way from `from` to `to`.
spec fn Axis.index_at(self, from: Int, to: Int, at: Fraction) -> Int {
  claim if @spans(from) and @spans(to) and 0 <= at.over <= at.under { @shows(result, from, to, at) }

  past_start = (from - @start) * at.under + (to - from) * at.over
  min(past_start.floor_div((@length - @overlap) * at.under), @count - 1)
}

proof fn stays_between_ends(from: Int, to: Int, at: Fraction, low: Int, high: Int) {
  claim if 0 <= at.over <= at.under and is_between(from, to, at, low, high) {
    low <= max(from, to) and min(from, to) <= high
  }
}
