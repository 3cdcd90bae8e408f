// Joining marks. Two printed sheets that share a side get two marks in the middle of their overlap.
import ./cell { Cell, Side }
import ./geometry { Point, point }
import ./grid { Axis, Grid }

// `at` is a place on the pattern, and `side` is the side of its sheet that the mark is on.
pub data Mark { at: Point, side: Side }

// The middle of the overlap between a window and the one before it.
fn join_middle(axis: Axis, index: Int) -> Int { axis.low(index) + axis.overlap / 2 }

// Where the two marks go along a side. They stay out of the corners, which four sheets share.
fn stations(axis: Axis, index: Int) -> (Int, Int) {
  inset = axis.overlap + (axis.length - 2 * axis.overlap) / 5
  (axis.low(index) + inset, axis.high(index) - inset)
}

// Whether a mark belongs at a place on the pattern, as measured from the corner of the sheet.
spec fn belongs(grid: Grid, sheets: Set<Cell>, cell: Cell, side: Side, at: Point) -> Bool {
  x = at.x - grid.columns.exact_low(cell.column)
  y = at.y - grid.rows.exact_low(cell.row)
  has_neighbor = any other in sheets {
    other.column == cell.column + side.across and other.row == cell.row + side.up
  }

  has_neighbor and match side {
    :left => is_near_join(grid.columns, x) and is_station(grid.rows, y)
    :right => is_far_join(grid.columns, x) and is_station(grid.rows, y)
    :below => is_near_join(grid.rows, y) and is_station(grid.columns, x)
    :above => is_far_join(grid.rows, y) and is_station(grid.columns, x)
  }
}

spec fn is_near_join(axis: Axis, at: Int) -> Bool { at == axis.overlap / 2 }

spec fn is_far_join(axis: Axis, at: Int) -> Bool {
  is_near_join(axis, at - axis.length + axis.overlap)
}

spec fn is_station(axis: Axis, at: Int) -> Bool {
  min(at, axis.length - at) == (axis.length + 3 * axis.overlap) / 5
}

fn on_side(grid: Grid, sheets: Set<Cell>, cell: Cell, side: Side) -> List<Mark> {
  claim result.size == if sheets.has(cell.neighbor(side)) { 2 } else { 0 }
  claim every mark in result {
    mark.side == side and belongs(grid, sheets, cell, side, mark.at)
  }

  claim every at: Point {
    result.count(mark => mark.at == at) == if belongs(grid, sheets, cell, side, at) { 1 } else { 0 }
  }

  neighbor = cell.neighbor(side)
  if not sheets.has(neighbor) { return [] }
  match side {
    :left | :right => {
      x = join_middle(grid.columns, max(cell.column, neighbor.column))
      (low, high) = stations(grid.rows, cell.row)
      [Mark { at: point(x, low), side }, Mark { at: point(x, high), side }]
    }
    :below | :above => {
      y = join_middle(grid.rows, max(cell.row, neighbor.row))
      (low, high) = stations(grid.columns, cell.column)
      [Mark { at: point(low, y), side }, Mark { at: point(high, y), side }]
    }
  }
}

// Returns the marks on one of the printed `sheets`.
pub fn on_sheet(grid: Grid, sheets: Set<Cell>, cell: Cell) -> List<Mark> {
  claim every side: Side {
    result.count(mark => mark.side == side) == if sheets.has(cell.neighbor(side)) { 2 } else { 0 }
  }

  claim every mark in result { belongs(grid, sheets, cell, mark.side, mark.at) }
  claim every at: Point {
    is_marked = any side in Side.all { belongs(grid, sheets, cell, side, at) }
    result.count(mark => mark.at == at) == if is_marked { 1 } else { 0 }
  }

  on_side(grid, sheets, cell, :left)
    + on_side(grid, sheets, cell, :right)
    + on_side(grid, sheets, cell, :below)
    + on_side(grid, sheets, cell, :above)
}

// A mark's place on the pattern is on just two sheets: its own, and a printed neighbor. Each of
// those has one mark there, and no other sheet has any.
pub proof fn has_one_partner(grid: Grid, sheets: Set<Cell>, cell: Cell, mark: Mark, other: Cell) {
  require sheets.has(cell), on_sheet(grid, sheets, cell).has(mark)

  spec partner = cell.neighbor(mark.side)
  spec is_of_pair = other == cell or other == partner
  claim sheets.has(partner) and partner.is_beside(cell)
  claim grid.window(other).has(mark.at) == is_of_pair
  claim on_sheet(grid, sheets, other).count(each => each.at == mark.at)
    == if is_of_pair { 1 } else { 0 }

  windows_are_spaced(grid.columns, min(cell.column, other.column), max(cell.column, other.column))
  windows_are_spaced(grid.rows, min(cell.row, other.row), max(cell.row, other.row))
}

proof fn windows_are_spaced(axis: Axis, earlier: Int, later: Int) {
  spec step = axis.length - axis.overlap
  spec distance = axis.exact_low(later) - axis.exact_low(earlier)
  claim if later == earlier + 1 { distance == step }
  claim if later > earlier + 1 { distance >= 2 * step }
}
