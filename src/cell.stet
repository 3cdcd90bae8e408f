// A sheet's place in a grid. Columns count from the left, and rows from the bottom.
pub data Cell { column: Int, row: Int }

pub table Side | across: Int | up: Int {
  left         | -1          | 0
  right        | 1           | 0
  below        | 0           | -1
  above        | 0           | 1
}

pub fn Cell.neighbor(self, side: Side) -> Cell {
  Cell { column: @column + side.across, row: @row + side.up }
}

// Whether two sheets share a side. A corner doesn't count.
pub spec fn Cell.is_beside(self, other: Cell) -> Bool {
  (@column - other.column).abs() + (@row - other.row).abs() == 1
}

pub fn Cell.steps_to(self, other: Cell) -> Int {
  (@column - other.column).abs() + (@row - other.row).abs()
}

pub fn Cell.side_toward(self, goal: Cell) -> Side {
  if goal.column < @column { return :left }
  if goal.column > @column { return :right }
  if goal.row < @row { :below } else { :above }
}
