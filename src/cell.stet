// A sheet's place in a grid. Columns count from the left, and rows from the bottom.
pub data Cell { column: Int, row: Int }
