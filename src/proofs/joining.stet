// Why a blank sheet that's kept is needed.
part of joining

proof fn falls_apart(
  sheets: Set<Cell>,
  gone: Cell,
  taken: Set<Cell>,
  left: Set<Cell>,
  a: Cell,
  b: Cell,
) {
  require every cell: Cell {
    (sheets.has(cell) and cell != gone) == (taken.has(cell) or left.has(cell))
  }

  require every cell in taken { is_apart(cell, left) }
  require taken.has(a), left.has(b), not taken.has(b)
  claim is_needed(gone, sheets)

  group = SpecSet.of(taken.keys())
  prove every cell: Cell { group.has(cell) == taken.has(cell) }
  prove comes_loose(group, sheets, gone)
}

spec fn is_branch(walk: Set<Cell>, start: Int, branch: Branch) -> Bool {
  start < branch.end <= walk.size and only_touches(walk, start, branch)
}

// Whether the sheets from `start` to the branch's end have all their neighbors in its range.
spec fn only_touches(walk: Set<Cell>, start: Int, branch: Branch) -> Bool {
  every i in 0..walk.size, j in 0..walk.size {
    if start <= i < branch.end and walk.key_at(i).is_beside(walk.key_at(j)) {
      branch.earliest <= j < branch.end
    }
  }
}

// Nothing between the sheet at `start` and the branch `next` touches that branch. If nothing
// earlier does either, then without that sheet it comes loose from the walk's first.
proof fn hangs_by_one_sheet(
  sheets: Set<Cell>,
  walk: Set<Cell>,
  start: Int,
  between: Branch,
  next: Branch,
) {
  require every cell: Cell { walk.has(cell) == sheets.has(cell) }
  require 1 <= start < between.end, only_touches(walk, start + 1, between)
  require is_branch(walk, between.end, next), next.earliest >= start
  claim is_needed(walk.key_at(start), sheets)

  group = SpecSet.of(walk.keys()[between.end..next.end])
  prove every i in 0..walk.size { group.has(walk.key_at(i)) == (between.end <= i < next.end) }
  prove group.has(walk.key_at(between.end)) and not group.has(walk.key_at(0))
  prove comes_loose(group, sheets, walk.key_at(start))
}
