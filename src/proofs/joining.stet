// Why a blank sheet that's kept is needed, though a chain of them is only tried once.
part of joining

proof fn falls_apart(
  sheets: Set<Cell>,
  gone: Cell,
  taken: Set<Cell>,
  left: Set<Cell>,
  a: Cell,
  b: Cell,
) {
  require every cell: Cell {
    (sheets.has(cell) and cell != gone) == (taken.has(cell) or left.has(cell))
  }

  require every cell in taken { is_apart(cell, left) }
  require taken.has(a), left.has(b), not taken.has(b)
  claim is_needed(gone, sheets)

  group = SpecSet.of(taken.keys())
  prove every cell: Cell { group.has(cell) == taken.has(cell) }
  prove comes_loose(group, sheets, gone)
}

spec fn has_two_neighbors(cell: Cell, sheets: Set<Cell>) -> Bool {
  any a: Cell, b: Cell { lies_between(cell, a, b, sheets) }
}

// Whether a and b are the sheet's only neighbors.
spec fn lies_between(cell: Cell, a: Cell, b: Cell, sheets: Set<Cell>) -> Bool {
  a != b
    and sheets.has(a)
    and sheets.has(b)
    and cell.is_beside(a)
    and cell.is_beside(b)
    and every other in sheets {
      if cell.is_beside(other) { other == a or other == b }
    }
}

proof fn next_link_is_needed(sheets: Set<Cell>, link: Cell, next: Cell) {
  require sheets.has(link), sheets.has(next), link.is_beside(next)
  require has_two_neighbors(link, sheets), has_two_neighbors(next, sheets), is_needed(link, sheets)
  claim is_needed(next, sheets)

  prove any behind: Cell { lies_between(link, behind, next, sheets) }
  prove any ahead: Cell { lies_between(next, link, ahead, sheets) }
  prove every group: SpecSet<Cell>, behind: Cell, ahead: Cell {
    if comes_loose(group, sheets, link)
        and lies_between(link, behind, next, sheets)
        and lies_between(next, link, ahead, sheets) {
      is_needed(next, sheets)
    }
  } by {
    move_the_cut(sheets, group, behind, link, next, ahead)
  }
}

// If the chain is cut one link further on, the same sheets come loose, and `link` stays with the
// sheet behind it.
proof fn move_the_cut(
  sheets: Set<Cell>,
  group: SpecSet<Cell>,
  behind: Cell,
  link: Cell,
  next: Cell,
  ahead: Cell,
) {
  require lies_between(link, behind, next, sheets), lies_between(next, link, ahead, sheets)
  require comes_loose(group, sheets, link)
  claim is_needed(next, sheets)

  regrouped = if group.has(behind) { group.with_key(link) } else { group.without(link) }

  // Neither side is left empty, since `ahead` is on the one that loses `next`.
  prove group.has(ahead) == group.has(next)
  prove comes_loose(regrouped, sheets, next)
}
