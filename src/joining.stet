// Decides which blank sheets have to be printed so that the rest hold together.
import ./cell { Cell, Side }

// Sheets that hold together.
pub type Island { pub readonly cells: Set<Cell> }
  claim can_be_taped(@cells.keys())

// Whether the sheets can be laid down in this order, each taped to a side of one that's there.
spec fn can_be_taped(sheets: [Cell]) -> Bool {
  every i in 1..sheets.size {
    any j in 0..i { sheets[i].is_beside(sheets[j]) }
  }
}

fn Island.attach(edit self, cell: Cell, side: Side) {
  proved require @cells.has(cell)
  claim every other: Cell {
    @cells.has(other) == ((old @cells).has(other) or other == cell.neighbor(side))
  }

  @cells.add(cell.neighbor(side))
}

// Returns the inked sheets, and blank ones that connect them. None of those could be left out, but
// with three or more islands there may be a shorter way. Finding that is a Steiner tree problem.
pub fn connect(inked: Set<Cell>) -> Island {
  claim every cell in inked { result.cells.has(cell) }
  claim every cell in result.cells { is_amid(cell, inked) }

  var island = bridge_islands(inked)
  while without_a_spare(island.cells, inked) is some(smaller) { island = smaller }
  island
}

// Whether a sheet is within the smallest rectangle around the others.
pub spec fn is_amid(cell: Cell, others: Set<Cell>) -> Bool {
  others.any(other => other.column <= cell.column)
    and others.any(other => other.column >= cell.column)
    and others.any(other => other.row <= cell.row)
    and others.any(other => other.row >= cell.row)
}

// Removes the first sheet and all that are connected to it, and returns them.
fn take_island(edit loose: Set<Cell>) -> Island {
  claim is_split(old loose, result.cells, loose)

  if loose.is_empty() { return Island { cells: Set() } }
  first = loose.key_at(0)
  loose.swap_remove(first)
  var island = Island { cells: Set.of([first]) }, done = 0
  while done < island.cells.size {
    invariant is_split(old loose, island.cells, loose)

    cell = island.cells.key_at(done)
    for side in Side.all {
      invariant is_split(old loose, island.cells, loose)

      if loose.swap_remove(cell.neighbor(side)) { island.attach(cell, side) }
    }

    done += 1
  }

  island
}

// Whether each of the sheets is either taken or left, and there are no others.
spec fn is_split(sheets: Set<Cell>, taken: Set<Cell>, left: Set<Cell>) -> Bool {
  every cell: Cell {
    sheets.has(cell) == (taken.has(cell) or left.has(cell))
      and not (taken.has(cell) and left.has(cell))
  }
}

// An inked sheet that isn't joined yet, and the nearest one that is.
data Gap { loose: Cell, joined: Cell }

fn Gap.size(self) -> Int { @loose.steps_to(@joined) }

// Grows the first island a sheet at a time, always toward the nearest inked sheet that it lacks.
fn bridge_islands(inked: Set<Cell>) -> Island {
  claim every cell in inked { result.cells.has(cell) }
  claim every cell in result.cells { is_amid(cell, inked) }

  var others = copy inked
  var island = take_island(edit others)
  var gaps = others.map(loose => Gap { loose, joined: island.nearest_to(loose) })
  while gaps.min_by(gap => gap.size()) is some(narrowest) {
    invariant every gap in gaps { island.cells.has(gap.joined) and inked.has(gap.loose) }
    invariant every gap in gaps { gap.loose != gap.joined }
    invariant every cell in island.cells { is_amid(cell, inked) }
    invariant every cell in inked {
      island.cells.has(cell) or any gap in gaps { gap.loose == cell }
    }

    side = narrowest.joined.side_toward(narrowest.loose)
    island.attach(narrowest.joined, side)
    gaps = narrowed(gaps, narrowest.joined.neighbor(side))
  }

  island
}

// Returns the gaps that are left once `added` has been joined.
fn narrowed(gaps: [Gap], added: Cell) -> List<Gap> {
  claim every gap in gaps {
    gap.loose == added or any left in result { left.loose == gap.loose }
  }

  claim every left in result { left.joined == added or gaps.has(left) }
  claim every left in result {
    left.loose != added and any gap in gaps { gap.loose == left.loose }
  }

  gaps.filter(gap => gap.loose != added).map(gap => {
    if gap.loose.steps_to(added) < gap.size() { Gap { ..gap, joined: added } } else { gap }
  })
}

fn Island.nearest_to(self, goal: Cell) -> Cell {
  claim @cells.has(result)

  @cells.keys().min_by(cell => cell.steps_to(goal)) else panic("the island has no sheets")
}

// A later bridge can make part of an earlier one needless. Returns the sheets without one such
// blank, or none if they're all needed.
fn without_a_spare(sheets: Set<Cell>, inked: Set<Cell>) -> Island? {
  claim if result is some(smaller) {
    every cell in inked {
      if sheets.has(cell) { smaller.cells.has(cell) }
    }
  }

  claim if result is some(smaller) {
    every cell in smaller.cells { sheets.has(cell) }
  }

  // A link is a blank with just two neighbors. If one link of a chain is needed then they all are,
  // so a long bridge only has to be tried once.
  var links = Set<Cell>()
  for cell in sheets {
    if inked.has(cell) { continue }
    if Side.all.count(side => sheets.has(cell.neighbor(side))) == 2 {
      links.add(cell)
      if Side.all.any(side => links.has(cell.neighbor(side))) { continue }
    }

    var loose = copy sheets
    loose.swap_remove(cell)
    island = take_island(edit loose)
    if loose.is_empty() { return island }
  }

  none
}
