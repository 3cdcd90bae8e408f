// Decides which blank sheets have to be printed so that the rest hold together.
import ./cell { Cell, Side }

part proofs/joining

// Sheets that hold together.
pub type Island { pub readonly cells: Set<Cell> }
  claim can_be_taped(@cells.keys())

// Whether the sheets can be laid down in this order, each taped to a side of one that's there.
spec fn can_be_taped(sheets: [Cell]) -> Bool {
  every i in 1..sheets.size {
    any j in 0..i { sheets[i].is_beside(sheets[j]) }
  }
}

fn Island.attach(edit self, cell: Cell, side: Side) {
  proved require @cells.has(cell)
  claim every other: Cell {
    @cells.has(other) == ((old @cells).has(other) or other == cell.neighbor(side))
  }

  @cells.add(cell.neighbor(side))
}

// Returns the inked sheets, and blank ones that connect them. None of those could be left out, but
// with three or more islands there may be a shorter way. Finding that is a Steiner tree problem.
pub fn connect(inked: Set<Cell>) -> Island {
  claim every cell in inked { result.cells.has(cell) }
  claim every cell in result.cells { is_amid(cell, inked) }
  claim every cell in result.cells { inked.has(cell) or is_needed(cell, result.cells) }

  var island = bridge_islands(inked)
  while without_a_spare(island.cells, inked) is some(smaller) { island = smaller }
  island
}

// Whether a sheet is within the smallest rectangle around the others.
pub spec fn is_amid(cell: Cell, others: Set<Cell>) -> Bool {
  others.any(other => other.column <= cell.column)
    and others.any(other => other.column >= cell.column)
    and others.any(other => other.row <= cell.row)
    and others.any(other => other.row >= cell.row)
}

// Whether the other sheets would fall apart without this one.
pub spec fn is_needed(cell: Cell, sheets: Set<Cell>) -> Bool {
  any group: SpecSet<Cell> { comes_loose(group, sheets, cell) }
}

// Whether the group has some but not all of the sheets that are left without `gone`, and none of
// those is beside one outside the group.
spec fn comes_loose(group: SpecSet<Cell>, sheets: Set<Cell>, gone: Cell) -> Bool {
  has_some = any cell in sheets { cell != gone and group.has(cell) }
  lacks_some = any cell in sheets { cell != gone and not group.has(cell) }
  has_some and lacks_some and every a: Cell, b: Cell {
    are_left = sheets.has(a) and sheets.has(b) and a != gone and b != gone
    if are_left and a.is_beside(b) { group.has(a) == group.has(b) }
  }
}

// Removes the first sheet and all that are connected to it, and returns them.
fn take_island(edit loose: Set<Cell>) -> Island {
  claim is_split(old loose, result.cells, loose)
  claim result.cells.is_empty() == (old loose).is_empty()
  claim every cell in result.cells { is_apart(cell, loose) }

  if loose.is_empty() { return Island { cells: Set() } }
  first = loose.key_at(0)
  loose.swap_remove(first)
  var island = Island { cells: Set.of([first]) }, done = 0
  while done < island.cells.size {
    invariant every i in 0..done { is_apart(island.cells.key_at(i), loose) }

    island.take_neighbors(island.cells.key_at(done), edit loose)
    done += 1
  }

  island
}

fn Island.take_neighbors(edit self, cell: Cell, edit loose: Set<Cell>) {
  proved require @cells.has(cell)
  claim is_apart(cell, loose)
  claim (old @cells).keys().is_prefix_of(@cells.keys())
  claim every other in loose { (old loose).has(other) }
  claim every sheets: Set<Cell> {
    if is_split(sheets, old @cells, old loose) { is_split(sheets, @cells, loose) }
  }

  for i, side in Side.all {
    invariant every other in loose {
      if cell.is_beside(other) { Int(cell.side_toward(other)) >= i }
    }

    if loose.swap_remove(cell.neighbor(side)) { @attach(cell, side) }
  }
}

spec fn is_apart(cell: Cell, others: Set<Cell>) -> Bool {
  every other in others { not cell.is_beside(other) }
}

// Whether each of the sheets is either taken or left, and there are no others.
spec fn is_split(sheets: Set<Cell>, taken: Set<Cell>, left: Set<Cell>) -> Bool {
  every cell: Cell {
    sheets.has(cell) == (taken.has(cell) or left.has(cell))
      and not (taken.has(cell) and left.has(cell))
  }
}

// An inked sheet that isn't joined yet, and the nearest one that is.
data Gap { loose: Cell, joined: Cell }

fn Gap.size(self) -> Int { @loose.steps_to(@joined) }

// Grows the first island a sheet at a time, always toward the nearest inked sheet that it lacks.
fn bridge_islands(inked: Set<Cell>) -> Island {
  claim every cell in inked { result.cells.has(cell) }
  claim every cell in result.cells { is_amid(cell, inked) }

  var others = copy inked
  var island = take_island(edit others)
  var gaps = others.map(loose => Gap { loose, joined: island.nearest_to(loose) })
  while gaps.min_by(gap => gap.size()) is some(narrowest) {
    invariant every gap in gaps { island.cells.has(gap.joined) and inked.has(gap.loose) }
    invariant every gap in gaps { gap.loose != gap.joined }
    invariant every cell in island.cells { is_amid(cell, inked) }
    invariant every cell in inked {
      island.cells.has(cell) or any gap in gaps { gap.loose == cell }
    }

    side = narrowest.joined.side_toward(narrowest.loose)
    island.attach(narrowest.joined, side)
    gaps = narrowed(gaps, narrowest.joined.neighbor(side))
  }

  island
}

// Returns the gaps that are left once `added` has been joined.
fn narrowed(gaps: [Gap], added: Cell) -> List<Gap> {
  claim every gap in gaps {
    gap.loose == added or any left in result { left.loose == gap.loose }
  }

  claim every left in result { left.joined == added or gaps.has(left) }
  claim every left in result {
    left.loose != added and any gap in gaps { gap.loose == left.loose }
  }

  gaps.filter(gap => gap.loose != added).map(gap => {
    if gap.loose.steps_to(added) < gap.size() { Gap { ..gap, joined: added } } else { gap }
  })
}

fn Island.nearest_to(self, goal: Cell) -> Cell {
  claim @cells.has(result)

  @cells.keys().min_by(cell => cell.steps_to(goal)) else panic("the island has no sheets")
}

// A later bridge can make part of an earlier one needless. Returns the sheets without one such
// blank, or none if they're all needed.
fn without_a_spare(sheets: Set<Cell>, inked: Set<Cell>) -> Island? {
  claim if result is some(smaller) {
    every cell in inked {
      if sheets.has(cell) { smaller.cells.has(cell) }
    }
  }

  claim if result is some(smaller) {
    every cell in smaller.cells { sheets.has(cell) }
  }

  claim if result is none {
    every cell in sheets { inked.has(cell) or is_needed(cell, sheets) }
  }

  needed = bottlenecks(sheets)
  for cell in sheets {
    if inked.has(cell) or needed.has(cell) { continue }
    if without(cell, sheets) is some(island) { return island }
  }

  none
}

// Returns the other sheets, or none if they'd fall apart.
fn without(cell: Cell, sheets: Set<Cell>) -> Island? {
  claim if result is none { is_needed(cell, sheets) }
  claim if result is some(island) {
    every other: Cell {
      island.cells.has(other) == (sheets.has(other) and other != cell)
    }
  }

  var loose = copy sheets
  loose.swap_remove(cell)
  island = take_island(edit loose)
  if loose.is_empty() { return island }
  proof falls_apart(sheets, cell, island.cells, loose, island.cells.key_at(0), loose.key_at(0))
  none
}

// A stretch of a walk over the sheets, from one of them up to `end`. None of its sheets is beside
// one that comes after it, or before `earliest`.
data Branch { earliest: Int, end: Int }

// Returns the sheets, after the first, that the others can't do without. Hopcroft and Tarjan's
// method finds them all in one walk, where `without` would take a walk for each.
fn bottlenecks(sheets: Set<Cell>) -> Set<Cell> {
  claim every cell in result { is_needed(cell, sheets) }

  walk = depth_first(sheets)
  var branches = List.filled(walk.size, Branch { earliest: 0, end: walk.size })
  var found = Set<Cell>()
  for start in reverse 1..walk.size {
    invariant every i, branch in branches { is_branch(walk, i, branch) }

    // A sheet's branch takes in those that follow it, until it has the sheet's last neighbor.
    (first, last) = neighbor_range(start, walk)
    var branch = Branch { earliest: first, end: start + 1 }
    while branch.end <= last {
      invariant start < branch.end <= walk.size and branch.earliest <= first
      invariant only_touches(walk, start + 1, branch)

      next = branches[branch.end]
      if next.earliest >= start {
        proof hangs_by_one_sheet(sheets, walk, start, branch, next)
        found.add(walk.key_at(start))
      }

      branch = Branch { earliest: min(branch.earliest, next.earliest), end: next.end }
    }

    branches[start] = branch
  }

  found
}

// Returns the sheets in the order of a walk that goes as far as it can before it turns back.
fn depth_first(sheets: Set<Cell>) -> Set<Cell> {
  claim every cell: Cell { result.has(cell) == sheets.has(cell) }

  var walk = Set<Cell>(), waiting = sheets.keys().reversed()
  while waiting.pop() is some(cell) {
    invariant every other in walk { sheets.has(other) }
    invariant every other in sheets { walk.has(other) or waiting.has(other) }

    if sheets.has(cell) and walk.add(cell) {
      for side in Side.all { waiting.push(cell.neighbor(side)) }
    }
  }

  walk
}

// Returns the first and last places in the walk that a sheet and its neighbors have.
fn neighbor_range(place: Int, walk: Set<Cell>) -> (Int, Int) {
  proved require 0 <= place < walk.size
  claim result.1 < walk.size
  claim every i in 0..walk.size {
    if walk.key_at(place).is_beside(walk.key_at(i)) { result.0 <= i <= result.1 }
  }

  cell = walk.key_at(place)
  var first = place, last = place
  for done, side in Side.all {
    invariant every i in 0..walk.size {
      other = walk.key_at(i)
      if cell.is_beside(other) and Int(cell.side_toward(other)) < done { first <= i <= last }
    }

    neighbor = walk.position(cell.neighbor(side)) else continue
    (first, last) = (min(first, neighbor), max(last, neighbor))
  }

  (first, last)
}
