// Decides whether a stitching line can be given an allowance, and where its outside is. A gap
// between one edge and the next is a sliver, and so is one between the last and the first.
import ./geometry { Rect, Segment, mm, segment }
import ./line_index { LineIndex }

pub const longest_sliver = mm

// What drew a line. A `curve` is one of the short lines that stand for a curve or an arc.
pub type Kind = straight | curve | sliver

// An edge of the stitching line, and its allowance.
pub data Edge { line: Segment, width: Int, is_curved: Bool = false }

// Rounding alone can't part a line by this many micrometers from one that retraces it.
const least_parting = 3

// Takes a run of lines as it was drawn, with its slivers.
pub fn is_closed(run: [Segment]) -> Bool {
  run[run.size - 1].to.is_near(run[0].from, longest_sliver)
}

// Whether it crosses or touches itself, other than beside a sliver or a tapered corner.
pub fn meets_itself(edges: [Edge]) -> Bool {
  if edges.size < 3 { return true }

  ring = Ring(edges)
  corners = ring.corners_ahead()
  for i in 0..ring.size() {
    for other in ring.index.collisions(i, 0) {
      is_excused = corners[i].any(corner => ring.excuses(corner, i, other))
        or corners[other].any(corner => ring.excuses(corner, other, i))
      if not is_excused { return true }
    }
  }

  false
}

// The edges and the gaps between them, as one closed line. Positions wrap around it.
type Ring { index: LineIndex, kinds: List<Kind>, twice_area: i128 }

fn Ring.new(edges: [Edge]) -> Ring {
  var lines = List<Segment>(), kinds = List<Kind>()
  for i, edge in edges {
    lines.push(edge.line)
    kinds.push(if edge.is_curved { :curve } else { :straight })

    gap = segment(edge.line.to, edges[(i + 1) % edges.size].line.from)
    if gap.from != gap.to {
      lines.push(gap)
      kinds.push(:sliver)
    }
  }

  twice_area = geometry.twice_area(lines)
  Ring { index: LineIndex(lines), kinds, twice_area }
}

fn Ring.size(self) -> Int { @kinds.size }

fn Ring.line(self, position: Int) -> Segment { @index.lines[position.floor_mod(@size())] }

// A corner's two sides, for as far as they run side by side: the lines from `tail` to `arriving`,
// and those from `leaving` to `head`. Any sliver is on both. The sides can cross because of that
// sliver, or because a curve's lines stray from it. The sharper the corner, the further off they
// do.
data Corner { tail: Int, arriving: Int, leaving: Int, head: Int }

// Returns, for each line, the corners whose arriving side it's on.
fn Ring.corners_ahead(self) -> List<List<Corner>> {
  var corners = List.filled(@size(), List<Corner>())
  has_curves = @kinds.has(:curve)
  for at in 0..@size() {
    if @kinds[at] != :sliver and not has_curves { continue }  // It couldn't excuse anything.
    corner = @corner(at) else continue
    for i in corner.tail..=corner.arriving { corners[i.floor_mod(@size())].push(corner) }
  }

  corners
}

// Returns the corner at the end of a line, if it's a sliver or is sharp, and its sides ever part.
fn Ring.corner(self, at: Int) -> Corner? {
  is_sliver = @kinds[at] == :sliver
  is_taper = @kinds[(at + 1) % @size()] != :sliver and is_sharp(@line(at), @line(at + 1))
  if not is_sliver and not is_taper { return none }

  // A gap is longer than a sliver if the one at the start follows one after an arc.
  var distance = max(longest_sliver, if is_sliver { @line(at).length() } else { 0 })
  while distance >= least_parting {
    if @parting(if is_sliver { at - 1 } else { at }, at + 1, distance) is some((tail, head)) {
      return Corner { tail, arriving: at, leaving: if is_sliver { at } else { at + 1 }, head }
    }

    distance /= 2  // The whole piece may be thinner than that.
  }

  none
}

// Follows two sides from their corner, and returns the lines where they part by over `distance`.
fn Ring.parting(self, arriving: Int, leaving: Int, distance: Int) -> (Int, Int)? {
  tip = @line(leaving).from
  var tail = arriving, head = leaving
  while head - tail < @size() {
    (ahead, behind) = (@line(head).to, @line(tail).from)
    if tip.is_near(ahead, distance) or @line(tail).is_near(ahead, distance) {
      head += 1
    } else if tip.is_near(behind, distance) or @line(head).is_near(behind, distance) {
      tail -= 1
    } else {
      // Crossed sides with more area than the rest would put the allowance on the inside.
      between = geometry.twice_area(List.filled_by(head - tail - 1, i => @line(tail + 1 + i)))
      return if (@twice_area - between < 0) == (@twice_area < 0) { (tail, head) } else { none }
    }
  }

  none
}

// Takes the positions of two lines that meet. The first is on the corner's arriving side.
fn Ring.excuses(self, corner: Corner, first: Int, second: Int) -> Bool {
  if (second - corner.leaving).floor_mod(@size()) > corner.head - corner.leaving { return false }

  (a, b, has_sliver) = (@line(first), @line(second), corner.arriving == corner.leaving)
  is_retraced = a.cross(b) == 0 and a.dot(b) < 0
  match (@kinds[first], @kinds[second]) {
    (:sliver, _) | (_, :sliver) => true
    (:straight, :straight) => has_sliver and not is_retraced
    else => has_sliver or is_sharp(a, b)
  }
}

// Returns the edges as one closed line, which goes straight across each gap.
pub fn bridged(edges: [Edge]) -> List<Segment> { Ring(edges).index.lines }

// Whether the piece is on the line's right.
pub fn is_clockwise(edges: [Edge]) -> Bool { Ring(edges).twice_area < 0 }

// Returns whether the corner after each edge points outward. The piece has to be on their left.
pub fn outward_corners(edges: [Edge]) -> List<Bool> {
  ring = Ring(edges)
  area = geometry.bounds(ring.index.lines)
  List.filled_by(edges.size, i => {
    (before, after) = (edges[i].line, edges[(i + 1) % edges.size].line)
    if not is_sharp(before, after) { return before.cross(after) > 0 }

    // A sharp corner's sides may be parallel or crossed, so their headings can't tell a point from
    // the end of a slit. But what lies beyond a point is outside the piece.
    foremost = if before.dot(segment(before.to, after.from)) > 0 {
      after.reversed()
    } else {
      before
    }

    ring.crossings_beyond(foremost, area) % 2 == 0
  })
}

// Whether the second line heads back along the first, to within 45 degrees.
fn is_sharp(first: Segment, second: Segment) -> Bool {
  first.cross(second).abs() < -first.dot(second)
}

// Counts the lines that `line` would cross if it were extended out of `area`.
fn Ring.crossings_beyond(self, line: Segment, area: Rect) -> Int {
  times = (area.width() + area.height()).ceil_div(line.length())
  far = line.to.moved((line.to.x - line.from.x) * times, (line.to.y - line.from.y) * times)
  @index.meeting(segment(line.to, far), 0).count(position => {
    other = @line(position)
    (line.side_of(other.from) < 0) != (line.side_of(other.to) < 0) and not other.is_near(line.to, 0)
  })
}
