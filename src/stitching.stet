// Decides whether a stitching line can be given an allowance, and where its outside is. A gap
// between one edge and the next is a sliver, and so is one between the last and the first.
import ./geometry { Point, Rect, Segment, mm, segment }
import ./line_index { LineIndex }

pub const longest_sliver = mm

// Takes a run of lines as it was drawn, with its slivers.
pub fn is_closed(run: [Segment]) -> Bool {
  run[run.size - 1].to.is_near(run[0].from, longest_sliver)
}

// Whether it crosses or touches itself, other than at the corners that its slivers stand for.
pub fn meets_itself(edges: [Segment]) -> Bool {
  if edges.size < 3 { return true }

  ring = Ring(edges)
  corners = ring.corners_ahead()
  for i in 0..ring.size() {
    for other in ring.index.collisions(i, 0) {
      is_excused = corners[i].any(corner => ring.excuses(corner, i, other))
        or corners[other].any(corner => ring.excuses(corner, other, i))
      if not is_excused { return true }
    }
  }

  false
}

// The edges and the gaps between them, as one closed line. Positions wrap around it.
type Ring { index: LineIndex, kinds: List<Kind> }
type Kind = edge | sliver

fn Ring.new(edges: [Segment]) -> Ring {
  var lines = List<Segment>(), kinds = List<Kind>()
  for i, edge in edges {
    lines.push(edge)
    kinds.push(:edge)

    gap = segment(edge.to, edges[(i + 1) % edges.size].from)
    if gap.from != gap.to {
      lines.push(gap)
      kinds.push(:sliver)
    }
  }

  Ring { index: LineIndex(lines), kinds }
}

fn Ring.size(self) -> Int { @kinds.size }

fn Ring.line(self, position: Int) -> Segment { @index.lines[position.floor_mod(@size())] }

// A corner's two sides, for as far as they run side by side: the lines from `tail` to `arriving`,
// and those from `leaving` to `head`. Its sliver is on both. Rounding can make the sides cross, and
// the sharper the corner is, the further from it they do.
data Corner { tail: Int, arriving: Int, leaving: Int, head: Int }

// Returns, for each line, the corners whose arriving side it's on.
fn Ring.corners_ahead(self) -> List<List<Corner>> {
  var corners = List.filled(@size(), List<Corner>())
  for at in 0..@size() {
    corner = @corner(at) else continue
    for i in corner.tail..=corner.arriving { corners[i.floor_mod(@size())].push(corner) }
  }

  corners
}

// Returns none if there's no sliver there, or if its sides never part.
fn Ring.corner(self, at: Int) -> Corner? {
  if @kinds[at] != :sliver { return none }

  // A gap is longer than a sliver if the one at the start follows one after an arc.
  (tip, distance) = (@line(at).to, max(longest_sliver, @line(at).length()))
  var tail = at - 1, head = at + 1
  while head - tail < @size() {
    (ahead, behind) = (@line(head).to, @line(tail).from)
    if tip.is_near(ahead, distance) or @line(tail).is_near(ahead, distance) {
      head += 1
    } else if tip.is_near(behind, distance) or @line(head).is_near(behind, distance) {
      tail -= 1
    } else {
      return Corner { tail, arriving: at, leaving: at, head }
    }
  }

  none
}

// Takes the positions of two lines that meet. The first is on the corner's arriving side.
fn Ring.excuses(self, corner: Corner, first: Int, second: Int) -> Bool {
  if (second - corner.leaving).floor_mod(@size()) > corner.head - corner.leaving { return false }
  if @kinds[first] == :sliver or @kinds[second] == :sliver { return true }

  (a, b) = (@line(first), @line(second))
  is_retraced = a.cross(b) == 0 and a.dot(b) < 0
  not is_retraced
}

// Returns the edges as one closed line, which goes straight across each gap.
pub fn bridged(edges: [Segment]) -> List<Segment> { Ring(edges).index.lines }

// Whether the piece is on the line's right.
pub fn is_clockwise(edges: [Segment]) -> Bool { geometry.twice_area(bridged(edges)) < 0 }

// Returns whether the corner after each edge points outward. The piece has to be on their left.
pub fn outward_corners(edges: [Segment]) -> List<Bool> {
  (ring, area) = (Ring(edges), geometry.bounds(edges))
  List.filled_by(edges.size, i => {
    (before, after) = (edges[i], edges[(i + 1) % edges.size])
    if not is_sharp(before, after) { return before.cross(after) > 0 }

    // A sharp corner's sides may be parallel or crossed, so their headings can't tell a point from
    // the end of a slit. But what lies beyond a point is outside the piece.
    foremost = if before.dot(segment(before.to, after.from)) > 0 {
      after.reversed()
    } else {
      before
    }

    ring.crossings_beyond(foremost, area) % 2 == 0
  })
}

// Whether the second line heads back along the first, to within 45 degrees.
fn is_sharp(first: Segment, second: Segment) -> Bool {
  first.cross(second).abs() < -first.dot(second)
}

// Counts the lines that `line` would cross if it were extended out of `area`.
fn Ring.crossings_beyond(self, line: Segment, area: Rect) -> Int {
  times = (area.width() + area.height()).ceil_div(line.length())
  far = line.to.moved((line.to.x - line.from.x) * times, (line.to.y - line.from.y) * times)
  @index.meeting(segment(line.to, far), 0).count(position => {
    other = @line(position)
    (line.side_of(other.from) < 0) != (line.side_of(other.to) < 0) and not other.is_near(line.to, 0)
  })
}
