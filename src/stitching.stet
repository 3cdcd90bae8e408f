// Decides whether a stitching line can be given an allowance. Each function takes the line's edges,
// which are joined end to end. They leave out any sliver between the last one and the first.
import ./geometry { Segment, mm, segment }
import ./line_index { LineIndex }

pub const longest_sliver = mm

// Runs from where the stitching line ends to where it starts.
fn gap(edges: [Segment]) -> Segment { segment(edges[edges.size - 1].to, edges[0].from) }

pub fn is_closed(edges: [Segment]) -> Bool {
  gap(edges).from.is_near(gap(edges).to, longest_sliver)
}

// Whether it crosses or touches itself, other than at the corner that a sliver stands for.
pub fn meets_itself(edges: [Segment]) -> Bool {
  if edges.size < 3 { return true }

  sliver = gap(edges)
  has_sliver = sliver.from != sliver.to
  index = LineIndex(if has_sliver { edges + [sliver] } else { copy edges })
  corner = if has_sliver { Corner.of(edges) } else { none }
  for i in 0..index.lines.size {
    for other in index.collisions(i, 0) {
      if other < i { continue }
      if not (corner?.excuses(i, other, edges) else false) { return true }
    }
  }

  false
}

// The edges around a sliver: those up to `head`, and those from `tail` on. Rounding can make the
// line's two ends cross, and the sharper the corner is, the further from it they do.
data Corner { head: Int, tail: Int }

// Follows both ends for as long as they run side by side. Returns none if they never part.
fn Corner.of(edges: [Segment]) -> Corner? {
  start = edges[0].from
  var head = 0, tail = edges.size - 1
  while head < tail {
    (ahead, behind) = (edges[head].to, edges[tail].from)
    if start.is_near(ahead, longest_sliver) or edges[tail].is_near(ahead, longest_sliver) {
      head += 1
    } else if start.is_near(behind, longest_sliver) or edges[head].is_near(behind, longest_sliver) {
      tail -= 1
    } else {
      return Corner { head, tail }
    }
  }

  none
}

// Takes the positions of two lines that meet. The sliver's is the one after the last edge's.
fn Corner.excuses(self, earlier: Int, later: Int, edges: [Segment]) -> Bool {
  if later == edges.size { return earlier <= @head or earlier >= @tail }

  is_retraced = edges[earlier].cross(edges[later]) == 0 and edges[earlier].dot(edges[later]) < 0
  earlier <= @head and later >= @tail and not is_retraced
}

// Whether the piece is on the line's right.
pub fn is_clockwise(edges: [Segment]) -> Bool { geometry.twice_area(edges) < 0 }
