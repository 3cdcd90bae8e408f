// Decides whether a stitching line can be given an allowance, and where its outside is.
import ./geometry { Rect, Segment, mm, segment }
import ./line_index { LineIndex }

pub const longest_sliver = mm

// A `curve` is one of the short lines that stand for a curve or an arc. Those and the `straight`
// lines are edges, and a `sliver` counts as the corner between two edges.
pub type Kind = straight | curve | sliver

// One line of a stitching line, and its allowance. A sliver's width counts for nothing.
pub data Part { line: Segment, kind: Kind, width: Int = 0 }

pub fn Part.is_edge(self) -> Bool { @kind != :sliver }

// Rounding alone can't part a line by this many micrometers from one that retraces it.
const least_parting = 3

// Takes a run of lines as it was drawn, with its slivers.
pub fn is_closed(run: [Segment]) -> Bool {
  run[run.size - 1].to.is_near(run[0].from, longest_sliver)
}

// The parts make one closed line, and positions wrap around it. The first part is an edge, and
// there's at most one sliver between two edges.
pub type StitchingLine {
  pub readonly parts: List<Part>,
  pub readonly index: LineIndex,  // It has each part's line, at the same position.
  pub readonly twice_area: i128,
  bounds: Rect,
}

// Takes the parts as they were drawn, which have to include an edge. Any gap at the start is a
// sliver too. Slivers in a row become one, or none if they end where they began.
pub fn StitchingLine.new(drawn: [Part]) -> StitchingLine {
  first = drawn.find_where(part => part.is_edge()) else panic("a stitching line has an edge")
  gap = Part { line: segment(drawn[drawn.size - 1].line.to, drawn[0].line.from), kind: :sliver }

  var parts = List<Part>()
  for part in drawn[first..] + [gap] + drawn[..first] {
    if part.is_edge() or parts[parts.size - 1].is_edge() {
      parts.push(part)
    } else {
      parts[parts.size - 1].line.to = part.line.to
    }
  }

  parts.retain(part => part.line.from != part.line.to)
  lines = parts.map(part => part.line)
  (twice_area, bounds) = (geometry.twice_area(lines), geometry.bounds(lines))
  StitchingLine { parts, index: LineIndex(lines), twice_area, bounds }
}

pub fn StitchingLine.size(self) -> Int { @parts.size }

pub fn StitchingLine.part(self, position: Int) -> Part { @parts[position.floor_mod(@size())] }

pub fn StitchingLine.line(self, position: Int) -> Segment { @part(position).line }

// Whether the piece is on the line's right.
fn StitchingLine.is_clockwise(self) -> Bool { @twice_area < 0 }

// Returns the same line, running so that the piece is on its left.
pub fn StitchingLine.counterclockwise(take self) -> StitchingLine {
  if not @is_clockwise() { return self }
  StitchingLine(@parts.reversed().map(part => Part { ..part, line: part.line.reversed() }))
}

// Whether it crosses or touches itself, other than beside a sliver or a tapered corner.
pub fn meets_itself(stitched: StitchingLine) -> Bool {
  if stitched.parts.count(part => part.is_edge()) < 3 { return true }

  corners = stitched.corners_ahead()
  for i in 0..stitched.size() {
    for other in stitched.index.collisions(i, 0) {
      is_excused = corners[i].any(corner => stitched.excuses(corner, i, other))
        or corners[other].any(corner => stitched.excuses(corner, other, i))
      if not is_excused { return true }
    }
  }

  false
}

// A corner's two sides, for as far as they run side by side: the lines from `tail` to `arriving`,
// and those from `leaving` to `head`. Any sliver is on both. The sides can cross because of that
// sliver, or because a curve's lines stray from it. The sharper the corner, the further off they
// do.
data Corner { tail: Int, arriving: Int, leaving: Int, head: Int }

// Returns, for each line, the corners whose arriving side it's on.
fn StitchingLine.corners_ahead(self) -> List<List<Corner>> {
  var corners = List.filled(@size(), List<Corner>())
  has_curves = @parts.any(part => part.kind == :curve)
  for at in 0..@size() {
    if @part(at).kind != :sliver and not has_curves { continue }  // It couldn't excuse anything.
    corner = @corner(at) else continue
    for i in corner.tail..=corner.arriving { corners[i.floor_mod(@size())].push(corner) }
  }

  corners
}

// Returns the corner at the end of a line, if it's a sliver or is sharp, and its sides ever part.
fn StitchingLine.corner(self, at: Int) -> Corner? {
  is_sliver = @part(at).kind == :sliver
  is_taper = @part(at + 1).kind != :sliver and is_sharp(@line(at), @line(at + 1))
  if not is_sliver and not is_taper { return none }

  // A gap is longer than a sliver if the one at the start follows one after an arc.
  var distance = max(longest_sliver, if is_sliver { @line(at).length() } else { 0 })
  while distance >= least_parting {
    if @parting(if is_sliver { at - 1 } else { at }, at + 1, distance) is some((tail, head)) {
      return Corner { tail, arriving: at, leaving: if is_sliver { at } else { at + 1 }, head }
    }

    distance /= 2  // The whole piece may be thinner than that.
  }

  none
}

// Follows two sides from their corner, and returns the lines where they part by over `distance`.
fn StitchingLine.parting(self, arriving: Int, leaving: Int, distance: Int) -> (Int, Int)? {
  tip = @line(leaving).from
  var tail = arriving, head = leaving
  while head - tail < @size() {
    (ahead, behind) = (@line(head).to, @line(tail).from)
    if tip.is_near(ahead, distance) or @line(tail).is_near(ahead, distance) {
      head += 1
    } else if tip.is_near(behind, distance) or @line(head).is_near(behind, distance) {
      tail -= 1
    } else {
      // Crossed sides with more area than the rest would put the allowance on the inside.
      between = geometry.twice_area(List.filled_by(head - tail - 1, i => @line(tail + 1 + i)))
      return if (@twice_area - between < 0) == (@twice_area < 0) { (tail, head) } else { none }
    }
  }

  none
}

// Takes the positions of two lines that meet. The first is on the corner's arriving side.
fn StitchingLine.excuses(self, corner: Corner, first: Int, second: Int) -> Bool {
  if (second - corner.leaving).floor_mod(@size()) > corner.head - corner.leaving { return false }

  (a, b, has_sliver) = (@line(first), @line(second), corner.arriving == corner.leaving)
  is_retraced = a.cross(b) == 0 and a.dot(b) < 0
  match (@part(first).kind, @part(second).kind) {
    (:sliver, _) | (_, :sliver) => true
    (:straight, :straight) => has_sliver and not is_retraced
    else => has_sliver or is_sharp(a, b)
  }
}

// Returns whether the corner after each edge points outward. The piece has to be on their left.
pub fn StitchingLine.outward_corners(self) -> List<Bool> {
  edges = @parts.filter(part => part.is_edge())
  List.filled_by(edges.size, i => {
    (before, after) = (edges[i].line, edges[(i + 1) % edges.size].line)
    if not is_sharp(before, after) { return before.cross(after) > 0 }

    // A sharp corner's sides may be parallel or crossed, so their headings can't tell a point from
    // the end of a slit. But what lies beyond a point is outside the piece.
    foremost = if before.dot(segment(before.to, after.from)) > 0 {
      after.reversed()
    } else {
      before
    }

    @crossings_beyond(foremost) % 2 == 0
  })
}

// Whether the second line heads back along the first, to within 45 degrees.
fn is_sharp(first: Segment, second: Segment) -> Bool {
  first.cross(second).abs() < -first.dot(second)
}

// Counts the lines that `line` would cross if it were extended right out of the piece.
fn StitchingLine.crossings_beyond(self, line: Segment) -> Int {
  times = (@bounds.width() + @bounds.height()).ceil_div(line.length())
  far = line.to.moved((line.to.x - line.from.x) * times, (line.to.y - line.from.y) * times)
  @index.meeting(segment(line.to, far), 0).count(position => {
    other = @line(position)
    (line.side_of(other.from) < 0) != (line.side_of(other.to) < 0) and not other.is_near(line.to, 0)
  })
}
