// A stitching line, as a ring of edges and slivers, and which side of it is outside the piece.
import ./geometry { Rect, Segment, mm, segment }
import ./line_index { LineIndex }

pub const longest_sliver = mm

// A `curve` is one of the short lines that stand for a curve or an arc. Those and the `straight`
// lines are edges, and a `sliver` counts as the corner between two edges.
pub type Kind = straight | curve | sliver

// One line of a stitching line, and its allowance. A sliver's width counts for nothing.
pub data Part { line: Segment, kind: Kind, width: Int = 0 }

pub fn Part.is_edge(self) -> Bool { @kind != :sliver }

// Takes a run of lines as it was drawn, with its slivers.
pub fn is_closed(run: [Segment]) -> Bool {
  run[run.size - 1].to.is_near(run[0].from, longest_sliver)
}

// The parts make one closed line, and positions wrap around it. The first part is an edge, and
// there's at most one sliver between two edges.
pub type StitchingLine {
  pub readonly parts: List<Part>,
  pub readonly index: LineIndex,  // It has each part's line, at the same position.
  pub readonly twice_area: i128,
  bounds: Rect,
}

// Takes the parts as they were drawn, which have to include an edge. Any gap at the start is a
// sliver too. Slivers in a row become one, or none if they end where they began.
pub fn StitchingLine.new(drawn: [Part]) -> StitchingLine {
  first = drawn.find_where(part => part.is_edge()) else panic("a stitching line has an edge")
  gap = Part { line: segment(drawn[drawn.size - 1].line.to, drawn[0].line.from), kind: :sliver }

  var parts = List<Part>()
  for part in drawn[first..] + [gap] + drawn[..first] {
    if part.is_edge() or parts[parts.size - 1].is_edge() {
      parts.push(part)
    } else {
      parts[parts.size - 1].line.to = part.line.to
    }
  }

  parts.retain(part => part.line.from != part.line.to)
  lines = parts.map(part => part.line)
  (twice_area, bounds) = (geometry.twice_area(lines), geometry.bounds(lines))
  StitchingLine { parts, index: LineIndex(lines), twice_area, bounds }
}

pub fn StitchingLine.size(self) -> Int { @parts.size }

pub fn StitchingLine.part(self, position: Int) -> Part { @parts[position.floor_mod(@size())] }

pub fn StitchingLine.line(self, position: Int) -> Segment { @part(position).line }

// Whether the piece is on the line's right.
fn StitchingLine.is_clockwise(self) -> Bool { @twice_area < 0 }

// Returns the same line, running so that the piece is on its left.
pub fn StitchingLine.counterclockwise(take self) -> StitchingLine {
  if not @is_clockwise() { return self }
  StitchingLine(@parts.reversed().map(part => Part { ..part, line: part.line.reversed() }))
}

// Returns the position of the edge that follows the one at `position`, past any sliver.
pub fn StitchingLine.next_edge(self, position: Int) -> Int {
  if @part(position + 1).is_edge() { position + 1 } else { position + 2 }
}

// Whether the corner after the edge at `position` points outward. The piece has to be on the left.
pub fn StitchingLine.is_outward_after(self, position: Int) -> Bool {
  (before, after) = (@line(position), @line(@next_edge(position)))
  if not is_sharp(before, after) { return before.cross(after) > 0 }

  // A sharp corner's sides may be parallel or crossed, so their headings can't tell a point from
  // the end of a slit. But what lies beyond a point is outside the piece.
  foremost = if before.dot(segment(before.to, after.from)) > 0 { after.reversed() } else { before }
  @crossings_beyond(foremost) % 2 == 0
}

// Whether the second line heads back along the first, to within 45 degrees.
pub fn is_sharp(first: Segment, second: Segment) -> Bool {
  first.cross(second).abs() < -first.dot(second)
}

// Counts the lines that `line` would cross if it were extended right out of the piece.
fn StitchingLine.crossings_beyond(self, line: Segment) -> Int {
  times = (@bounds.width() + @bounds.height()).ceil_div(line.length())
  far = line.to.moved((line.to.x - line.from.x) * times, (line.to.y - line.from.y) * times)
  @index.meeting(segment(line.to, far), 0).count(position => {
    other = @line(position)
    (line.side_of(other.from) < 0) != (line.side_of(other.to) < 0) and not other.is_near(line.to, 0)
  })
}

// One side of a corner. It gives each edge in turn, heading away from the corner, once around.
pub type CornerSide { parts: [Part], start: Int, is_forward: Bool, passed: Int = 0 }

// Returns the sides that arrive at and leave the corner after the edge at `position`.
pub fn StitchingLine.sides_after(self, position: Int) -> (CornerSide, CornerSide) {
  (
    CornerSide { parts: @parts, start: position, is_forward: false },
    CornerSide { parts: @parts, start: position + 1, is_forward: true },
  )
}

pub CornerSide is Iterator {
  fn next(edit self) -> Segment? {
    while @passed < @parts.size {
      position = if @is_forward { @start + @passed } else { @start - @passed }
      part = @parts[position.floor_mod(@parts.size)]
      @passed += 1
      if part.is_edge() {
        return if @is_forward { part.line } else { part.line.reversed() }
      }
    }

    none
  }
}
