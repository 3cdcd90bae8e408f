// A piece as it was drawn, and the rules that it has to meet before it can be given an allowance.
import ./allowance
import ./boundary
import ./commands { max_coordinate }
import ./crossings
import ./geometry { Segment, mm }
import ./piece { Piece }
import ./stitching { Kind, Part, StitchingLine, longest_sliver }

// These are in the order that they're looked for.
pub table AllowanceError | message: Str {
  inside_out             | "a marking goes around the stitching line: draw the outer edge first"
  unused_allowance       | "no edge follows an `allowance` in the stitching line"
  not_closed             | "the stitching line isn't closed: it has to end within 1 mm of its start"
  meets_itself           | "the stitching line crosses or touches itself"
  cut_out_of_range       | "the cutting line goes more than 100 m from zero"
}

// A `close` counts as a `line`, and an `arc` as a `curve`.
pub type Source = line | line_after_arc | curve

// A run is the lines from one `move` to the next. With an allowance, the first run is the stitching
// line, and the others are markings.
pub data Draft {
  name: Text,
  lines: List<Segment> = [],
  sources: List<Source> = [],     // What drew each line.
  widths: Map<Int, Int> = Map(),  // Each allowance, by how many lines were drawn before it.
  run_ends: List<Size> = [],      // How many lines there were at the end of each run.
  grain: Segment? = none,
}

pub fn Draft.end_run(edit self) {
  if @lines.size > (@run_ends.last() else 0) { @run_ends.push(@lines.size) }
}

// Whether the piece has just what was drawn, unchanged, apart from any cutting line.
pub spec fn is_as_drawn(ended: Piece, drawn: Draft) -> Bool {
  if not ended.has_allowance() { return is_plain(ended, drawn) }
  ended.stitching + ended.markings == drawn.lines
    and ended.grain == drawn.grain
    and ended.name == drawn.name
}

// Whether the piece is just what was drawn, with nothing added or restyled.
pub spec fn is_plain(ended: Piece, drawn: Draft) -> Bool {
  ended == Piece { name: drawn.name, heavy: drawn.lines, grain: drawn.grain }
}

pub spec fn Draft.has_no_allowance(self) -> Bool {
  every _, width in @widths { width == 0 }
}

// Adds the cutting lines, if any edge has an allowance. The draft has to have a line.
pub fn Draft.finish(take self) -> Piece {
  claim if succeeds { is_as_drawn(result, old self) }
  claim if succeeds and (old self).has_no_allowance() { is_plain(result, old self) }
  claim if succeeds and result.has_allowance() {
    any loops: List<List<Segment>> {
      boundary.is_sound(loops) and result.heavy == loops.flat_map(closed => closed)
    }
  }

  @end_run()
  run = @run_ends[0]
  parts = @stitching_parts(run)
  has_allowance = parts.any(part => part.is_edge() and part.width > 0)
  if has_allowance and @is_inside_out() { fail AllowanceError.inside_out }
  if @has_unused_allowance(parts) { fail AllowanceError.unused_allowance }
  if not has_allowance { return Piece { name: @name, heavy: @lines, grain: @grain } }
  if not stitching.is_closed(@lines[..run]) { fail AllowanceError.not_closed }

  stitched = StitchingLine(parts)
  if crossings.meets_itself(stitched) { fail AllowanceError.meets_itself }

  around = allowance.cutting_lines(stitched).flat_map(closed => closed)
  if not is_in_range(around) { fail AllowanceError.cut_out_of_range }

  Piece {
    name: @name,
    heavy: around,
    stitching: @lines[..run],
    markings: @lines[run..],
    grain: @grain,
  }
}

// Returns the first `run` lines, each with its kind and its width. Only here is it decided which
// lines are slivers.
fn Draft.stitching_parts(self, run: Size) -> List<Part> {
  claim if @has_no_allowance() {
    every part in result { part.width == 0 }
  }

  // An arc's end can only be typed rounded. That does no harm if every width is 0, so the line to
  // it then stays an edge, and an `allowance 0` before it isn't refused.
  are_all_widths_0 = @widths.all((_, width) => width == 0)

  var parts = List<Part>(), width = 0
  for i, line in @lines[..run] {
    is_closing = i == run - 1 and line.to == @lines[0].from
    is_typed_end = @sources[i] == :line_after_arc and not are_all_widths_0
    kind: Kind = if @sources[i] == :curve {
      :curve
    } else if (is_closing or is_typed_end) and line.to.is_near(line.from, longest_sliver) {
      :sliver
    } else {
      :straight
    }

    width = @widths.get(i) else width
    parts.push(Part { line, kind, width })
  }

  parts
}

// Whether an `allowance` comes after the last edge of the stitching line.
fn Draft.has_unused_allowance(self, parts: [Part]) -> Bool {
  last_edge = parts.find_last_where(part => part.is_edge()) else return not @widths.is_empty()
  @widths.any((first_line, _) => first_line > last_edge)
}

// Whether a closed marking reaches over 1 mm past the stitching line on all four sides.
fn Draft.is_inside_out(self) -> Bool {
  inner = geometry.bounds(@lines[..@run_ends[0]]).grown(mm)
  for i in 1..@run_ends.size {
    marking = @lines[@run_ends[i - 1]..@run_ends[i]]
    if stitching.is_closed(marking) and geometry.bounds(marking).surrounds(inner) { return true }
  }

  false
}

fn is_in_range(closed: [Segment]) -> Bool {
  closed.all(line => max(line.to.x.abs(), line.to.y.abs()) <= max_coordinate)
}
