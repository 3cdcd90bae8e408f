// Follows drawing commands a line at a time, and hands over each piece as soon as it ends.
import vectors { Vec2 }
import ./allowance
import ./boundary
import ./commands { Drawing, Unit, max_coordinate }
import ./curves
import ./geometry { Point, Segment, mm, segment }
import ./piece { Piece }
import ./stitching { Kind, Part, StitchingLine, longest_sliver }

pub table DrawingError | message: Str {
  outside_piece        | "expected `piece NAME` first"
  missing_end          | "the piece above has no `end`"
  missing_move         | "expected `move X Y` first"
  empty_piece          | "the piece has no outline"
  out_of_range         | "the curve goes more than 100 m from zero"
  second_grain         | "the piece already has a grain arrow"
  short_grain          | "a grain arrow under 1 mm long shows no direction"
  unused_allowance     | "no edge follows an `allowance` in the stitching line"
  inside_out           | "a marking goes around the stitching line: draw the outer edge first"
  not_closed           | "the stitching line isn't closed: it has to end within 1 mm of its start"
  meets_itself         | "the stitching line crosses or touches itself"
  cut_out_of_range     | "the cutting line goes more than 100 m from zero"
}

// There's no default unit. A file that relied on one would change size if it were joined after
// another, since the input can't show where a file ends.
pub type Reader { unit: Unit? = none, draft: Draft? = none }

// A piece that's still being drawn. Until its end, every line goes in its outline.
type Draft {
  piece: Piece,
  pen: Pen? = none,
  widths: Map<Int, Int> = Map(),  // Each allowance, by how many lines were drawn before it.
  run_ends: List<Size> = [],      // How many lines there were at each `move` that ended a run.
  sources: List<Source> = [],     // What drew each line.
}
  claim @piece.stitching.is_empty() and @piece.markings.is_empty()

// A `close` counts as a `line`, and an `arc` as a `curve`.
type Source = line | line_after_arc | curve

// `start` is where the last `move` put the pen, which `close` goes back to.
type Pen { start: Point, at: Point, is_at_arc_end: Bool = false }

pub fn Reader.new() -> Reader {
  claim result.unit is none

  Reader {}
}

// Returns the piece that this line ends, if it ends one.
pub fn Reader.feed(edit self, line: [u8]) -> Piece? {
  // A piece is handed over whole, at its `end` and at no other line.
  claim if succeeds { (result is not none) == (commands.parse returned some(:end)) }
  claim if succeeds and result is some(ended) {
    old @draft is some(draft) and is_as_drawn(ended, draft) and @draft is none
  }

  claim if succeeds and result is some(ended) and old @draft is some(draft) {
    if draft.has_no_allowance() { ended == draft.piece }
  }

  // Each line is read in the latest unit, which nothing but a `units` line sets.
  claim before commands.parse(_, unit) { unit == old @unit }
  claim if last commands.parse returned command and command is some(:units(given)) {
    @unit == given
  } else {
    @unit == old @unit
  }

  match try commands.parse(line, @unit) {
    :units(unit) => @unit = unit
    :piece(name) => {
      @check_ended()
      @draft = Draft { piece: Piece { name, outline: [] } }
    }
    :draw(drawing) => {
      edit draft = @draft else fail DrawingError.outside_piece
      draft.draw(drawing)
    }
    :end => {
      draft = @draft.take() else fail DrawingError.outside_piece
      if draft.piece.outline.is_empty() { fail DrawingError.empty_piece }
      return (take draft).finish()
    }
  }

  none
}

// Fails in the middle of a piece. At the end of the input, that means that it was cut short.
pub fn Reader.check_ended(self) {
  if @draft is not none { fail DrawingError.missing_end }
}

fn Draft.draw(edit self, drawing: Drawing) {
  match drawing {
    :move(to) => {
      @end_run()
      @pen = Pen { start: to, at: to }
    }
    :line(to) => @rule_to(to)
    :curve(control_1, control_2, to) =>
      @follow(curves.bezier(@placed_pen().at, control_1, control_2, to))
    :arc(center, sweep) => {
      @follow(curves.arc(@placed_pen().at, center, sweep))
      @pen = Pen { ..@placed_pen(), is_at_arc_end: true }
    }
    :close => @rule_to(@placed_pen().start)
    :grain(tail, tip) => @set_grain(segment(tail, tip))
    :allowance(width) => @widths[@piece.outline.size] = width
  }
}

fn Draft.end_run(edit self) {
  if @piece.outline.size > (@run_ends.last() else 0) { @run_ends.push(@piece.outline.size) }
}

fn Draft.placed_pen(self) -> Pen { @pen else fail DrawingError.missing_move }

fn Draft.line_to(edit self, to: Point, source: Source) {
  // Any line is kept, however short, and so are those before it.
  claim if old @pen is some(pen) {
    succeeds
      and @piece.outline
        == if to == pen.at {
          old @piece.outline
        } else {
          old @piece.outline + [Segment { from: pen.at, to }]
        }
  }

  pen = @placed_pen()
  if to != pen.at {
    @piece.outline.push(segment(pen.at, to))
    @sources.push(source)
  }

  @pen = Pen { start: pen.start, at: to }
}

// Draws a `line` or a `close`.
fn Draft.rule_to(edit self, to: Point) {
  @line_to(to, if @placed_pen().is_at_arc_end { :line_after_arc } else { :line })
}

fn Draft.follow(edit self, curve: [Vec2<F64>]) {
  for at in curve {
    @line_to(commands.nearest_point(at.x, at.y) else fail DrawingError.out_of_range, :curve)
  }
}

fn Draft.set_grain(edit self, arrow: Segment) {
  if @piece.grain is not none { fail DrawingError.second_grain }
  if arrow.length() < mm { fail DrawingError.short_grain }
  @piece.grain = arrow
}

// Whether the piece has just what was drawn, unchanged, apart from any cutting line.
spec fn is_as_drawn(ended: Piece, draft: Draft) -> Bool {
  drawn = draft.piece
  if ended.stitching.is_empty() { return ended == drawn }
  ended.stitching + ended.markings == drawn.outline
    and ended.grain == drawn.grain
    and ended.name == drawn.name
}

spec fn Draft.has_no_allowance(self) -> Bool {
  every _, width in @widths { width == 0 }
}

// Adds the cutting lines, if any edge has an allowance.
fn Draft.finish(take self) -> Piece {
  claim if succeeds { is_as_drawn(result, old self) }
  claim if succeeds and not result.stitching.is_empty() {
    any loops: List<List<Segment>> {
      boundary.is_sound(loops) and result.outline == loops.flat_map(closed => closed)
    }
  }

  // Without an allowance above 0, nothing is added or restyled.
  claim if succeeds and (old self).has_no_allowance() { result == old @piece }

  @end_run()
  run = @run_ends[0]
  parts = @stitching_parts(run)
  has_allowance = parts.any(part => part.is_edge() and part.width > 0)
  if has_allowance and @is_inside_out() { fail DrawingError.inside_out }
  if @has_unused_allowance(parts) { fail DrawingError.unused_allowance }
  if not has_allowance { return @piece }
  if not stitching.is_closed(@piece.outline[..run]) { fail DrawingError.not_closed }

  Piece {
    name: @piece.name,
    outline: checked_cutting_lines(StitchingLine(parts)),
    stitching: @piece.outline[..run],
    markings: @piece.outline[run..],
    grain: @piece.grain,
  }
}

// Whether a closed marking reaches over 1 mm past the stitching line on all four sides.
fn Draft.is_inside_out(self) -> Bool {
  inner = geometry.bounds(@piece.outline[..@run_ends[0]]).grown(mm)
  for i in 1..@run_ends.size {
    marking = @piece.outline[@run_ends[i - 1]..@run_ends[i]]
    if stitching.is_closed(marking) and geometry.bounds(marking).surrounds(inner) { return true }
  }

  false
}

// Returns the first `run` lines, each with its kind and its width. Only here is it decided which
// lines are slivers.
fn Draft.stitching_parts(self, run: Size) -> List<Part> {
  claim if @has_no_allowance() {
    every part in result { part.width == 0 }
  }

  // An arc's end can only be typed rounded. That does no harm if every width is 0, so the line to
  // it then stays an edge, and an `allowance 0` before it isn't refused.
  are_all_widths_0 = @widths.all((_, width) => width == 0)

  var parts = List<Part>(), width = 0
  for i, line in @piece.outline[..run] {
    is_closing = i == run - 1 and line.to == @piece.outline[0].from
    is_typed_end = @sources[i] == :line_after_arc and not are_all_widths_0
    kind: Kind = if @sources[i] == :curve {
      :curve
    } else if (is_closing or is_typed_end) and line.to.is_near(line.from, longest_sliver) {
      :sliver
    } else {
      :straight
    }

    width = @widths.get(i) else width
    parts.push(Part { line, kind, width })
  }

  parts
}

// Whether an `allowance` comes after the last edge of the stitching line.
fn Draft.has_unused_allowance(self, parts: [Part]) -> Bool {
  last_edge = parts.find_last_where(part => part.is_edge()) else return not @widths.is_empty()
  @widths.any((first_line, _) => first_line > last_edge)
}

fn checked_cutting_lines(take stitched: StitchingLine) -> List<Segment> {
  if stitching.meets_itself(stitched) { fail DrawingError.meets_itself }

  around = allowance.cutting_lines(stitched).flat_map(closed => closed)
  if around.any(line => max(line.to.x.abs(), line.to.y.abs()) > max_coordinate) {
    fail DrawingError.cut_out_of_range
  }

  around
}
