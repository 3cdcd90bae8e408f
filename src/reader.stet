// Follows drawing commands a line at a time, and hands over each piece as soon as it ends.
import vectors { Vec2 }
import ./commands { Drawing, Unit }
import ./curves
import ./draft { Draft, Source, is_as_drawn, is_plain }
import ./geometry { Point, Segment, mm, segment }
import ./piece { Piece }

pub table DrawingError | message: Str {
  outside_piece        | "expected `piece NAME` first"
  missing_end          | "the piece above has no `end`"
  missing_move         | "expected `move X Y` first"
  empty_piece          | "the piece has no outline"
  out_of_range         | "the curve goes more than 100 m from zero"
  second_grain         | "the piece already has a grain arrow"
  short_grain          | "a grain arrow under 1 mm long shows no direction"
}

// There's no default unit. A file that relied on one would change size if it were joined after
// another, since the input can't show where a file ends.
pub type Reader { unit: Unit? = none, drafter: Drafter? = none }

// Draws one piece. It has no pen until the first `move`.
type Drafter { draft: Draft, pen: Pen? = none }

// `start` is where the last `move` put the pen, which `close` goes back to.
type Pen { start: Point, at: Point, is_at_arc_end: Bool = false }

pub fn Reader.new() -> Reader {
  claim result.unit is none

  Reader {}
}

// Returns the piece that this line ends, if it ends one.
pub fn Reader.feed(edit self, line: [u8]) -> Piece? {
  // A piece is handed over whole, at its `end` and at no other line.
  claim if succeeds { (result is not none) == (commands.parse returned some(:end)) }
  claim if succeeds and result is some(ended) {
    old @drafter is some(drafter) and is_as_drawn(ended, drafter.draft) and @drafter is none
  }

  claim if succeeds and result is some(ended) and old @drafter is some(drafter) {
    if drafter.draft.has_no_allowance() { is_plain(ended, drafter.draft) }
  }

  // Each line is read in the latest unit, which nothing but a `units` line sets.
  claim before commands.parse(_, unit) { unit == old @unit }
  claim if last commands.parse returned command and command is some(:units(given)) {
    @unit == given
  } else {
    @unit == old @unit
  }

  match try commands.parse(line, @unit) {
    :units(unit) => @unit = unit
    :piece(name) => {
      @check_ended()
      @drafter = Drafter { draft: Draft { name } }
    }
    :draw(drawing) => {
      edit drafter = @drafter else fail DrawingError.outside_piece
      drafter.draw(drawing)
    }
    :end => {
      drafter = @drafter.take() else fail DrawingError.outside_piece
      if drafter.draft.lines.is_empty() { fail DrawingError.empty_piece }
      return (take drafter.draft).finish()
    }
  }

  none
}

// Fails in the middle of a piece. At the end of the input, that means that it was cut short.
pub fn Reader.check_ended(self) {
  if @drafter is not none { fail DrawingError.missing_end }
}

fn Drafter.draw(edit self, drawing: Drawing) {
  match drawing {
    :move(to) => {
      @draft.end_run()
      @pen = Pen { start: to, at: to }
    }
    :line(to) => @rule_to(to)
    :curve(control_1, control_2, to) =>
      @follow(curves.bezier(@placed_pen().at, control_1, control_2, to))
    :arc(center, sweep) => {
      @follow(curves.arc(@placed_pen().at, center, sweep))
      @pen = Pen { ..@placed_pen(), is_at_arc_end: true }
    }
    :close => @rule_to(@placed_pen().start)
    :grain(tail, tip) => @set_grain(segment(tail, tip))
    :allowance(width) => @draft.widths[@draft.lines.size] = width
  }
}

fn Drafter.placed_pen(self) -> Pen { @pen else fail DrawingError.missing_move }

fn Drafter.line_to(edit self, to: Point, source: Source) {
  // Any line is kept, however short, and so are those before it.
  claim if old @pen is some(pen) {
    succeeds
      and @draft.lines
        == if to == pen.at {
          old @draft.lines
        } else {
          old @draft.lines + [Segment { from: pen.at, to }]
        }
  }

  pen = @placed_pen()
  if to != pen.at {
    @draft.lines.push(segment(pen.at, to))
    @draft.sources.push(source)
  }

  @pen = Pen { start: pen.start, at: to }
}

// Draws a `line` or a `close`.
fn Drafter.rule_to(edit self, to: Point) {
  @line_to(to, if @placed_pen().is_at_arc_end { :line_after_arc } else { :line })
}

fn Drafter.follow(edit self, curve: [Vec2<F64>]) {
  for at in curve {
    @line_to(commands.nearest_point(at.x, at.y) else fail DrawingError.out_of_range, :curve)
  }
}

fn Drafter.set_grain(edit self, arrow: Segment) {
  if @draft.grain is not none { fail DrawingError.second_grain }
  if arrow.length() < mm { fail DrawingError.short_grain }
  @draft.grain = arrow
}
