// Clips a line to a rectangle, by Liang and Barsky's method in exact fractions.
import ./geometry { Point, Rect, Segment, divide_rounded, point, segment }

// How far along a line a point is: 0 at its start, and 1 at its end.
pub data Fraction { over: Int, under: Int } where under > 0

// The part of a line between two of its points. It's empty if it leaves before it enters.
data Span { enter: Fraction, leave: Fraction }

const start = Fraction { over: 0, under: 1 }
const end = Fraction { over: 1, under: 1 }

spec fn in_order(a: Fraction, b: Fraction) -> Bool { a.over * b.under <= b.over * a.under }

spec fn Span.has(self, at: Fraction) -> Bool { in_order(@enter, at) and in_order(at, @leave) }

// Whether the number that's `at` of the way from `from` to `to` is in low..=high.
pub spec fn is_between(from: Int, to: Int, at: Fraction, low: Int, high: Int) -> Bool {
  low * at.under <= from * at.under + (to - from) * at.over <= high * at.under
}

// Whether `at` is a point of the line, and that point is in the window.
pub spec fn shows(window: Rect, line: Segment, at: Fraction) -> Bool {
  0 <= at.over <= at.under
    and is_between(line.from.x, line.to.x, at, window.left, window.right)
    and is_between(line.from.y, line.to.y, at, window.bottom, window.top)
}

fn Fraction.is_after(self, other: Fraction) -> Bool { @over * other.under > other.over * @under }

// Returns the part of an endless line where one of its coordinates is in low..=high. If that
// coordinate never changes, it's start to end or nothing.
fn span_between(from: Int, to: Int, low: Int, high: Int) -> Span {
  claim every at: Fraction {
    if 0 <= at.over <= at.under { result.has(at) == is_between(from, to, at, low, high) }
  }

  if from < to {
    under = to - from
    Span {
      enter: Fraction { over: low - from, under },
      leave: Fraction { over: high - from, under },
    }
  } else if from > to {
    under = from - to
    Span {
      enter: Fraction { over: from - high, under },
      leave: Fraction { over: from - low, under },
    }
  } else if low <= from <= high {
    Span { enter: start, leave: end }
  } else {
    Span { enter: end, leave: start }
  }
}

fn Span.intersection(self, other: Span) -> Span {
  claim every at: Fraction { result.has(at) == (@has(at) and other.has(at)) }

  Span {
    enter: if @enter.is_after(other.enter) { @enter } else { other.enter },
    leave: if @leave.is_after(other.leave) { other.leave } else { @leave },
  }
}

fn visible_span(line: Segment, window: Rect) -> Span {
  claim every at: Fraction { result.has(at) == shows(window, line, at) }

  Span { enter: start, leave: end }
    .intersection(span_between(line.from.x, line.to.x, window.left, window.right))
    .intersection(span_between(line.from.y, line.to.y, window.bottom, window.top))
}

fn Span.is_empty(self) -> Bool { @enter.is_after(@leave) }

// Whether any point of the line is in the window.
pub fn touches(line: Segment, window: Rect) -> Bool {
  claim result == any at: Fraction { shows(window, line, at) }

  span = visible_span(line, window)
  not span.is_empty()
}

// Returns the part of the line that's in the window, with its ends rounded to micrometers.
pub fn clip(line: Segment, window: Rect) -> Segment? {
  claim (result is not none) == touches(line, window)
  claim if result is some(part) { window.has(part.from) and window.has(part.to) }
  claim if result is some(part) { is_visible_part(part, line, window) }

  // A line that fits is left as it was.
  claim if window.has(line.from) and window.has(line.to) { result == line }

  span = visible_span(line, window)
  if span.is_empty() { return none }
  segment(point_along(line, span.enter), point_along(line, span.leave))
}

// Whether `part` runs from the first point of the line that's in the window to the last.
pub spec fn is_visible_part(part: Segment, line: Segment, window: Rect) -> Bool {
  any span: Span {
    is_rounded(part.from, line, span.enter)
      and is_rounded(part.to, line, span.leave)
      and in_order(span.enter, span.leave)
      and every at: Fraction { span.has(at) == shows(window, line, at) }
  }
}

spec fn is_rounded(rounded: Point, line: Segment, at: Fraction) -> Bool {
  is_nearest(rounded.x, line.from.x, line.to.x, at)
    and is_nearest(rounded.y, line.from.y, line.to.y, at)
}

// Whether `whole` is within a half of the number that's `at` of the way from `from` to `to`.
spec fn is_nearest(whole: Int, from: Int, to: Int, at: Fraction) -> Bool {
  is_between(2 * from, 2 * to, at, 2 * whole - 1, 2 * whole + 1)
}

fn point_along(line: Segment, at: Fraction) -> Point {
  claim is_rounded(result, line, at)
  claim every window: Rect {
    if shows(window, line, at) { window.has(result) }
  }

  point(
    line.from.x + divide_rounded((line.to.x - line.from.x) * at.over, at.under),
    line.from.y + divide_rounded((line.to.y - line.from.y) * at.over, at.under),
  )
}
