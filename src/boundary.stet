// Finds the outer boundary of a tangle of lines, by walking around it counterclockwise and always
// taking the sharpest right turn. The walk is in exact fractions, so it can't lose its way where
// lines overlap or several meet at once.
import ./clip { Fraction }
import ./geometry { Point, Segment, closed_line, point, segment }
import ./line_index { LineIndex }

// The boundary stays more than this many micrometers from itself. Turning a piece rounds each point
// by less than half of that, so it can't make the boundary cross itself either.
const clearance = 2

// The boundary has no line shorter than this, in micrometers, and a flaw is padded by as much.
const finest = 5

// Returns one closed line around all of `lines`, which have to hang together.
pub fn outer(lines: [Segment]) -> List<Segment> {
  claim is_sound(result)

  var around = walk_around(lines)
  loop {
    // Rounding to micrometers can leave a hairline crack between lines that should coincide, or a
    // tiny twist. Padding the lines there buries it, so the next walk goes past.
    flawed = flaws(around)
    if flawed.is_empty() { return around }
    around = walk_around(around + flawed.flat_map(line => padding(line)))
  }
}

// Whether it's one closed line, in which no crossing or near miss is found.
pub spec fn is_sound(around: [Segment]) -> Bool {
  geometry.is_unbroken(around) and flaws(around).is_empty()
}

// Returns the parts of a closed line that cross another part, or come too close to one.
fn flaws(around: [Segment]) -> List<Segment> {
  if around.size < 3 { return copy around }

  index = LineIndex(copy around)
  var flawed = List<Segment>()
  for i, line in around {
    if not index.collisions(i, clearance).is_empty() { flawed.push(line) }
  }

  flawed
}

// A small square around each end of the line, and the lines that join their corners.
fn padding(line: Segment) -> List<Segment> {
  [from, to] = [line.from, line.to].map(end => segment(end, end).bounds().grown(finest).edges())
    else panic("a line has two ends")
  List.filled_by(4, i => segment(from[i].from, to[i].from)) + from + to
}

// The rest of a line, from the point that's `at` of the way along it.
data Course { line: Segment, at: Fraction }

// A way to leave a line, `at` of the way along it.
data Exit { at: Fraction, onto: Course }

fn walk_around(lines: [Segment]) -> List<Segment> {
  claim geometry.is_unbroken(result)

  index = LineIndex(lines.filter(line => line.from != line.to))
  leftmost = lines.flat_map(line => [line.from, line.to]).min_by(end => (end.x, end.y))
    else panic("there's a line to walk around")
  approach = segment(leftmost.moved(-1, 0), leftmost)
  first = next_course(Course { line: approach, at: Fraction { over: 0, under: 1 } }, index)

  var corners: List<Point> = [leftmost], course = next_course(first, index)
  while course != first {
    corner = course.start()
    if not corner.is_near(corners[corners.size - 1], finest - 1) { corners.push(corner) }
    course = next_course(course, index)
  }

  while corners.size > 1 and corners[corners.size - 1].is_near(leftmost, finest - 1) {
    corners.truncate(corners.size - 1)
  }

  closed_line(corners)
}

// Rounds to the nearest micrometer.
fn Course.start(self) -> Point {
  point(between(@line.from.x, @line.to.x, @at), between(@line.from.y, @line.to.y, @at))
}

fn between(from: Int, to: Int, at: Fraction) -> Int {
  from + Int((2 * i128(to - from) * at.over + at.under).floor_div(2 * i128(at.under)))
}

// It's negative if `a` is less than `b`, and 0 if they're equal.
fn compare(a: Fraction, b: Fraction) -> i128 { i128(a.over) * b.under - i128(b.over) * a.under }

fn next_course(course: Course, index: LineIndex) -> Course {
  var best: Exit? = none
  for position in index.meeting(course.line, 0) {
    other = index.lines[position]
    for onto in [other, other.reversed()] {
      exit = exit_onto(onto, course) else continue
      if best is some(earlier) and not exit.is_before(earlier, course.line) { continue }
      best = exit
    }
  }

  best?.onto else panic("at a dead end, the walk can turn back")
}

// `onto` has to meet the course's line. Before that line's end, only a right turn leaves it.
fn exit_onto(onto: Segment, course: Course) -> Exit? {
  line = course.line
  if onto.is_near(line.to, 0) {
    if onto.to == line.to { return none }
    joined = Fraction { over: onto.dot(segment(onto.from, line.to)), under: onto.dot(onto) }
    return Exit { at: Fraction { over: 1, under: 1 }, onto: Course { line: onto, at: joined } }
  }

  if line.side_of(onto.to) >= 0 { return none }
  under = onto.cross(line)
  at = Fraction { over: -onto.side_of(line.from), under }
  if compare(at, course.at) <= 0 { return none }
  Exit { at, onto: Course { line: onto, at: Fraction { over: line.side_of(onto.from), under } } }
}

// The nearer exit comes first, and of two at one point, the one that's further to the right.
fn Exit.is_before(self, other: Exit, line: Segment) -> Bool {
  order = compare(@at, other.at)
  if order != 0 { return order < 0 }

  (mine, theirs) = (bearing(line, @onto.line), bearing(line, other.onto.line))
  if mine != theirs { Int(mine) < Int(theirs) } else { @onto.line.cross(other.onto.line) > 0 }
}

// These are in the order that the walk prefers.
type Bearing = right | ahead | left | back

fn bearing(line: Segment, onto: Segment) -> Bearing {
  match line.cross(onto).sign() {
    -1 => :right
    1 => :left
    else => if line.dot(onto) > 0 { :ahead } else { :back }
  }
}
