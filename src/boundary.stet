// Finds the boundary of some overlapping shapes, by walking along their lines with the open space
// on the right, and always taking the sharpest right turn. The walk is in exact fractions, so it
// can't lose its way where lines overlap or several meet at once.
import ./clip { Fraction }
import ./geometry { Point, Segment, closed_line, mm, point, segment }
import ./line_index { LineIndex }

// The boundary stays more than this many micrometers from itself. Turning a piece rounds each point
// by less than half of that, so it can't make the boundary cross itself either.
const clearance = 2

// The boundary has no line shorter than this, in micrometers, and a flaw is padded by as much.
const finest = 5

// An enclosed space with less area than this is filled. It's 100 square millimeters.
const least_space_area = 100 * mm * mm

// Scans this far apart, both across and up, divide the shapes into squares of 81 square
// millimeters. A space that no scan crosses lies within one square, and so is too small to keep. A
// long thin one may lie between two scans one way, but those that run the other way cross it.
const scan_pitch = 9 * mm

// Returns a closed line around all the shapes, and then one around each space that they enclose. A
// shape is one or more closed lines, and covers what they wind around. The shapes have to hang
// together.
pub fn of(shapes: [List<Segment>]) -> List<List<Segment>> {
  claim is_sound(result)

  var loops = Tangle(shapes).loops()
  loop {
    // Rounding to micrometers can leave a hairline crack between lines that should coincide, or a
    // tiny twist. Padding the lines there buries it, so the next walk goes past.
    flawed = flaws(loops)
    if flawed.is_empty() { return loops }
    loops = Tangle([(copy loops).join([])] + flawed.flat_map(line => padding(line))).loops()
  }
}

// Whether each is a closed line, and no crossing or near miss is found in or between them.
pub spec fn is_sound(loops: [List<Segment>]) -> Bool {
  flaws(loops).is_empty() and every around in loops { geometry.is_unbroken(around) }
}

// Returns the parts of some closed lines that cross another part, or come too close to one.
fn flaws(loops: [List<Segment>]) -> List<Segment> {
  var flawed = loops.flat_map(around => flaws_within(around))
  if loops.size == 1 { return flawed }

  tangle = Tangle(loops)
  for i, line in tangle.index.lines {
    near = tangle.index.meeting(line, clearance)
    if near.any(other => tangle.owners[other] != tangle.owners[i]) { flawed.push(line) }
  }

  flawed
}

fn flaws_within(around: [Segment]) -> List<Segment> {
  if around.size < 3 { return copy around }

  index = LineIndex(copy around)
  var flawed = List<Segment>()
  for i, line in around {
    if not index.collisions(i, clearance).is_empty() { flawed.push(line) }
  }

  flawed
}

// A small square around each end of the line, and the strips that join their diagonals.
fn padding(line: Segment) -> List<List<Segment>> {
  [from, to] = [line.from, line.to].map(end => segment(end, end).bounds().grown(finest).edges())
    else panic("a line has two ends")
  List.filled_by(2, i => closed_line([from[i].from, to[i].from, to[i + 2].from, from[i + 2].from]))
    + [from, to]
}

// The lines of several shapes. `owners` has the position of each line's shape.
type Tangle { index: LineIndex, owners: List<Int> }

fn Tangle.new(shapes: [List<Segment>]) -> Tangle {
  Tangle {
    index: LineIndex(shapes.join([])),
    owners: List.filled_by(shapes.size, i => List.filled(shapes[i].size, i)).join([]),
  }
}

// The rest of a line, from the point that's `at` of the way along it.
data Course { line: Segment, at: Fraction }

fn Course.new(line: Segment) -> Course { Course { line, at: Fraction { over: 0, under: 1 } } }

// A way to leave a line, `at` of the way along it.
data Exit { at: Fraction, onto: Course }

// The parts of each line that have been walked, in the direction that it runs.
type Trail { stretches: Map<Segment, List<Stretch>> = Map() }
data Stretch { from: Fraction, to: Fraction }

fn Trail.has_taken(self, course: Course) -> Bool {
  @stretches.get(course.line) is some(parts) and parts.any(part => part.from == course.at)
}

fn Trail.passes(self, course: Course) -> Bool {
  @stretches.get(course.line) is some(parts)
    and parts.any(part => compare(part.from, course.at) <= 0 and compare(course.at, part.to) < 0)
}

fn Tangle.loops(self) -> List<List<Segment>> {
  claim every around in result { geometry.is_unbroken(around) }

  leftmost = @index.lines.map(line => line.from).min_by(end => (end.x, end.y))
    else panic("there's a line to walk around")
  first = next_exit(Course(segment(leftmost.moved(-1, 0), leftmost)), @index).onto

  var trail = Trail {}
  var loops: List<List<Segment>> = [@walk(first, edit trail) else panic("it's the first walk")]
  for scan in @scans() {
    for start in @ends_of_gaps(scan) {
      if trail.passes(start) { continue }  // This spares a fringe a search at each of its gaps.
      space = @walk(start, edit trail) else continue
      if -geometry.twice_area(space) >= 2 * least_space_area { loops.push(space) }
    }
  }

  loops
}

// Lines right across the shapes both ways, which cross every space that's large enough to keep.
fn Tangle.scans(self) -> List<Segment> {
  area = geometry.bounds(@index.lines).grown(1)
  var scans = List<Segment>()
  for y in area.bottom..area.top by scan_pitch {
    scans.push(segment(point(area.left, y), point(area.right, y)))
  }

  for x in area.left..area.right by scan_pitch {
    scans.push(segment(point(x, area.bottom), point(x, area.top)))
  }

  scans
}

// Where a scan crosses a line, which adds `winding` to how often its shape winds around the scan.
data Crossing { exit: Exit, shape: Int, winding: Int }

// Returns the right turn at the far end of each gap between the shapes, along `scan`.
fn Tangle.ends_of_gaps(self, scan: Segment) -> List<Course> {
  var crossings = List<Crossing>()
  for position in @index.meeting(scan, 0) {
    line = @index.lines[position]
    for (onto, winding) in [(line, 1), (line.reversed(), -1)] {
      exit = exit_onto(onto, Course(scan)) else continue
      crossings.push(Crossing { exit, shape: @owners[position], winding })
    }
  }

  crossings.sort_with((a, b) => a.exit.is_before(b.exit, scan))

  var ends = List<Course>(), covering = Map<Int, Int>()
  for i, crossing in crossings {
    if covering.is_empty() and i > 0 and compare(crossings[i - 1].exit.at, crossing.exit.at) < 0 {
      ends.push(crossing.exit.onto)
    }

    covering.get_or_insert(crossing.shape, 0) += crossing.winding
    if covering.get(crossing.shape) == 0 { _ = covering.swap_remove(crossing.shape) }
  }

  ends
}

// Returns the line around the space on the right of `start`, unless that's been walked already.
fn Tangle.walk(self, start: Course, edit trail: Trail) -> List<Segment>? {
  claim if result is some(around) { geometry.is_unbroken(around) }

  var courses = List<Course>(), course = start
  while not trail.has_taken(course) {
    exit = next_exit(course, @index)
    trail.stretches.get_or_insert(course.line, []).push(Stretch { from: course.at, to: exit.at })
    courses.push(course)
    course = exit.onto
  }

  // A walk that starts midway along a line doesn't come back to that very course.
  closed_line(corners_of(courses[try courses.find(course)..]))
}

fn corners_of(courses: [Course]) -> List<Point> {
  var corners: List<Point> = [courses[0].start()]
  for course in courses {
    corner = course.start()
    if not corner.is_near(corners[corners.size - 1], finest - 1) { corners.push(corner) }
  }

  while corners.size > 1 and corners[corners.size - 1].is_near(corners[0], finest - 1) {
    corners.truncate(corners.size - 1)
  }

  corners
}

// Rounds to the nearest micrometer.
fn Course.start(self) -> Point {
  point(between(@line.from.x, @line.to.x, @at), between(@line.from.y, @line.to.y, @at))
}

fn between(from: Int, to: Int, at: Fraction) -> Int {
  from + Int((2 * i128(to - from) * at.over + at.under).floor_div(2 * i128(at.under)))
}

// It's negative if `a` is less than `b`, and 0 if they're equal.
fn compare(a: Fraction, b: Fraction) -> i128 { i128(a.over) * b.under - i128(b.over) * a.under }

fn next_exit(course: Course, index: LineIndex) -> Exit {
  var best: Exit? = none
  for position in index.meeting(course.line, 0) {
    other = index.lines[position]
    for onto in [other, other.reversed()] {
      exit = exit_onto(onto, course) else continue
      if best is some(earlier) and not exit.is_before(earlier, course.line) { continue }
      best = exit
    }
  }

  best else panic("at a dead end, the walk can turn back")
}

// `onto` has to meet the course's line. Before that line's end, only a right turn leaves it.
fn exit_onto(onto: Segment, course: Course) -> Exit? {
  line = course.line
  if onto.is_near(line.to, 0) {
    if onto.to == line.to { return none }
    joined = Fraction { over: onto.dot(segment(onto.from, line.to)), under: onto.dot(onto) }
    return Exit { at: Fraction { over: 1, under: 1 }, onto: Course { line: onto, at: joined } }
  }

  if line.side_of(onto.to) >= 0 { return none }
  under = onto.cross(line)
  at = Fraction { over: -onto.side_of(line.from), under }
  if compare(at, course.at) <= 0 { return none }
  Exit { at, onto: Course { line: onto, at: Fraction { over: line.side_of(onto.from), under } } }
}

// The nearer exit comes first, and of two at one point, the one that's further to the right.
fn Exit.is_before(self, other: Exit, line: Segment) -> Bool {
  order = compare(@at, other.at)
  if order != 0 { return order < 0 }

  (mine, theirs) = (bearing(line, @onto.line), bearing(line, other.onto.line))
  if mine != theirs { Int(mine) < Int(theirs) } else { @onto.line.cross(other.onto.line) > 0 }
}

// These are in the order that the walk prefers.
type Bearing = right | ahead | left | back

fn bearing(line: Segment, onto: Segment) -> Bearing {
  match line.cross(onto).sign() {
    -1 => :right
    1 => :left
    else => if line.dot(onto) > 0 { :ahead } else { :back }
  }
}
