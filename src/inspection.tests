// Looks over a piece's printed pages, once they're taped together. It uses none of the program's
// code. Lengths are millimeters.
import vectors { vec2 }
import ./cutting_table { Sheet, joins, name_of }
import ./viewer { Line, Page, Place }

// It's less than a printer's dot.
const tolerance = 0.03

fn is_near(a: Place, b: Place) -> Bool { (a - b).length() < tolerance }

fn is_same(a: Line, b: Line) -> Bool {
  (is_near(a.from, b.from) and is_near(a.to, b.to))
    or (is_near(a.from, b.to) and is_near(a.to, b.from))
}

fn rotated(spoke: Place, angle: F64) -> Place {
  spoke * angle.cos() + vec2(-spoke.y, spoke.x) * angle.sin()
}

// Whether the first lines run along all of the second, going by a point every few millimeters.
fn covers(lines: [Line], others: [Line]) -> Bool {
  for other in others {
    steps = (other.length() / 3.0).to_int() else panic("a length is finite")
    for step in 0..=steps + 1 {
      at = other.from.mix(other.to, F64(step) / F64(steps + 1))
      if not lines.any(line => line.distance_to(at) < tolerance) { return false }
    }
  }

  true
}

// A pattern's lines, sorted as a page's are.
pub data Pattern { cutting: List<Line>, stitching: List<Line> = [], markings: List<Line> = [] }

fn pattern_of(taped: [Sheet]) -> Pattern {
  Pattern {
    cutting: taped.flat_map(sheet => sheet.on_table(sheet.page.cutting)),
    stitching: taped.flat_map(sheet => sheet.on_table(sheet.page.stitching)),
    markings: taped.flat_map(sheet => sheet.on_table(sheet.page.markings)),
  }
}

fn arrow_of(taped: [Sheet]) -> List<Line> {
  taped.flat_map(sheet => sheet.on_table(sheet.page.arrow))
}

// Lays the draft on top, with one grain arrow on the other, and expects their lines to match.
pub fn check_against_draft(taped: [Sheet], draft: Pattern, grain: Line, degrees: F64) {
  // The reported turn only tells us which ends of the arrow's lines are its tail and its tip.
  drafted = grain.to - grain.from
  heading = rotated(drafted, degrees.to_radians())
  ends = arrow_of(taped).flat_map(line => [line.from, line.to]).sorted_by(end => end.dot(heading))
  shaft = Line { from: ends[0], to: ends[ends.size - 1] }
  angle = drafted.cross(shaft.to - shaft.from).atan2(drafted.dot(shaft.to - shaft.from))
  expect (shaft.length() - grain.length()).abs() < tolerance
  expect (angle.to_degrees() - degrees).abs() < 0.05

  // The head is at the tip, and is whole.
  bearing = drafted.y.atan2(drafted.x) + angle
  head = [-4.0, 4.0].map(aside => Line {
    from: shaft.to,
    to: shaft.to + rotated(vec2(-12.0, aside), bearing),
  })

  expect covers(arrow_of(taped), head + [shaft]) and covers(head + [shaft], arrow_of(taped))

  printed = pattern_of(taped)
  for (drawn, found) in [
    (draft.cutting, printed.cutting),
    (draft.stitching, printed.stitching),
    (draft.markings, printed.markings),
  ] {
    laid = drawn.map(line => Line {
      from: shaft.from + rotated(line.from - grain.from, angle),
      to: shaft.from + rotated(line.to - grain.from, angle),
    })

    expect covers(found, laid) and covers(laid, found)
  }
}

// Each mark lies on one other, and its cross is in the middle of its circle. One arm reaches past
// the dashed line, so that it shows beside the sheet that's laid on top.
pub fn check_marks(taped: [Sheet]) {
  marks = taped.flat_map(sheet => sheet.page.circle_centers.map(mark => mark + sheet.corner))
  for mark in marks {
    expect marks.count(other => (other - mark).length() < 0.001) == 2
  }

  for sheet in taped {
    expect sheet.page.circle_centers.size == 2 * joins(sheet.page).size
    for center in sheet.page.circle_centers {
      arms = sheet.page.crosses.filter(arm => arm.distance_to(center) < 0.001)
      expect arms.size == 2
      expect arms.any(arm => sheet.page.guides.any(guide => crosses(arm, guide)))
    }
  }
}

fn crosses(arm: Line, guide: Line) -> Bool {
  along = (guide.to - guide.from) / guide.length()
  (a, b) = (along.cross(arm.from - guide.from), along.cross(arm.to - guide.from))
  min(a, b) < -0.9 and max(a, b) > 0.9
}

// Returns the gray lines that reach down to the lowest of them.
fn ruler_of(page: Page) -> List<Line> {
  page.frames.filter(line => page.frames.all(other => lowest(line) <= lowest(other)))
}

fn lowest(line: Line) -> F64 { min(line.from.y, line.to.y) }

fn highest(line: Line) -> F64 { max(line.from.y, line.to.y) }

fn frame_of(page: Page) -> List<Line> {
  ruler = ruler_of(page)
  page.frames.filter(line => not ruler.has(line))
}

// The ruler is as long as its caption says, has a tick at each centimeter, and isn't written over.
pub fn check_ruler(page: Page) {
  expect page.writings.count(writing => writing.text == "50 mm") == 1

  ruler = ruler_of(page)
  [base] = ruler.filter(line => line.from.y == line.to.y) else panic("a ruler has one base line")
  expect (base.length() - 50.0).abs() < 0.001 and ruler.size == 7
  for centimeters in 0..=5 {
    foot = base.from.mix(base.to, F64(centimeters) / 5.0)
    expect ruler.any(tick => tick.distance_to(foot + vec2(0.0, 1.0)) < 0.001)
  }

  in_footer = page.writings.map(writing => writing.baseline).filter(line => line.to.y == base.to.y)
  footer = (in_footer + [base]).sorted_by(line => line.from.x)
  for i in 1..footer.size { expect footer[i - 1].to.x < footer[i].from.x }
}

// Nothing is where the printer can't reach.
pub fn check_margins(page: Page, margin: F64) {
  baselines = page.writings.map(writing => writing.baseline)
  for line in page.all_lines() + baselines {
    for end in [line.from, line.to] {
      expect margin <= end.x <= page.size.x - margin and margin <= end.y <= page.size.y - margin
    }
  }
}

// The page is the plain one, drawn over a number. That's at the left of the 4 mm below the top
// margin, and whatever else reaches that high is well to its right.
pub fn check_number(page: Page, plain: Page, text: Str, margin: F64) {
  number = page.writings[0]
  expect page == Page { ..plain, writings: [number] + plain.writings }
  expect number.text == text and number.is_black and 2.0 <= number.size <= 3.0

  // Courier's letters reach no further than this below and above their baseline.
  Line { from, to } = number.baseline
  (bottom, top) = (from.y - 0.25 * number.size, from.y + 0.81 * number.size)
  expect from.y == to.y and (from.x - margin - 4.0).abs() < tolerance
  expect page.size.y - margin - 4.0 < bottom and top < page.size.y - margin
  expect plain.all_lines().all(line => highest(line) < bottom)
  for other in plain.writings {
    expect highest(other.baseline) + other.size < bottom or other.baseline.from.x > to.x + 1.0
  }
}

// When a neighbor is trimmed to its frame, that edge lies on a dashed line, one overlap in.
pub fn check_guides(sheet: Sheet, taped: [Sheet], overlap: F64) {
  names = joins(sheet.page)
  guides = sheet.on_table(sheet.page.guides)
  expect guides.size == names.size
  for other in taped {
    if not names.has(name_of(other.page)) { continue }
    edges = other.on_table(frame_of(other.page))
    expect guides.count(guide => edges.any(edge => is_same(edge, guide))) == 1
  }

  for guide in sheet.page.guides {
    middle = guide.from.mix(guide.to, 0.5)
    expect frame_of(sheet.page).any(edge => (edge.distance_to(middle) - overlap).abs() < tolerance)
  }
}

// The map is the taped sheets at the scale that it states, the same way round and the same way up.
pub fn check_map(map: Page, taped: [Sheet]) {
  [scale] = map.writings.filter_map(writing => stated_scale(writing.text))
    else panic("a map states its scale")

  // The frames of the map's sheets and those on the table have the same middle.
  on_table = middle_of(taped.flat_map(sheet => sheet.on_table(frame_of(sheet.page))))
  shift = middle_of(map.frames) - on_table / scale
  printed = pattern_of(taped)
  for (drawn, full_size) in [
    (map.cutting, printed.cutting),
    (map.stitching, printed.stitching),
    (map.markings, printed.markings),
    (map.arrow, arrow_of(taped)),
  ] {
    reduced =
      full_size.map(line => Line { from: line.from / scale + shift, to: line.to / scale + shift })
    expect covers(drawn, reduced) and covers(reduced, drawn)
  }

  boxes = map.frames.chunks(4).list()
  expect boxes.size == taped.size
  for sheet in taped {
    place = middle_of(sheet.on_table(frame_of(sheet.page))) / scale + shift
    box = boxes.first_where(each => is_near(middle_of(each), place))
      else panic("a sheet isn't in its place on the map")

    var expected: List<Text> = [name_of(sheet.page)]
    ink = sheet.page.cutting + sheet.page.stitching + sheet.page.markings + sheet.page.arrow
    if ink.is_empty() { expected.push("blank") }
    inside = map.writings.filter(writing => encloses(box, writing.middle()))
    expect inside.map(writing => writing.text) == expected
  }
}

fn stated_scale(text: Str) -> F64? {
  text.strip_prefix("Assembly map at 1:")?.cut('.').0.to_float()
}

fn middle_of(edges: [Line]) -> Place {
  var total = vec2(0.0, 0.0)
  for edge in edges { total = total + edge.from.mix(edge.to, 0.5) }
  total / F64(edges.size)
}

fn encloses(box: [Line], at: Place) -> Bool {
  box.any(edge => edge.from.x < at.x and edge.from.y < at.y)
    and box.any(edge => edge.from.x > at.x and edge.from.y > at.y)
}
