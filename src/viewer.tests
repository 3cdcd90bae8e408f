// Reads a PDF as a viewer would: from its index, through its page tree, to each page's operators.
// It uses none of the program's code. It panics at anything that it doesn't know, since that might
// move or scale the page. Lengths are millimeters on paper.
import vectors { Vec2, vec2 }

pub type Place = Vec2<F64>
pub data Line { from: Place, to: Place }

pub fn Line.length(self) -> F64 { (@to - @from).length() }

pub fn Line.distance_to(self, at: Place) -> F64 {
  along = @to - @from
  if along.length() == 0.0 { return (at - @from).length() }
  nearest = ((at - @from).dot(along) / along.length_squared()).clamp(0.0, 1.0)
  (at - @from.mix(@to, nearest)).length()
}

pub data Writing { text: Text, baseline: Line, size: F64, is_black: Bool }

pub fn Writing.middle(self) -> Place { @baseline.from.mix(@baseline.to, 0.5) }

// What's on a page. Each line is sorted by what its look would tell a sewer that it's for.
pub data Page {
  size: Place,
  cutting: List<Line> = [],    // These are heavy.
  stitching: List<Line> = [],  // These are black and dashed, and 0.4 mm wide.
  markings: List<Line> = [],   // These are solid, and as wide.
  arrow: List<Line> = [],      // These are thinner.
  crosses: List<Line> = [],    // These are the thinnest, in the joining marks.
  frames: List<Line> = [],     // These are gray and solid, and include the ruler.
  guides: List<Line> = [],     // These are any other dashed lines.
  circle_centers: List<Place> = [],
  writings: List<Writing> = [],
}

pub fn Page.all_lines(self) -> List<Line> {
  @cutting + @stitching + @markings + @arrow + @crosses + @frames + @guides
}

const mm_per_point = 25.4 / 72.0

fn number(word: Str) -> F64 { word.to_float() else panic("expected a number") }

fn whole(word: Str) -> Int { word.to_int() else panic("expected a whole number") }

fn after(text: Str, key: Str) -> Text { text.cut_text(key).1 else panic("a key is missing") }

fn whole_after(text: Str, key: Str) -> Int { whole(tokens(after(text, key))[0]) }

fn tokens(text: Str) -> List<Text> {
  text.replace("[", " ").replace("]", " ").words().map(word => "{word}")
}

data File { text: Str, index: List<Str> }

fn File.new(text: Str) -> File {
  File { text, index: text[whole_after(text, "\nstartxref\n")..].lines() }
}

fn File.object(self, id: Int) -> Text {
  after(@text[whole(@index[id + 2][..10])..].cut_text("\nendobj\n").0, "{id} 0 obj\n")
}

fn File.stream(self, id: Int) -> Text {
  after(@object(id), "\nstream\n").trim_suffix("\nendstream")
}

pub fn catalog(pdf: Str) -> Text {
  File(pdf).object(whole_after(after(pdf, "\ntrailer\n"), "/Root"))
}

pub fn pages(pdf: Str) -> List<Page> {
  file = File(pdf)
  tree_id = whole_after(catalog(pdf), "/Pages")
  tree = file.object(tree_id)
  if not file.object(whole_after(tree, "/F1")).contains("/BaseFont /Courier") { panic("no font") }
  check_names(tree, "/Type /Pages /Count /MediaBox /Resources /Font /F1 /Kids")
  box = tokens(after(tree, "/MediaBox"))
  ["0", "0", width, height, ..] = box else panic("a bad page size")
  size = vec2(number(width), number(height)) * mm_per_point

  kids = tokens(after(tree, "/Kids").cut(']').0).chunks(3).map(link => file.object(whole(link[0])))
  if kids.size != whole_after(tree, "/Count") { panic("the pages are miscounted") }
  kids.map(kid => {
    check_names(kid, "/Type /Page /Parent /Contents")
    if whole_after(kid, "/Parent") != tree_id { panic("a page has the wrong parent") }

    // Several streams count as one, so each begins in the state that the last one left.
    links = tokens(after(kid, "/Contents").cut('>').0)
    paint(links.chunks(3).map(link => file.stream(whole(link[0]))).join(""), size)
  })
}

// Refuses entries such as /Rotate and /UserUnit.
fn check_names(object: Str, known: Str) {
  for token in tokens(object) {
    if token.starts_with("/") and not known.words().has(token) { panic("an unknown entry") }
  }
}

// PDF's graphics state.
data Painter {
  page: Page,
  unit: F64 = mm_per_point,
  width: F64 = 1.0,
  is_black: Bool = true,
  is_dashed: Bool = false,
  fill_level: F64 = 0.0,
  pen: Place = vec2(0.0, 0.0),
  path: List<Line> = [],
  rim: List<Place> = [],  // The middle and the end of each curve.
  font_size: F64 = 0.0,
  direction: Place = vec2(1.0, 0.0),
}

fn paint(operators: Str, size: Place) -> Page {
  var painter = Painter { page: Page { size } }, operands = List<F64>(), saved = List<Painter>()
  for line in operators.lines() {
    (before, rest) = line.cut('(')
    (string, tail) = (rest else "").cut(')')
    for token in tokens("{before} {tail else ""}") {
      if token.to_float() is some(operand) {
        operands.push(operand)
      } else if token == "q" {
        saved.push(painter)
      } else if token == "Q" {
        earlier = saved.pop() else panic("a Q has no q")
        painter = Painter { ..earlier, page: painter.page }
      } else {
        painter.apply(token, operands, string)
        operands.clear()
      }
    }
  }

  painter.page
}

fn Painter.apply(edit self, operator: Str, operands: [F64], string: Str) {
  match (operator, operands) {
    ("cm", [unit, ..]) if unit > 0.0 and operands == [unit, 0.0, 0.0, unit, 0.0, 0.0] =>
      @unit *= unit
    ("w", [width]) => @width = width * @unit
    ("G", [level]) if level < 0.9 => @is_black = level == 0.0
    ("d", [_, ..]) => @is_dashed = operands.size > 1
    ("m", [x, y]) => @pen = vec2(x, y) * @unit
    ("l", [x, y]) => {
      @path.push(Line { from: @pen, to: vec2(x, y) * @unit })
      @pen = vec2(x, y) * @unit
    }
    ("c", [x1, y1, x2, y2, x, y]) => {
      end = vec2(x, y) * @unit
      @rim.extend([(@pen + vec2(x1 + x2, y1 + y2) * (3.0 * @unit) + end) / 8.0, end])
      @pen = end
    }
    ("S", []) => @stroke()
    ("Tf", [size]) => @font_size = size * @unit
    ("Tm", [a, b, c, d, x, y]) if c == -b and d == a =>
      (@direction, @pen) = (vec2(a, b), vec2(x, y) * @unit)
    ("g", [level]) => @fill_level = level
    ("Tj", []) if @fill_level < 0.9 => @write(string)
    ("re", [x, y, width, height]) if @fill_level >= 0.9 =>
      @paint_over(vec2(x, y) * @unit, vec2(x + width, y + height) * @unit)
    ("J" | "j", [_]) | ("f" | "BT" | "ET" | "/F1", []) => {}
    else => panic("an unknown operator")
  }
}

// Nothing shows until it's stroked.
fn Painter.stroke(edit self) {
  if @is_black and (@width - 0.4).abs() < 0.001 {
    if @is_dashed { @page.stitching += @path } else { @page.markings += @path }
  } else if @is_dashed {
    @page.guides += @path
  } else if not @is_black {
    @page.frames += @path
  } else if @width > 0.5 {
    @page.cutting += @path
  } else if @width > 0.25 {
    @page.arrow += @path
  } else {
    @page.crosses += @path
  }

  if not @rim.is_empty() { @page.circle_centers.push(center_of(@rim)) }
  @path.clear()
  @rim.clear()
}

fn center_of(rim: [Place]) -> Place {
  [first, _, _, _, opposite, _, _, _] = rim else panic("a circle has four quarters")
  center = first.mix(opposite, 0.5)
  radius = (first - center).length()
  if radius < 0.4 { panic("a circle is too small to see") }
  if rim.any(at => ((at - center).length() - radius).abs() > 0.01) { panic("a circle isn't round") }
  center
}

// A filled rectangle hides what was drawn before it.
fn Painter.paint_over(edit self, low: Place, high: Place) {
  @page.cutting.retain(line => not is_inside(line.from, low, high))
  @page.stitching.retain(line => not is_inside(line.from, low, high))
  @page.markings.retain(line => not is_inside(line.from, low, high))
  @page.arrow.retain(line => not is_inside(line.from, low, high))
  @page.writings.retain(writing => not is_inside(writing.middle(), low, high))
}

fn is_inside(at: Place, low: Place, high: Place) -> Bool {
  low.x < at.x < high.x and low.y < at.y < high.y
}

// Each of Courier's letters takes 0.6 of its size.
fn Painter.write(edit self, text: Str) {
  to = @pen + @direction * (0.6 * @font_size * F64(text.size))
  baseline = Line { from: @pen, to }
  @page.writings.push(Writing { text, baseline, size: @font_size, is_black: @fill_level == 0.0 })
}
