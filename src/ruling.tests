// Rules an allowance as the shop would by hand: a slow model of the rules for bands and corners
// under "How the cutting line is drawn" in README.md. It uses none of the program's code. Lengths
// are millimeters.
import vectors { vec2 }
import ./survey { holds, places_on }
import ./viewer { Line, Place }

// `out` is the unit vector that points square out of the piece.
pub data Band { edge: Line, width: F64, along: Place, out: Place }

pub fn bands(edges: [Line], widths: [F64]) -> List<Band> {
  is_counterclockwise =
    edges.sum(edge => (edge.from - edges[0].from).cross(edge.to - edges[0].from)) > 0.0
  List.filled_by(edges.size, i => {
    along = (edges[i].to - edges[i].from) / edges[i].length()
    out = if is_counterclockwise { vec2(along.y, -along.x) } else { vec2(-along.y, along.x) }
    Band { edge: edges[i], width: widths[i], along, out }
  })
}

pub fn outline(corners: [Place]) -> List<Line> {
  List.filled_by(corners.size, i => Line { from: corners[i], to: corners[(i + 1) % corners.size] })
}

pub fn Band.shape(self) -> List<Line> {
  outline([@edge.from, @edge.to, @edge.to + @out * @width, @edge.from + @out * @width])
}

// Returns what's added between two bands, which is nothing unless the corner is outward.
fn corner(a: Band, b: Band) -> List<Line> {
  (sine, cosine) = (b.out.dot(a.along), b.along.dot(a.along))
  is_straight = cosine > 0.0 and sine < 1e-9
  if sine <= 0.0 or is_straight { return [] }

  at = a.edge.to
  (end_a, end_b) = (at + a.out * a.width, at + b.out * b.width)
  if b.width < a.width * cosine { return outline([at, at + a.out * (b.width / cosine), end_b]) }
  if a.width < b.width * cosine { return outline([at, end_a, at + b.out * (a.width / cosine)]) }

  most = 2.0 * max(a.width, b.width)
  past_a = end_a + a.along * min((b.width - a.width * cosine) / sine, most)
  past_b = end_b - b.along * min((a.width - b.width * cosine) / sine, most)
  outline([at, end_a, past_a, past_b, end_b])
}

// The cutting lines lie on these shapes, and hold them and the piece. They hold no other space that
// has room for a circle of 100 square millimeters, and cut out none that's smaller than that.
pub fn check_cutting_line(around: [Line], ruled: [Band]) {
  corners = List.filled_by(ruled.size, i => corner(ruled[i], ruled[(i + 1) % ruled.size]))
  shapes = ruled.map(band => band.shape()) + corners
  survey.check_simple(around)
  expect places_on(around).all(at => shapes.any(shape => holds(shape, at, 0.05)))
  expect shapes.all(shape => places_on(shape).all(at => holds(around, at, 0.05)))
  expect survey.loops_of(around)[1..].all(space => survey.area(space) > 99.999)

  cloth = shapes + [ruled.map(band => band.edge)]
  for at in survey.places_among(around) {
    if cloth.any(shape => holds(shape, at, 0.0)) {
      expect holds(around, at, 0.05)
    } else if holds(around, at, 0.0) {
      expect cloth.any(shape => holds(shape, at, 5.7))
    }
  }
}
