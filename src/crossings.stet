// Finds whether a stitching line crosses or touches itself. Where a corner's two sides run close
// together, they can cross through no fault of the drafter's, and that's excused.
import ./geometry
import ./stitching { StitchingLine, is_sharp, longest_sliver }

// Rounding alone can't part a line by this many micrometers from one that retraces it.
const least_parting = 3

// Why a corner's sides may cross.
type Cause =
  | sliver  // It shifts one side's end over the other side.
  | taper   // The corner is sharp, and a curve's lines stray from the curve.

// A corner's two sides, for as far as they run side by side: the parts from `tail` to `arriving`,
// and those from `leaving` to `head`. The sharper the corner, the longer they are.
data Pinch { cause: Cause, tail: Int, arriving: Int, leaving: Int, head: Int }

pub fn meets_itself(stitched: StitchingLine) -> Bool {
  if stitched.parts.count(part => part.is_edge()) < 3 { return true }

  pinches = pinches_ahead(stitched)
  for i in 0..stitched.size() {
    for other in stitched.index.collisions(i, 0) {
      is_excused = pinches[i].any(pinch => pinch.excuses(stitched, i, other))
        or pinches[other].any(pinch => pinch.excuses(stitched, other, i))
      if not is_excused { return true }
    }
  }

  false
}

// Returns, for each part, the pinches whose arriving side it's on.
fn pinches_ahead(stitched: StitchingLine) -> List<List<Pinch>> {
  var pinches = List.filled(stitched.size(), List<Pinch>())
  has_curves = stitched.parts.any(part => part.kind == :curve)
  for at, part in stitched.parts {
    // A taper only excuses a curve, so without one there's no need to look for them.
    if part.is_edge() and not has_curves { continue }

    found = if part.is_edge() { taper_after(stitched, at) } else { around_sliver(stitched, at) }
    pinch = found else continue
    for i in pinch.tail..=pinch.arriving { pinches[i.floor_mod(stitched.size())].push(pinch) }
  }

  pinches
}

// The sliver counts as being on both sides, since it may meet either.
fn around_sliver(stitched: StitchingLine, at: Int) -> Pinch? {
  // Slivers that were drawn in a row can make one that's over the usual limit.
  distance = max(longest_sliver, stitched.line(at).length())
  (tail, head) = try widest_parting(stitched, at - 1, at + 1, distance)
  Pinch { cause: :sliver, tail, arriving: at, leaving: at, head }
}

// Returns none unless this edge meets the next one directly, at a sharp corner.
fn taper_after(stitched: StitchingLine, at: Int) -> Pinch? {
  next = stitched.part(at + 1)
  if not next.is_edge() or not is_sharp(stitched.line(at), next.line) { return none }

  (tail, head) = try widest_parting(stitched, at, at + 1, longest_sliver)
  Pinch { cause: :taper, tail, arriving: at, leaving: at + 1, head }
}

// The whole piece may be thinner than `most`, so this halves that distance until the sides part.
// Returns none if they never do, as when one retraces the other.
fn widest_parting(stitched: StitchingLine, arriving: Int, leaving: Int, most: Int) -> (Int, Int)? {
  var distance = most
  while distance >= least_parting {
    if parting(stitched, arriving, leaving, distance) is some(ends) { return ends }
    distance /= 2
  }

  none
}

// Follows two sides from their corner, and returns the parts where they're over `distance` apart.
fn parting(stitched: StitchingLine, arriving: Int, leaving: Int, distance: Int) -> (Int, Int)? {
  tip = stitched.line(leaving).from
  var tail = arriving, head = leaving
  while head - tail < stitched.size() {
    (ahead, behind) = (stitched.line(head), stitched.line(tail))
    if tip.is_near(ahead.to, distance) or behind.is_near(ahead.to, distance) {
      head += 1
    } else if tip.is_near(behind.from, distance) or ahead.is_near(behind.from, distance) {
      tail -= 1
    } else {
      return if outweighs_the_rest(stitched, tail, head) { none } else { (tail, head) }
    }
  }

  none
}

// Whether the parts between two others are crossed around more area than the rest of the piece has.
// To excuse that would put the allowance on the inside.
fn outweighs_the_rest(stitched: StitchingLine, tail: Int, head: Int) -> Bool {
  between = geometry.twice_area(List.filled_by(head - tail - 1, i => stitched.line(tail + 1 + i)))
  (stitched.twice_area - between < 0) != (stitched.twice_area < 0)
}

// Takes the positions of two parts that meet. The first is on the pinch's arriving side.
fn Pinch.excuses(self, stitched: StitchingLine, first: Int, second: Int) -> Bool {
  is_on_leaving_side = (second - @leaving).floor_mod(stitched.size()) <= @head - @leaving
  if not is_on_leaving_side { return false }

  (a, b) = (stitched.part(first), stitched.part(second))
  if not a.is_edge() or not b.is_edge() { return true }

  are_straight = a.kind == :straight and b.kind == :straight
  is_retraced = a.line.cross(b.line) == 0 and a.line.dot(b.line) < 0
  match @cause {
    :sliver => not (are_straight and is_retraced)
    :taper => not are_straight and is_sharp(a.line, b.line)
  }
}
