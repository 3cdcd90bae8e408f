// The end of the band that an edge's allowance covers. Lengths are micrometers, measured from a
// corner of the stitching line, which keeps them precise far from zero.
import vectors { Vec2, vec2 }
import ./curves { vector }
import ./geometry { Segment }

// A band that's this far past a place counts as ending at it. Otherwise, rounding could open a
// crack between two bands that only just overlap.
pub const slack = 2.0

// It runs from `base` on the stitching line to `outer`, and `heading` is the unit vector that the
// band would be extended along.
pub data BandEnd { base: Vec2<F64>, outer: Vec2<F64>, heading: Vec2<F64> }

pub fn BandEnd.width(self) -> F64 { (@outer - @base).length() }

// How far a place is beyond the band's end. It's negative for a place that the band has passed.
pub fn BandEnd.gap_to(self, at: Vec2<F64>) -> F64 { (at - @base).dot(@heading) }

pub fn BandEnd.extended(self, by: F64) -> Vec2<F64> { @outer + @heading * by }

pub fn heading(line: Segment) -> Vec2<F64> {
  (vector(line.to) - vector(line.from)).normalize() else panic("an edge has a length")
}

pub fn right_of(ahead: Vec2<F64>) -> Vec2<F64> { vec2(ahead.y, -ahead.x) }
