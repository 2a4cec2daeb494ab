// Finds a skull's plane of symmetry, and the overall shear along it.

import ./landmarks { Evidence, Match, Point, is_within }
import ./spread { Spread }
import ./terms/marks { is_finite }

// `normal` has length 1, and points to the skull's right.
pub data Plane { point: Point, normal: Point }

// Returns the plane that halves the pairs and holds the midline, or none if the pairs cancel out
// and there is no right. The evidence mustn't be coplanar.
//
// In a sheared skull the plane still halves each pair, but isn't square to them. So it's fitted to
// their midpoints and the midline by least squares, with each miss measured along the pairs.
//
// In a low skull those points say little about how the plane leans, and a bend could pass for a
// steep shear. So the fit is damped by the asymmetry that no shear explains (ridge regression),
// which keeps the plane nearer to square. A skull that's only sheared has none, and fits exactly.
pub fn Plane.of(evidence: Evidence) -> Plane? {
  across = try left_to_right(evidence).normalize()

  // The pairs are made parallel, or else the fit would lean to tell left from right by the twist.
  pairs = evidence.pairs.map(pair => Match {
    left: pair.left + stray(pair, across),
    right: pair.right - stray(pair, across),
  })

  spread = Spread.of(Evidence { pairs, midline: evidence.midline }.points())

  twist = mean_square_stray(evidence, across)
  rough = try damped_fit(spread, across, twist)
  bend = mean_square_miss(evidence, rough, across)
  damped_fit(spread, across, twist + bend)
}

// Returns the plane that the evidence would have if its pairs all ran the same way, so that one
// which is entered backward can't turn it. Its normal may point to either side of the skull.
pub fn Plane.of_aligned(evidence: Evidence) -> Plane? {
  // They're aligned with the pair that's most nearly parallel to the others, however wide it is.
  directions = evidence.pairs.map(pair => (pair.right - pair.left).normalize_or_zero())
  typical = try directions.max_by(one => directions.sum(other => one.dot(other).abs()))
  pairs = evidence.pairs.map(pair => {
    is_backward = (pair.right - pair.left).dot(typical) < 0.0
    if is_backward { Match { left: pair.right, right: pair.left } } else { pair }
  })

  Plane.of(Evidence { pairs, midline: evidence.midline })
}

// `spread` is that of parallel pairs and the midline. The pairs' widths then add to it only along
// `across`, which doesn't turn the answer.
fn damped_fit(spread: Spread, across: Point, variance: F64) -> Plane? {
  Plane { point: spread.center, normal: try spread.widened(variance).solve(across).normalize() }
}

// How far a pair's right side is from the line that runs along `across` through its midpoint.
fn stray(pair: Match, across: Point) -> Point {
  half = (pair.right - pair.left) / 2.0
  half - across * half.dot(across)
}

// This mean and the next are over all the points of evidence, so a pair counts twice.
fn mean_square_stray(evidence: Evidence, across: Point) -> F64 {
  2.0 * evidence.pairs.sum(pair => stray(pair, across).length_squared()) / point_count(evidence)
}

// How far the midpoints and the midline are from the plane, along `across`.
fn mean_square_miss(evidence: Evidence, plane: Plane, across: Point) -> F64 {
  pairs = evidence.pairs.sum(pair => (plane.offset(pair.left) + plane.width(pair) / 2.0).powi(2))
  midline = evidence.midline.sum(point => plane.offset(point).powi(2))
  (2.0 * pairs + midline) / point_count(evidence) / plane.normal.dot(across).powi(2)
}

fn point_count(evidence: Evidence) -> F64 { F64(2 * evidence.pairs.size + evidence.midline.size) }

fn left_to_right(evidence: Evidence) -> Point {
  var sum = Point.zero()
  for pair in evidence.pairs { sum += pair.right - pair.left }
  sum
}

// How far a point is to the right of the plane.
pub fn Plane.offset(self, point: Point) -> F64 { (point - @point).dot(@normal) }

// How far a pair's right side is to the right of its left.
pub fn Plane.width(self, pair: Match) -> F64 { (pair.right - pair.left).dot(@normal) }

// The same plane, with left and right exchanged.
pub fn Plane.reversed(self) -> Plane { Plane { point: @point, normal: -@normal } }

pub fn Plane.project(self, point: Point) -> Point { point - @normal * @offset(point) }

pub fn Plane.mirror(self, point: Point) -> Point {
  claim if is_within(@point, 1e19) and is_within(@normal, 2.0) and is_within(point, 3.5e58) {
    is_finite(result)
  }

  point - @normal * (2.0 * @offset(point))
}

// How far `right` is from the mirror image of `left`. They're subtracted first, since far from the
// origin that image would be rounded.
pub fn Plane.mismatch(self, left: Point, right: Point) -> F64 {
  (right - left + @normal * (2.0 * @offset(left))).length()
}

// The nearest pair that's exactly symmetric, in which each side is averaged with the other's image.
pub fn Plane.symmetrize(self, pair: Match) -> Match {
  left = (pair.left + @mirror(pair.right)) / 2.0
  Match { left, right: @mirror(left) }
}

// A simple shear, which leaves the plane where it is and keeps volumes. Each point has slid along
// the plane by `slide` times its offset from it.
pub data Shear { plane: Plane, slide: Point }

// Returns the shear whose undoing makes the pairs, taken together, square to the plane.
pub fn Shear.of(evidence: Evidence, plane: Plane) -> Shear {
  across = left_to_right(evidence)
  Shear { plane, slide: across / across.dot(plane.normal) - plane.normal }
}

pub fn Shear.undo(self, point: Point) -> Point {
  claim if @is_bounded() and is_within(point, 1e18) { is_within(result, 1e27) }

  point - @slide * @plane.offset(point)
}

// Whether its normal has length 1, and its other numbers are too small for `undo` to overflow.
// Landmarks that are thick enough can't call for a slide of more than about 25.
pub fn Shear.is_bounded(self) -> Bool {
  is_within(@plane.point, 1e19)
    and is_within(@plane.normal, 2.0)
    and (@plane.normal.length_squared() - 1.0).abs() <= 1e-12
    and is_within(@slide, 1e6)
}

// The angle between the pairs and the plane's normal.
pub fn Shear.degrees(self) -> F64 { @slide.length().atan().to_degrees() }
