// Finds a skull's plane of symmetry, and the overall shear along it.

import ./landmarks { Evidence, Match, Point, is_within }
import ./rules { is_finite }
import ./spread { Spread }

// `normal` has length 1, and points to the skull's right.
pub data Plane { point: Point, normal: Point }

// Returns the plane that best separates left from right, or none if the pairs cancel out and there
// is no right. The evidence mustn't be coplanar.
//
// In a sheared skull the plane still halves each pair, but isn't square to them. So this is a
// least-squares regression of each point's side (-1, 0 or 1) on its position, which a shear doesn't
// disturb. A plane that was only fitted to the midpoints would lie flat in a low, bent skull.
pub fn Plane.of(evidence: Evidence) -> Plane? {
  spread = Spread.of(evidence.points())
  Plane { point: spread.center, normal: try spread.solve(left_to_right(evidence)).normalize() }
}

fn left_to_right(evidence: Evidence) -> Point {
  var sum = Point.zero()
  for pair in evidence.pairs { sum += pair.right - pair.left }
  sum
}

// How far a point is to the right of the plane.
pub fn Plane.offset(self, point: Point) -> F64 { (point - @point).dot(@normal) }

// How far a pair's right side is to the right of its left.
pub fn Plane.width(self, pair: Match) -> F64 { (pair.right - pair.left).dot(@normal) }

pub fn Plane.project(self, point: Point) -> Point { point - @normal * @offset(point) }

pub fn Plane.mirror(self, point: Point) -> Point {
  claim if is_within(@point, 1e19) and is_within(@normal, 2.0) and is_within(point, 1e58) {
    is_finite(result)
  }

  point - @normal * (2.0 * @offset(point))
}

// How far `right` is from the mirror image of `left`. They're subtracted first, since far from the
// origin that image would be rounded.
pub fn Plane.mismatch(self, left: Point, right: Point) -> F64 {
  (right - left + @normal * (2.0 * @offset(left))).length()
}

// The nearest pair that's exactly symmetric, in which each side is averaged with the other's image.
pub fn Plane.symmetrize(self, pair: Match) -> Match {
  left = (pair.left + @mirror(pair.right)) / 2.0
  Match { left, right: @mirror(left) }
}

// A simple shear, which leaves the plane where it is and keeps volumes. Each point has slid along
// the plane by `slide` times its offset from it.
pub data Shear { plane: Plane, slide: Point }

// Returns the shear whose undoing makes the pairs, taken together, square to the plane.
pub fn Shear.of(evidence: Evidence, plane: Plane) -> Shear {
  across = left_to_right(evidence)
  Shear { plane, slide: across / across.dot(plane.normal) - plane.normal }
}

pub fn Shear.undo(self, point: Point) -> Point {
  claim if @is_bounded() and is_within(point, 1e18) { is_within(result, 1e27) }

  point - @slide * @plane.offset(point)
}

// Whether its normal has length 1, and its other numbers are too small for `undo` to overflow.
// Landmarks that are thick enough can't call for a slide of more than about 25.
pub fn Shear.is_bounded(self) -> Bool {
  is_within(@plane.point, 1e19)
    and is_within(@plane.normal, 2.0)
    and (@plane.normal.length_squared() - 1.0).abs() <= 1e-12
    and is_within(@slide, 1e6)
}

// The angle between the pairs and the plane's normal.
pub fn Shear.degrees(self) -> F64 { @slide.length().atan().to_degrees() }
