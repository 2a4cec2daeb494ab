// Compares the proportions of two symmetric skulls, and finds the stretch that gives the fossil the
// reference's.

import vectors { vec3 }
import ./landmarks { Point }
import ./overlap { Overlap }
import ./spread { Spread }
import ./stretch { Scaling, Stretch }
import ./symmetry { Plane }
import ./ties

pub data Comparison {
  // This would give the fossil the reference's size too, in the reference's unit.
  stretch: Stretch,
  // The root mean square miss of the least squares map, as a fraction of the reference's radius.
  difference: F64,
  // The position of the landmark that it misses by the most.
  worst: Size,
}

// The shared points have to be symmetric in each skull, and not coplanar in the fossil. `plane` is
// the fossil's, and the stretch is about its point, which is the center of the fossil's evidence.
pub fn Comparison.of(overlap: Overlap, plane: Plane) -> Comparison {
  proved require not overlap.twins.is_empty()

  claim result.stretch.is_about(plane)

  from = Spread.of(overlap.fossil_points())
  to = Spread.of(overlap.reference_points())
  map = least_squares(overlap, from, to)
  misses = overlap.twins.map(twin => {
    (map.apply(twin.fossil - from.center) - (twin.reference - to.center)).length()
  })

  Comparison {
    stretch: map.stretch(plane),
    difference: (misses.sum(miss => miss * miss) / F64(misses.size)).sqrt() / to.radius(),
    worst: overlap.twins[ties.first_largest(misses)].landmark,
  }
}

// A linear map, by the rows of its matrix.
data Linear { x: Point, y: Point, z: Point }

fn Linear.apply(self, vector: Point) -> Point {
  vec3(@x.dot(vector), @y.dot(vector), @z.dot(vector))
}

// The best shift takes one center to the other, so the map is fitted to the offsets from them.
fn least_squares(overlap: Overlap, from: Spread, to: Spread) -> Linear {
  var x = Point.zero(), y = Point.zero(), z = Point.zero()
  for twin in overlap.twins {
    offset = twin.fossil - from.center
    target = twin.reference - to.center
    x += offset * target.x
    y += offset * target.y
    z += offset * target.z
  }

  count = F64(overlap.twins.size)
  Linear { x: from.solve(x / count), y: from.solve(y / count), z: from.solve(z / count) }
}

// What's left of the map without its turning and mirroring. Both skulls are symmetric, so one of
// its directions is the normal. The others are sought only in the plane, so rounding can't tilt
// that.
fn Linear.stretch(self, plane: Plane) -> Stretch {
  claim result.is_about(plane)

  axis = if plane.normal.x.abs() < 0.5 { vec3(1.0, 0.0, 0.0) } else { vec3(0.0, 1.0, 0.0) }
  u = plane.normal.cross(axis).normalize_or_zero()
  v = plane.normal.cross(u)

  // Turned by this angle, u and v are still perpendicular after the map.
  (mapped_u, mapped_v) = (@apply(u), @apply(v))
  excess = mapped_u.length_squared() - mapped_v.length_squared()
  angle = (2.0 * mapped_u.dot(mapped_v)).atan2(excess) / 2.0
  one = @scaling(oriented(u * angle.cos() + v * angle.sin()))
  other = @scaling(oriented(v * angle.cos() - u * angle.sin()))

  (greater, lesser) = if one.factor < other.factor { (other, one) } else { (one, other) }
  Stretch { center: plane.point, across: @scaling(plane.normal), greater, lesser }
}

fn Linear.scaling(self, direction: Point) -> Scaling {
  Scaling { factor: @apply(direction).length(), direction }
}

// Either way along a line would do, so this picks one that doesn't depend on the reference's pose.
fn oriented(direction: Point) -> Point {
  if direction.component(direction.dominant_axis()) < 0.0 { -direction } else { direction }
}
