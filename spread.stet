// How a cloud of points spreads out around its center.

import math { tau }
import vectors { vec3 }
import ./landmarks { Point }

// `x`, `y` and `z` are the rows of the points' covariance matrix, which is symmetric.
pub type Spread { pub readonly center: Point, x: Point, y: Point, z: Point }

pub fn Spread.of(points: [Point]) -> Spread {
  require not points.is_empty()

  // Everything is measured from the first point. Far from the origin the center can't be held
  // exactly, and measuring from a rounded one would give a flat cloud some thickness.
  first = points[0]
  count = F64(points.size)
  var sum = Point.zero()
  for point in points { sum += point - first }
  to_center = sum / count

  var x = Point.zero(), y = Point.zero(), z = Point.zero()
  for point in points {
    offset = point - first - to_center
    x += offset * offset.x
    y += offset * offset.y
    z += offset * offset.z
  }

  Spread { center: first + to_center, x: x / count, y: y / count, z: z / count }
}

// The root mean square of the points' distances from their center.
pub fn Spread.radius(self) -> F64 { (@x.x + @y.y + @z.z).sqrt() }

// The spread in the thinnest direction, as a fraction of that in the longest. It's 0 for points in
// one plane, and 1 for the corners of a cube.
pub fn Spread.thickness(self) -> F64 {
  // The squares of those spreads are the least and greatest eigenvalues of the covariance. They're
  // found by the trigonometric solution of its characteristic cubic (Smith, 1961).
  mean = (@x.x + @y.y + @z.z) / 3.0
  if mean == 0.0 { return 0.0 }

  x = @x / mean - vec3(1.0, 0.0, 0.0)
  y = @y / mean - vec3(0.0, 1.0, 0.0)
  z = @z / mean - vec3(0.0, 0.0, 1.0)
  size = ((x.dot(x) + y.dot(y) + z.dot(z)) / 6.0).sqrt()
  if size == 0.0 { return 1.0 }

  // Rounding can take the cosine just past 1, and the least eigenvalue just below 0.
  cosine = determinant(x / size, y / size, z / size) / 2.0
  angle = cosine.clamp(-1.0, 1.0).acos() / 3.0
  greatest = 1.0 + 2.0 * size * angle.cos()
  least = 1.0 + 2.0 * size * (angle + tau / 3.0).cos()
  (max(least, 0.0) / greatest).sqrt()
}

// The same spread, with `variance` added in every direction.
pub fn Spread.widened(self, variance: F64) -> Spread {
  Spread {
    center: @center,
    x: @x + vec3(variance, 0.0, 0.0),
    y: @y + vec3(0.0, variance, 0.0),
    z: @z + vec3(0.0, 0.0, variance),
  }
}

// Returns the vector that the covariance takes to `target`. The points mustn't be coplanar.
pub fn Spread.solve(self, target: Point) -> Point {
  cofactors =
    vec3(determinant(target, @y, @z), determinant(@x, target, @z), determinant(@x, @y, target))

  cofactors / determinant(@x, @y, @z)
}

pub fn determinant(x: Point, y: Point, z: Point) -> F64 { x.dot(y.cross(z)) }
