// The thin-plate spline in three dimensions, which is the warp that takes given points to their
// targets with the least bending (Bookstein, 1989). Its kernel in space is the plain distance.

import vectors { vec3 }
import ./equations { Equation }
import ./landmarks { Point, is_within }
import ./spread { Spread, determinant }

// A point, and where the spline has to take it.
pub data Pin { from: Point, to: Point }

// A point moves by `weight` times its distance from `at`.
pub data Knot { at: Point, weight: Point }

// A point moves by `shift`, by `x`, `y` and `z` for each unit that it is from `center` along that
// axis, and by the pull of each knot.
pub data Spline { center: Point, shift: Point, x: Point, y: Point, z: Point, knots: List<Knot> }

// The pins have to start at different points, which aren't coplanar.
pub fn Spline.through(pins: [Pin]) -> Spline {
  proved require not pins.is_empty()

  claim never panics

  // The equations are in units of the pins' radius, so that the scan's own units don't matter.
  spread = Spread.of(pins.map(pin => pin.from))
  radius = spread.radius()
  places = pins.map(pin => (pin.from - spread.center) / radius)

  // The unknowns are each knot's weight, and then shift, x, y and z. Each pin reaches its target.
  var system = List.filled_by(pins.size, i => Equation {
    coefficients: places.map(other => (places[i] - other).length()) + affine_terms(places[i]),
    value: pins[i].to - pins[i].from,
  })

  // The knots add nothing affine of their own, so their pull doesn't grow with distance.
  for term in 0..4 {
    coefficients = places.map(place => affine_terms(place)[term]) + List.filled(4, 0.0)
    system.push(Equation { coefficients, value: Point.zero() })
  }

  solution = equations.solve(system)
  [shift, x, y, z] = solution[pins.size..] else panic("there are four affine terms")
  Spline {
    center: spread.center,
    shift,
    x: x / radius,
    y: y / radius,
    z: z / radius,
    knots: List.filled_by(pins.size, i => Knot { at: pins[i].from, weight: solution[i] / radius }),
  }
}

fn affine_terms(place: Point) -> [F64; 4] { [1.0, place.x, place.y, place.z] }

pub fn Spline.apply(self, point: Point) -> Point {
  claim if @is_bounded() and is_within(point, max_length) { is_within(result, 1.1e57) }

  @apply_with(point, pull_on(point, @knots))
}

pub fn pull_on(point: Point, knots: [Knot]) -> Point {
  spec is_tame = is_within(point, max_length) and knots.all(knot => knot.is_bounded())

  claim if is_tame { is_within(result, 1e57) }

  var pull = Point.zero()
  for knot in knots {
    // Each knot adds under 1e40, which is lost in the rounding of a sum as large as this.
    invariant if is_tame { is_within(pull, 1e57) }

    pull += knot.weight * (point - knot.at).length()
  }

  pull
}

// Moves a point whose pull has been worked out already.
pub fn Spline.apply_with(self, point: Point, pull: Point) -> Point {
  offset = point - @center
  point + (@shift + @x * offset.x + @y * offset.y + @z * offset.z + pull)
}

// What the affine part multiplies volumes by.
pub fn Spline.volume_ratio(self) -> F64 {
  determinant(@x + vec3(1.0, 0.0, 0.0), @y + vec3(0.0, 1.0, 0.0), @z + vec3(0.0, 0.0, 1.0))
}

// How fast the knots' pull on a point changes as it moves along each axis.
pub data Slopes { x: Point, y: Point, z: Point }

// What it multiplies volumes by right at this point, which is the determinant of its derivative.
pub fn Spline.volume_ratio_at(self, point: Point) -> F64 {
  @volume_ratio_with(slopes_at(point, @knots))
}

pub fn slopes_at(point: Point, knots: [Knot]) -> Slopes {
  var x = Point.zero(), y = Point.zero(), z = Point.zero()
  for knot in knots {
    away = (point - knot.at) * knot.nearness(point)
    x += knot.weight * away.x
    y += knot.weight * away.y
    z += knot.weight * away.z
  }

  Slopes { x, y, z }
}

// This is 1 / distance, written so that the root and the division needn't wait for each other.
//
// Right on the knot it's 0. There the pull grows alike in every direction, so the volume that it
// adds on one side is what it takes from the other. The 1e-300 is lost in rounding anywhere else.
pub inline fn Knot.nearness(self, point: Point) -> F64 {
  square = (point - @at).length_squared()
  square.sqrt() * (1.0 / (square + 1e-300))
}

// The volume ratio at a point whose slopes have been worked out already.
pub fn Spline.volume_ratio_with(self, slopes: Slopes) -> F64 {
  determinant(
    @x + slopes.x + vec3(1.0, 0.0, 0.0),
    @y + slopes.y + vec3(0.0, 1.0, 0.0),
    @z + slopes.z + vec3(0.0, 0.0, 1.0),
  )
}

// These are far beyond any sound fit, and low enough that nothing overflows. The first is for
// lengths, and the second for numbers that a length is multiplied by.
const max_length = 1e27
const max_factor = 1e12

pub fn Spline.is_bounded(self) -> Bool {
  is_within(@center, max_length)
    and is_within(@shift, max_length)
    and is_within(@x, max_factor)
    and is_within(@y, max_factor)
    and is_within(@z, max_factor)
    and @knots.all(knot => knot.is_bounded())
}

fn Knot.is_bounded(self) -> Bool {
  is_within(@at, max_length) and is_within(@weight, max_factor)
}
