// A uniform stretch that keeps a skull's plane of symmetry.

import ./landmarks { Point, is_within }
import ./symmetry { Plane }

// Lengths along `direction`, which has length 1, are multiplied by `factor`.
pub data Scaling { factor: F64, direction: Point }

// Three scalings at right angles to each other, which leave `center` where it is. The first is
// across the plane of symmetry, and the other two are along it.
pub data Stretch { center: Point, across: Scaling, greater: Scaling, lesser: Scaling }

// It's about the plane's point, and its first direction is the plane's normal.
pub spec fn Stretch.is_about(self, plane: Plane) -> Bool {
  identical(@center, plane.point) and identical(@across.direction, plane.normal)
}

pub fn Stretch.apply(self, point: Point) -> Point {
  claim if @is_bounded() and is_within(point, 1.1e57) { is_within(result, 3.5e58) }

  offset = point - @center
  point + (@across.shift(offset) + @greater.shift(offset) + @lesser.shift(offset))
}

fn Scaling.shift(self, offset: Point) -> Point {
  claim if @is_bounded() and is_within(offset, 1.11e57) { is_within(result, 1.1e58) }

  @direction * ((@factor - 1.0) * offset.dot(@direction))
}

// A relative can't settle a fossil's size, so the caller chooses how the factors are scaled.
pub type Sizing =
  // The least factor is 1.
  | compacted
  // The factors' product is 1.
  | volume_kept

pub fn Stretch.sized(self, sizing: Sizing) -> Stretch {
  unit = match sizing {
    :compacted => @least()
    :volume_kept => (@across.factor * @greater.factor * @lesser.factor).cbrt()
  }

  Stretch {
    center: @center,
    across: @across.over(unit),
    greater: @greater.over(unit),
    lesser: @lesser.over(unit),
  }
}

fn Scaling.over(self, unit: F64) -> Scaling { Scaling { ..self, factor: @factor / unit } }

fn Stretch.least(self) -> F64 { min(@across.factor, @lesser.factor) }

// The least factor, as a fraction of the greatest.
pub fn Stretch.evenness(self) -> F64 { @least() / max(@across.factor, @greater.factor) }

// Whether its factors are above zero, and its numbers are too small for `apply` to overflow.
// A stretch that's accepted has no factor over about 3.3.
pub fn Stretch.is_bounded(self) -> Bool {
  is_within(@center, 1e19)
    and @across.is_bounded()
    and @greater.is_bounded()
    and @lesser.is_bounded()
}

fn Scaling.is_bounded(self) -> Bool { 0.0 < @factor <= 4.0 and is_within(@direction, 1.01) }
