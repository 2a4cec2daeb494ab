// The map from a fossil to its restored shape: undo the shear, bend what's left, and then stretch
// it if there's a reference.

import ./estimates { restored_landmark }
import ./landmarks { Evidence, Landmark, Match, Pair, Point, is_within }
import ./spline { Pin, Spline }
import ./stretch { Stretch }
import ./symmetry { Plane, Shear }
import ./terms/marks { is_finite, is_symmetric }

pub data Warp { shear: Shear, spline: Spline, stretch: Stretch? = none }

// The evidence has to be fit for it: enough points, apart, not coplanar, and with a left and a
// right.
pub fn Warp.of(evidence: Evidence) -> Warp {
  proved require not evidence.pairs.is_empty() and Plane.of(evidence) is not none

  claim never panics
  claim result.stretch is none

  plane = Plane.of(evidence) else panic("evidence with no plane is refused")
  shear = Shear.of(evidence, plane)

  var pins = List<Pin>()
  for pair in evidence.pairs {
    from = Match { left: shear.undo(pair.left), right: shear.undo(pair.right) }
    to = plane.symmetrize(from)
    pins.push(Pin { from: from.left, to: to.left })
    pins.push(Pin { from: from.right, to: to.right })
  }

  for point in evidence.midline {
    from = shear.undo(point)
    pins.push(Pin { from, to: plane.project(from) })
  }

  Warp { shear, spline: Spline.through(pins) }
}

pub fn Warp.apply(self, point: Point) -> Point {
  claim if @is_bounded() and is_within(point, 1e18) {
    is_within(result, 3.5e58) and is_finite(result)
  }

  @finish(@spline.apply(@shear.undo(point)))
}

// Takes a point of the symmetric skull to where it ends up.
pub inline fn Warp.finish(self, point: Point) -> Point {
  if @stretch is some(stretch) { stretch.apply(point) } else { point }
}

pub fn Warp.with_stretch(self, stretch: Stretch) -> Warp { Warp { ..self, stretch } }

pub proof fn stretch_comes_last(warp: Warp, stretch: Stretch, point: Point) {
  require warp.stretch is none

  claim identical(warp.with_stretch(stretch).apply(point), stretch.apply(warp.apply(point)))
}

// What it multiplies volumes by right at this point, apart from any stretch, which can't change the
// sign. Undoing the shear keeps them as they are.
pub fn Warp.volume_ratio_at(self, point: Point) -> F64 {
  @spline.volume_ratio_at(@shear.undo(point))
}

// A warp that passes this takes every usable point to a finite one.
pub fn Warp.is_bounded(self) -> Bool {
  @shear.is_bounded() and @spline.is_bounded() and (@stretch?.is_bounded() else true)
}

// Whether it leaves each whole pair within `tolerance` of being mirror images, and each midline
// point within that of the plane. A NaN is within nothing.
pub fn Warp.makes_symmetric(self, landmarks: [Landmark], tolerance: F64) -> Bool {
  claim result == every landmark in landmarks {
    is_symmetric(restored_landmark(landmark, self), @shear.plane, tolerance)
  }

  landmarks.all(landmark => @makes_one_symmetric(landmark, tolerance))
}

fn Warp.makes_one_symmetric(self, landmark: Landmark, tolerance: F64) -> Bool {
  claim result == is_symmetric(restored_landmark(landmark, self), @shear.plane, tolerance)

  plane = @shear.plane
  match landmark {
    :pair(Pair { left: :observed(left), right: :observed(right) }) =>
      plane.mismatch(@apply(left), @apply(right)) <= tolerance
    :midline(:observed(point)) => plane.offset(@apply(point)).abs() <= tolerance
    else => true
  }
}

// The root mean square of how far the spline moves the evidence, once the shear is undone.
pub fn Warp.bend(self) -> F64 {
  var squares = 0.0
  for knot in @spline.knots {
    squares += (@spline.apply(knot.at) - knot.at).length_squared()
  }

  (squares / F64(@spline.knots.size)).sqrt()
}
