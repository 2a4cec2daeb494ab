import random
import vectors { vec3 }
import ./samples { Pose, any_point, bent, is_near, living_skull, sheared }

fn pins_for(seed: u32, move: fn(Point) -> Point) -> List<Pin> {
  living_skull(seed).points().map(from => Pin { from, to: move(from) })
}

test "it takes every pin to its target" (seed: u32) {
  var rng = random.new(seed)
  pins = pins_for(seed, point => point + any_point(edit rng) * 30.0)
  spline = Spline.through(pins)
  for pin in pins { expect is_near(spline.apply(pin.from), pin.to) }
}

test "it doesn't bend if an affine map will do" (seed: u32) {
  pose = Pose.new(seed)
  spline = Spline.through(pins_for(seed, point => pose.place(sheared(point))))
  var rng = random.new(seed)
  point = any_point(edit rng) * 1000.0
  expect is_near(spline.apply(point), pose.place(sheared(point)), 1e-8)
}

test "it doesn't depend on the scan's axes or units" (seed: u32) {
  pose = Pose.new(seed)
  pins = pins_for(seed, bent)
  rescanned =
    pins.map(pin => Pin { from: pose.place(pin.from * 25.4), to: pose.place(pin.to * 25.4) })
  point = vec3(70.0, 200.0, -50.0)
  expected = pose.place(Spline.through(pins).apply(point) * 25.4)
  expect is_near(Spline.through(rescanned).apply(pose.place(point * 25.4)), expected, 1e-7)
}

test "lifting the center of an octahedron gives the answer that's worked out by hand" {
  // By symmetry each corner has weight w, the center has -6w, and the affine part is a shift s.
  // At the center 6w + s = 1, and at a corner (4 sqrt(2) + 2 - 6)w + s = 0.
  w = 1.0 / (10.0 - 4.0 * F64(2).sqrt())
  s = 1.0 - 6.0 * w

  var pins: List<Pin> = [Pin { from: Point.zero(), to: vec3(0.0, 0.0, 1.0) }]
  for axis in [vec3(1.0, 0.0, 0.0), vec3(0.0, 1.0, 0.0), vec3(0.0, 0.0, 1.0)] {
    pins.extend([Pin { from: axis, to: axis }, Pin { from: -axis, to: -axis }])
  }

  lift = s + w * (0.5 + 1.5 + 4.0 * F64(1.25).sqrt()) - 6.0 * w * 0.5
  expect is_near(Spline.through(pins).apply(vec3(0.5, 0.0, 0.0)), vec3(0.5, 0.0, lift), 1e-12)
}

test "the volume ratio is that of the affine map" {
  spline = Spline.through(pins_for(1, point => sheared(point) * vec3(2.0, 0.5, 0.25)))
  expect spline.volume_ratio().is_near(0.25, 1e-12)
}
