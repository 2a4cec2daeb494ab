import random
import ./samples { Pose, any_point, is_near, plain_thickness }

fn box_corners(x: F64, y: F64, z: F64, pose: Pose) -> List<Point> {
  List.filled_by(8, corner => {
    signs = vec3(F64(corner & 1), F64((corner >> 1) & 1), F64(corner >> 2)) * 2.0 - 1.0
    pose.place(signs * vec3(x, y, z))
  })
}

test "a box's thickness is its shortest side over its longest, however it lies" (seed: u32) {
  pose = Pose.new(seed)
  for (x, y, z) in [(9.0, 4.0, 1.0), (5.0, 5.0, 5.0), (50.0, 1.0, 1.0), (1.0, 50.0, 50.0)] {
    spread = Spread.of(box_corners(x, y, z, pose))
    expect spread.thickness().is_near(min(x, min(y, z)) / max(x, max(y, z)), 1e-6)
    expect spread.radius().is_near(vec3(x, y, z).length(), 1e-9)
    expect is_near(spread.center, pose.origin)
  }
}

test "any cloud's thickness is the plain one, however far it is from the origin" (seed: u32) {
  var rng = random.new(seed)
  pose = Pose.new(seed)
  sides = vec3(1000.0, 1000.0 * rng.float(), 1000.0 * rng.float().powi(3))
  far = any_point(edit rng) * F64(10).powi(rng.between(0, 17))
  points = List.filled_by(rng.between(4, 12), _ => far + pose.turn(any_point(edit rng) * sides))

  // The squares are compared, since a root magnifies the rounding of what's nearly zero.
  expect Spread.of(points).thickness().powi(2).is_near(plain_thickness(points).powi(2), 1e-7)
}

test "a plane, a line and a point have no thickness" (seed: u32) {
  pose = Pose.new(seed)
  expect Spread.of(box_corners(9.0, 4.0, 0.0, pose)).thickness() < 1e-6
  expect Spread.of(box_corners(9.0, 0.0, 0.0, pose)).thickness() < 1e-6
  expect Spread.of([pose.origin]).thickness() == 0.0
}

test "solving divides by the variance along each of a box's axes" (seed: u32) {
  pose = Pose.new(seed)
  spread = Spread.of(box_corners(3.0, 2.0, 1.0, pose))
  expect is_near(spread.solve(pose.turn(vec3(9.0, 8.0, 7.0))), pose.turn(vec3(1.0, 2.0, 7.0)))
}
