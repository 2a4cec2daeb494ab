import vectors { vec3 }
import ./samples { Pose, distorted, is_near, living_skull, sheared }

const rightward: Point = vec3(1.0, 0.0, 0.0)

test "a shear is found and undone, however the skull lies" (seed: u32, pose_seed: u32) {
  pose = Pose.new(pose_seed)
  skull = living_skull(seed)
  fossil = distorted(skull, point => pose.place(sheared(point)))
  plane = Plane.of(fossil) else panic("no plane")
  expect is_near(plane.normal, pose.turn(rightward))
  expect plane.offset(pose.origin).abs() < 1e-9

  shear = Shear.of(fossil, plane)
  expect shear.degrees().is_near(26.565051177, 1e-6)
  for i, point in fossil.points() {
    expect is_near(shear.undo(point), pose.place(skull.points()[i]))
  }
}

test "a squash at a slant is made symmetric too" (seed: u32) {
  axis = Pose.new(seed).x
  fossil = distorted(living_skull(seed), point => point - axis * (0.5 * point.dot(axis)))
  plane = Plane.of(fossil) else panic("no plane")
  shear = Shear.of(fossil, plane)
  for pair in fossil.pairs {
    expect is_near(plane.mirror(shear.undo(pair.left)), shear.undo(pair.right))
  }

  for point in fossil.midline { expect plane.offset(point).abs() < 1e-9 }
}

test "the plane stays upright in a skull that's bent further than it's high" {
  var skull = Evidence { pairs: [], midline: [] }
  for y in [-400.0, -200.0, 0.0, 200.0, 400.0] {
    for z in [-15.0, 15.0] {
      middle = vec3(y * y / 2000.0, y, z)
      skull.pairs.push(Match {
        left: middle - rightward * 150.0,
        right: middle + rightward * 150.0,
      })
    }
  }

  expect Plane.of(skull) is some(plane) and is_near(plane.normal, rightward)
}

test "there's no plane if half of the pairs are the wrong way around" {
  var skull = living_skull(1)
  skull.pairs = skull.pairs.flat_map(pair => [pair, Match { left: pair.right, right: pair.left }])
  expect Plane.of(skull) is none
}

test "both sides of a pair give way equally" {
  plane = Plane { point: vec3(10.0, 0.0, 0.0), normal: rightward }
  pair = Match { left: vec3(8.0, 1.0, 5.0), right: vec3(14.0, 3.0, 5.0) }
  expect plane.width(pair) == 6.0
  expect plane.symmetrize(pair) == Match { left: vec3(7.0, 2.0, 5.0), right: vec3(13.0, 2.0, 5.0) }
  expect plane.mismatch(pair.left, vec3(15.0, 1.0, 9.0)) == 5.0
  expect plane.project(pair.left) == vec3(10.0, 1.0, 5.0)
}
