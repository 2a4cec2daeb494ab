import random
import vectors { vec3 }
import ./samples {
  Pose, any_bone, bent, bent_fossil, distorted, flipped, is_near, living_skull, marked,
  measured_volume_ratio, mismatched, posed_stretch, sheared, symmetric_skull,
}

test "a sheared and bent skull's landmarks end up symmetric" (seed: u32) {
  pose = Pose.new(seed)
  fossil = distorted(bent_fossil(seed), point => pose.place(point))
  warp = Warp.of(fossil)
  plane = warp.shear.plane
  for pair in fossil.pairs {
    expect is_near(plane.mirror(warp.apply(pair.left)), warp.apply(pair.right))
    expect plane.offset(warp.apply(pair.right)) > 20.0
  }

  for point in fossil.midline { expect plane.offset(warp.apply(point)).abs() < 1e-9 }
  expect 1.0 < warp.bend() < 40.0
}

test "a skull that was only sheared gets its old shape back, with no bending" (seed: u32) {
  var rng = random.new(seed)
  warp = Warp.of(distorted(living_skull(seed), sheared))
  bone = any_bone(edit rng)
  expect is_near(warp.apply(sheared(bone)), bone)
  expect warp.bend() < 1e-9
}

test "a symmetric skull doesn't move" (seed: u32) {
  var rng = random.new(seed)
  bone = any_bone(edit rng)
  expect is_near(Warp.of(living_skull(seed)).apply(bone), bone)
}

test "a stretch comes after the shear is undone and the rest is bent" (seed: u32) {
  var rng = random.new(seed)
  bone = any_bone(edit rng)
  warp = Warp.of(bent_fossil(seed))
  stretch = posed_stretch(Pose.new(seed), vec3(1.2, 1.7, 1.0))
  expect warp.with_stretch(stretch).apply(bone) == stretch.apply(warp.apply(bone))
  expect warp.with_stretch(stretch).is_bounded()
  expect not warp.with_stretch(posed_stretch(Pose.new(seed), Point.zero())).is_bounded()
}

test "bone between the landmarks loses most of its asymmetry too" (seed: u16) {
  var rng = random.new(seed)
  warp = Warp.of(bent_fossil(seed))
  plane = warp.shear.plane

  var before = 0.0, after = 0.0
  for _ in 0..50 {
    bone = any_bone(edit rng)
    (one, other) = (sheared(bent(bone)), sheared(bent(flipped(bone))))
    before += (plane.mirror(one) - other).length()
    after += (plane.mirror(warp.apply(one)) - warp.apply(other)).length()
  }

  expect after < before / 3.0
}

test "the bend is the root mean square of how far the evidence has to move" {
  // These four are 3 off the plane, and balance each other so that the plane stays at x = 0.
  midline: List<Point> = [
    vec3(3.0, 100.0, 50.0),
    vec3(3.0, -100.0, -50.0),
    vec3(-3.0, 100.0, -50.0),
    vec3(-3.0, -100.0, 50.0),
  ]
  skull = symmetric_skull([vec3(90.0, 0.0, 80.0), vec3(90.0, 0.0, -80.0)], midline)
  expect Warp.of(skull).bend().is_near(F64(4.5).sqrt(), 1e-12)
}

test "one landmark that's left out of place is noticed" {
  skull = living_skull(1)
  warp = Warp.of(skull)
  var other = copy skull
  nudge = vec3(each(0.5, -0.5), 0.0, 0.0)
  match each(0..3) {
    0 => other.pairs[2].left += nudge
    1 => other.pairs[2].right += vec3(0.0, 0.0, nudge.x)
    else => other.midline[1] += nudge
  }

  expect warp.makes_symmetric(marked(other), 0.501)
    and not warp.makes_symmetric(marked(other), 0.499)
}

test "the volume ratio at a point is what becomes of a speck there, even on a landmark" (
  seed: u16,
) {
  var rng = random.new(seed)
  pose = Pose.new(seed)
  fossil = distorted(bent_fossil(seed), point => pose.place(point))
  for skull in [fossil, mismatched(fossil, 1, 3)] {
    warp = Warp.of(skull)
    for point in skull.points() + List.filled_by(10, _ => pose.place(any_bone(edit rng))) {
      expect warp.volume_ratio_at(point).is_near(measured_volume_ratio(warp, point), 1e-5)
    }
  }
}
