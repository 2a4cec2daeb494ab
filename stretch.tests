import random
import vectors { vec3 }
import ./samples { Pose, any_bone, is_near, posed_stretch }

test "each factor acts along its own direction, about the center" (seed: u32) {
  var rng = random.new(seed)
  pose = Pose.new(seed)
  bone = any_bone(edit rng)
  expect is_near(
    posed_stretch(pose, vec3(0.8, 2.0, 1.25)).apply(pose.place(bone)),
    pose.place(bone * vec3(0.8, 2.0, 1.25)),
  )
}

test "factors of 1 move nothing at all" (seed: u32) {
  var rng = random.new(seed)
  bone = any_bone(edit rng)
  expect posed_stretch(Pose.new(seed), vec3(1.0, 1.0, 1.0)).apply(bone) == bone
}

test "a stretch that would flatten, mirror or overflow isn't bounded" {
  bad = each(0.0, -1.0, 1e300, F64.nan())
  factors = each(vec3(bad, 1.0, 1.0), vec3(1.0, bad, 1.0), vec3(1.0, 1.0, bad))
  expect not posed_stretch(Pose.new(1), factors).is_bounded()
}

test "a stretch is sized and measured by its factors, wherever the one across ranks" {
  factors = each(vec3(2.0, 8.0, 4.0), vec3(4.0, 8.0, 2.0), vec3(8.0, 4.0, 2.0))
  stretch = posed_stretch(Pose.new(1), factors)
  expect stretch.sized(:compacted) == posed_stretch(Pose.new(1), factors / 2.0)
  expect stretch.sized(:volume_kept) == posed_stretch(Pose.new(1), factors / 4.0)
  expect stretch.evenness() == 0.25
}
