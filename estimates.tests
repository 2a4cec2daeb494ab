import vectors { vec3 }
import ./samples { bent, distorted, living_skull, pair_of }

fn unbending() -> Warp { Warp.of(distorted(living_skull(1), bent)) }

test "either side is estimated from the other, whatever was there before" {
  warp = unbending()
  point = vec3(80.0, 300.0, 10.0)
  unseen = each(Mark.lost, Mark.mirrored(vec3(1.0, 2.0, 3.0)))
  seen = Mark.observed(warp.apply(point))
  estimate = Mark.mirrored(warp.shear.plane.mirror(warp.apply(point)))
  expect restored_landmark(pair_of(unseen, :observed(point)), warp) == pair_of(estimate, seen)
  expect restored_landmark(pair_of(:observed(point), unseen), warp) == pair_of(seen, estimate)
}

test "nothing is estimated from an estimate" {
  unseen = each(Mark.lost, Mark.mirrored(vec3(1.0, 2.0, 3.0)))
  other = each(Mark.lost, Mark.mirrored(vec3(-1.0, 2.0, 3.0)))
  expect restored_landmark(pair_of(unseen, other), unbending()) == pair_of(:lost, :lost)
  expect restored_landmark(:midline(unseen), unbending()) == :midline(:lost)
}
