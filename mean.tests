import random
import ./landmarks { max_coordinate }
import ./samples { any_point, lost_pair, on_midline, pair_of }

// Each of these landmarks is a whole marking.
fn mean_of_all(landmarks: [Landmark]) -> Landmark {
  mean_landmark(landmarks.map(landmark => [landmark]), 0)
}

fn seen(x: F64) -> Mark { :observed(vec3(x, 2.0 * x, -x)) }

test "each side is the mean of the markings that have it" {
  markings = [pair_of(seen(1.0), :lost), pair_of(seen(2.0), seen(40.0)), pair_of(seen(9.0), :lost)]
  expect mean_of_all(markings) == pair_of(seen(4.0), seen(40.0))
  expect mean_of_all([on_midline(1.0, 8.0), :midline(:lost), on_midline(2.0, 0.0)])
    == on_midline(1.5, 4.0)
}

test "an estimate is left out as a lost point is, and never comes back as observed" {
  unseen =
    each(Mark.lost, Mark.mirrored(vec3(7.0, 7.0, 7.0)), Mark.mirrored(vec3(F64.nan(), 0.0, 0.0)))
  expect mean_of_all([pair_of(unseen, seen(1.0)), pair_of(seen(5.0), unseen)])
    == pair_of(seen(5.0), seen(1.0))
  expect mean_of_all([pair_of(unseen, seen(1.0))]) == pair_of(:lost, seen(1.0))
  expect mean_of_all([pair_of(unseen, unseen), pair_of(unseen, unseen)]) == lost_pair
  expect mean_of_all([:midline(unseen)]) == :midline(:lost)
}

test "the mean of equal values is that value, to the bit" {
  value = each(0.1, -0.1, 1.0 / 3.0, -0.0, 5e-324, max_coordinate, -max_coordinate)
  expect mean_of(List.filled(each(1..50), value)).bits() == value.bits()
}

test "the order doesn't matter, even where the values nearly cancel" (seed: u32) {
  var rng = random.new(seed)
  var values: List<F64> = [1e18, -1e18] + List.filled_by(3, _ => any_point(edit rng).x)
  small = values[2..].sum()
  rng.shuffle(edit values)
  expect (mean_of(values) - small / 5.0).abs() <= 1e-15
}
