import random
import vectors { vec3 }
import ../landmarks { Evidence, Match, Point }
import ../samples {
  Burial, any_point, distorted, living_skull, marked, pair_of, sheared, slab, small_skull, swapped,
  symmetric_match, whale_skull,
}
import ../scans { Scan }
import ../unsquash { explain }
import ./skull { trusted_warp }

test "a pair that's the wrong way around is named" {
  skull = swapped(distorted(living_skull(1), sheared), [1])
  expect trusted_warp(marked(skull)) fails :sides_swapped(1)
}

test "a swapped pair is named even if it's as wide as the others together, or wider" {
  var skull = small_skull()
  skull.pairs[1] = symmetric_match(vec3(each(200.0, 110.0), -300.0, -60.0))
  expect trusted_warp(marked(swapped(skull, [1]))) fails :sides_swapped(1)
}

test "pairs that cancel out are refused" {
  skull = swapped(slab(200.0), [2, 3])
  expect trusted_warp(marked(skull)) fails :either_swapped(Clash { first: 0, second: 2 })
}

test "of two pairs that disagree, both are named" {
  var skull = swapped(small_skull(), [1])
  skull.pairs.truncate(2)
  skull.midline.push(vec3(0.0, 100.0, 90.0))
  expect trusted_warp(marked(skull)) fails :either_swapped(Clash { first: 0, second: 1 })

  unseen = [Landmark.midline(:lost), pair_of(:lost, :observed(vec3(9.0, 0.0, 0.0)))]
  expect trusted_warp(unseen + marked(skull)) fails :either_swapped(Clash { first: 2, second: 3 })
}

test "a pair that has no width has no vote" {
  var skull = slab(200.0, has_center: false)
  skull.pairs.push(Match { left: Point.zero(), right: vec3(0.0, 0.0, 0.001) })
  expect trusted_warp(marked(swapped(skull, [1, 2]))) fails :either_swapped(Clash {
    first: 0,
    second: 1,
  })
}

test "a narrow pair that's askew in a sheared skull isn't blamed for another's swap" {
  // It's more than a right angle from the others, but its right side is still on the right.
  var skull = distorted(small_skull(), sheared)
  skull.pairs.insert(0, Match { left: vec3(-2.0, 110.0, 0.0), right: vec3(2.0, 90.0, 0.0) })
  _ = trusted_warp(marked(skull))
  at = each(1..4)
  expect trusted_warp(marked(swapped(skull, [at]))) fails :sides_swapped(named) and named == at
}

test "a pair with its sides swapped is refused, however few and low the others are" {
  // A fit that's fooled by this is rare, so it takes more skulls than a drawn seed would give.
  for seed in 0..5000 { expect is_refused_with_a_swap(u32(seed)) }
}

fn is_refused_with_a_swap(seed: u32) -> Bool {
  var rng = random.new(seed)
  burial = Burial.new(edit rng)
  var landmarks = burial.landmarks(seed, rng.float().powi(2))

  // The last four are the midline, and at least two pairs are left.
  for _ in 0..rng.below(landmarks.size - 5) { _ = landmarks.remove(rng.below(landmarks.size - 4)) }
  at = rng.below(landmarks.size - 4)
  :pair(pair) = landmarks[at] else panic("the pairs come first")
  landmarks[at] = pair_of(pair.right, pair.left)

  var scan = Scan.new([], landmarks)
  _ = scan.restore() catch refusal {
    return refusal is :sides_swapped(_)
      | :either_swapped(_)
      | :nearly_coplanar(_)
      | :would_flatten(_)
  }

  false
}

test "whichever pairs are swapped, the first of the fewer is named, or else one of each half" {
  for seed in 0..3000 {
    var rng = random.new(seed)
    skull = uneven_fossil(edit rng)
    count = skull.pairs.size
    positions = List.filled_by(count, at => at)
    backward = positions.filter(_ => rng.below(2) == 0)
    forward = positions.filter(at => not backward.has(at))
    if backward.is_empty() or forward.is_empty() { continue }

    expected = if backward.size == forward.size {
      "landmarks 0 and {max(backward[0], forward[0])} "
    } else {
      "landmark {if backward.size < forward.size { backward[0] } else { forward[0] }} "
    }

    fossil = swapped(skull, backward)
    var scan = Scan.new([], marked(fossil))

    // Widths that cancel can leave a plane that every pair crosses from left to right.
    if Plane.of(fossil) is some(plane) and fossil.pairs.all(pair => plane.width(pair) > 0.0) {
      expect scan.restore() fails :would_flatten(_)
    } else {
      expect scan.restore() fails refusal and explain(refusal).starts_with(expected)
    }
  }
}

// A buried whale with two to six pairs, which are from 20 to 400 wide. Half of the time, one is
// then made as wide as all the others together.
fn uneven_fossil(edit rng: random.Rng) -> Evidence {
  burial = Burial.new(edit rng)
  var skull = whale_skull(u32(rng.below(1_000_000)), 0.4 + 0.6 * rng.float())
  rng.shuffle(edit skull.pairs)
  skull.pairs.truncate(rng.between(2, 6))

  var halves = skull.pairs.map(_ => 10.0 * F64(20).pow(rng.float()))
  if rng.below(2) == 0 { halves[0] = halves[1..].sum() }
  for at, half in halves {
    (skull.pairs[at].left.x, skull.pairs[at].right.x) = (-half, half)
  }

  rng.shuffle(edit skull.pairs)
  distorted(skull, point => burial.apply(point) + any_point(edit rng))
}
