import random
import vectors { vec3 }
import ../landmarks { Counts, Mark, Match }
import ../samples {
  Pose, any_point, bent, bent_fossil, distorted, flipped, living_skull, marked, pair_of,
  plain_thickness, sheared, slab, small_skull, swapped, whole_pair,
}
import ../symmetry { Shear }

// A skull that's twisted about its length, and has this fraction of its own height left.
fn twisted_skull(seed: u32, height: F64) -> Evidence {
  distorted(
    living_skull(seed),
    point => vec3(point.x, point.y, point.z * height + point.x * point.y / 500.0),
  )
}

// ---- What's accepted ----

test "a sheared and bent skull is accepted, in any unit" (seed: u32) {
  for unit in [1e-15, 1e-3, 1.0, 1e15] {
    _ = trusted_warp(marked(distorted(bent_fossil(seed), point => point * unit)))
  }
}

test "a shear may be nearly as steep as thick enough landmarks can show" {
  narrow = distorted(slab(200.0), point => point * vec3(0.05, 0.4, 1.0))
  fossil = distorted(narrow, point => point + vec3(0.0, 20.0, 0.0) * point.x)
  expect trusted_warp(marked(fossil)).shear.slide.length().is_near(20.0, 1e-9)
}

// ---- Coordinates ----

test "a coordinate that can't be used is refused, even with no partner" {
  bad = each(F64.nan(), F64.infinity(), -1.1e18)
  point = each(vec3(bad, 0.0, 0.0), vec3(0.0, bad, 0.0), vec3(0.0, 0.0, bad))
  landmark = each(
    Landmark.midline(:observed(point)),
    pair_of(:observed(point), :lost),
    pair_of(:observed(Point.zero()), :observed(point)),
  )
  expect trusted_warp(marked(slab(200.0, has_center: false)) + [landmark]) fails :bad_landmark(4)
}

test "a coordinate may be as large as 1e18, and no larger" {
  axis = each(vec3(1.0, 0.0, 0.0), vec3(0.0, 1.0, 0.0), vec3(0.0, 0.0, 1.0)) * each(1.0, -1.0)
  largest = axis * 1e18
  beyond = axis * F64.from_bits(F64(1e18).bits() + 1)
  check_mesh([largest], [0.0])
  expect check_mesh([largest, beyond, beyond], [0.0, 0.0, 0.0]) fails :bad_vertex(1)

  landmarks = marked(slab(200.0))
  half = if largest.x < 0.0 {
    pair_of(:observed(largest), :lost)
  } else {
    pair_of(:lost, :observed(largest))
  }

  _ = trusted_warp(landmarks + [half])
  expect trusted_warp(landmarks + [pair_of(:lost, :observed(beyond))]) fails :bad_landmark(5)
}

// ---- Too few landmarks ----

test "too few landmarks are refused, and estimates don't make up the number" {
  expect trusted_warp([]) fails :too_few(Counts { pairs: 0, midline: 0 })

  var landmarks =
    marked(slab(200.0, has_center: false)) + [:midline(:observed(vec3(0.0, 500.0, 0.0)))]
  landmarks[3] =
    pair_of(:observed(vec3(-200.0, -500.0, -100.0)), :mirrored(vec3(200.0, -500.0, -100.0)))
  landmarks.push(:midline(:mirrored(Point.zero())))
  expect trusted_warp(landmarks) fails :too_few(Counts { pairs: 3, midline: 1 })

  landmarks.push(:midline(:observed(Point.zero())))
  _ = trusted_warp(landmarks)
}

// ---- Points that are too close ----

test "points that coincide are refused, and close ones aren't" {
  landmarks = marked(slab(200.0, has_center: false))
  corner = vec3(200.0, 500.0, -100.0)
  expect trusted_warp(
    landmarks + [:midline(:lost), :midline(:observed(corner + 1e-5))]
  ) fails :coincident(Clash { first: 1, second: 5 })
  expect trusted_warp(
    landmarks + [pair_of(:observed(Point.zero()), :observed(Point.zero()))]
  ) fails :coincident(Clash { first: 4, second: 4 })

  _ = trusted_warp(landmarks + [whole_pair(corner + 0.01)])
}

// The slab's corners, and a fifth pair at its center whose sides are `across` apart.
fn slab_around(across: Point, unit: F64) -> List<Landmark> {
  var skull = distorted(slab(200.0, has_center: false), point => point * unit)
  skull.pairs.push(Match { left: across / -2.0, right: across / 2.0 })
  marked(skull)
}

// Each unit is given with the gap that goes with it. Eight of the ten points are at the slab's
// corners, so their radius is the square root of 0.8 * (200^2 + 500^2 + 100^2), which is 489.898.
const gaps: List<(F64, F64)> = [(1.0, 489.898e-6), (1e9, 489.898e3), (1e-16, 1e-18)]

test "points coincide within a millionth of the radius, or within 1e-18" {
  (unit, gap) = each(gaps)
  expect trusted_warp(slab_around(vec3(0.999 * gap, 0.0, 0.0), unit)) fails :coincident(Clash {
    first: 4,
    second: 4,
  })

  _ = trusted_warp(slab_around(vec3(1.001 * gap, 0.0, 0.0), unit))
}

test "a right side has to be further right than its left by the gap at which points coincide" {
  (unit, gap) = each(gaps)
  width = each(-1.001, 0.0, 0.999) * gap
  expect trusted_warp(slab_around(vec3(width, 0.0, 2.0 * gap), unit)) fails :sides_swapped(4)
  _ = trusted_warp(slab_around(vec3(1.001 * gap, 0.0, 2.0 * gap), unit))
}

test "landmarks that are too small to compute with are refused" {
  expect trusted_warp(marked(distorted(slab(200.0), point => point * 1e-160))) fails :coincident(_)
}

// ---- Nearly coplanar landmarks ----

test "landmarks under 2% thick are refused, however they lie" (seed: u32) {
  pose = Pose.new(seed)
  for height in [0.01, 19.9] {
    skull = distorted(slab(height), point => pose.place(point))
    expect trusted_warp(marked(skull)) fails :nearly_coplanar(_)
  }

  _ = trusted_warp(marked(distorted(slab(20.1), point => pose.place(point))))
}

test "a skull is refused as coplanar just if the plain measure is under 2%" (seed: u32) {
  var rng = random.new(seed)
  pose = Pose.new(seed)

  // The left sides, the right sides and the midline each keep their own share of their height.
  shares = List.filled_by(3, _ => 0.25 * rng.float().powi(2))
  skull = distorted(living_skull(seed), point => {
    share = if point.x < 0.0 { shares[0] } else if point.x > 0.0 { shares[1] } else { shares[2] }
    pose.place(sheared(point * vec3(1.0, 1.0, share)))
  })

  var points = copy skull.midline
  for pair in skull.pairs { points.extend([pair.left, pair.right]) }
  thickness = plain_thickness(points)
  if thickness < 0.02 {
    expect trusted_warp(marked(skull)) fails :nearly_coplanar(found)
      and found.is_near(thickness, 1e-6)
  } else {
    expect not (trusted_warp(marked(skull)) fails :nearly_coplanar(_))
  }
}

test "flat landmarks are refused even if their size is a rounding error of their height" {
  flat = distorted(living_skull(0), point => vec3(point.x * 1e-18, point.y * 1e-18, 0.1))
  expect trusted_warp(marked(flat)) fails :nearly_coplanar(_)
}

test "an estimate doesn't give flat landmarks depth" {
  var landmarks = marked(distorted(living_skull(1), point => point * vec3(1.0, 1.0, 0.0)))
  landmarks.push(pair_of(:observed(vec3(-50.0, 0.0, 300.0)), :mirrored(vec3(50.0, 0.0, 300.0))))
  expect trusted_warp(landmarks) fails :nearly_coplanar(_)
}

// ---- Too little volume ----

test "flat landmarks that only a twist has made thick are refused" (seed: u32) {
  skull = twisted_skull(seed, 0.0)

  // Very seldom, flattening brings two of the drawn points together, and that's refused first.
  is_apart = find_clash(marked(skull), Spread.of(skull.points()).radius() * 1e-6) is none
  expect trusted_warp(marked(skull)) fails refusal
    and (if is_apart { refusal is :would_flatten(_) } else { refusal is :coincident(_) })
}

expect trusted_warp(marked(twisted_skull(290168402, 0.0))) fails :coincident(Clash {
  first: 9,
  second: 10,
})

test "a restoration has to leave half of the volume" {
  // This closes in on the height at which the answer changes.
  var refused = 0.0, accepted = 1.0
  for _ in 0..40 {
    height = (refused + accepted) / 2.0
    _ = trusted_warp(marked(twisted_skull(1, height))) catch _ {
      refused = height
      continue
    }

    accepted = height
  }

  expect trusted_warp(marked(twisted_skull(1, refused))) fails :would_flatten(ratio)
    and 0.499999 < ratio < 0.5
  expect 0.5 <= trusted_warp(marked(twisted_skull(1, accepted))).spline.volume_ratio() < 0.500001
}

// ---- Flat once restored ----

test "landmarks that are under 2% thick once restored are refused, however they lie" (seed: u32) {
  pose = Pose.new(seed)
  for height in [18.5, 19.999] {
    skull = distorted(slab(height, tilt: 6.0), point => pose.place(point))
    expect plain_thickness(skull.points()) > 0.022
    expect trusted_warp(marked(skull)) fails :flat_once_restored(found)
      and found.is_near(height / 1000.0, 1e-9)
  }

  for height in [20.001, 22.0] {
    _ = trusted_warp(marked(distorted(slab(height, tilt: 6.0), point => pose.place(point))))
  }
}

test "the refusal gives the restored figure, which an estimate doesn't add to" {
  half = pair_of(:observed(vec3(-50.0, 0.0, 300.0)), :lost)
  expect trusted_warp(marked(slab(18.5, tilt: 6.0)) + [half]) fails refusal
    and "{refusal}"
      == "the landmarks are nearly coplanar: after restoration they're 1.8% as thick "
        + "as they're long, and it takes 2.0%"
}

// ---- Rounding ----

// A steeply sheared skull that's `far` from the origin, with two of its points about `gap` apart.
fn distant_skull(seed: u32, far: F64, gap: F64) -> Evidence {
  var rng = random.new(seed)
  pose = Pose.new(seed)
  var skull = distorted(bent_fossil(seed), point => pose.turn(sheared(point)))
  skull.midline.push(skull.midline[0] + any_point(edit rng) * gap)
  distorted(skull, point => point + vec3(far, far, far))
}

// Whether its two close points are distinct, but aren't once the shear is undone.
fn is_merged_by_rounding(skull: Evidence) -> Bool {
  shear = Shear.of(skull, Plane.of(skull) else panic("no plane"))
  (one, other) = (skull.midline[0], skull.midline[skull.midline.size - 1])
  one != other and shear.undo(one) == shear.undo(other)
}

test "points that rounding merges as the shear is undone are refused" {
  (far, gap) = each((1e13, 0.003), (1e15, 0.2))
  merged =
    List.filled_by(3000, seed => distant_skull(u32(seed), far, gap)).filter(is_merged_by_rounding)
  expect not merged.is_empty()
  for skull in merged { expect trusted_warp(marked(skull)) fails :imprecise }
}

fn shifted_skull(seed: u32, far: F64) -> Evidence {
  pose = Pose.new(seed)
  distorted(bent_fossil(seed), point => pose.turn(point) + vec3(far, far, far))
}

test "a skull is refused once it's too far from the origin to be made symmetric" (seed: u32) {
  // A ten-thousandth of its radius is about 0.035. Coordinates go in steps of 0.002, and then 0.5.
  _ = trusted_warp(marked(shifted_skull(seed, 1e13)))

  // Very seldom, those steps make two of the drawn points the same, and that's refused first.
  skull = shifted_skull(seed, 4e15)
  points = skull.points()
  is_apart = points.all(point => points.count(other => other == point) == 1)
  expect trusted_warp(marked(skull)) fails refusal
    and (if is_apart { refusal is :imprecise } else { refusal is :coincident(_) })
}

expect trusted_warp(marked(shifted_skull(77039024, 4e15))) fails :coincident(Clash {
  first: 15,
  second: 17,
})

// ---- The wrong side ----

test "a surviving half may end up across the plane by 1% of the radius, and no more" (seed: u32) {
  pose = Pose.new(seed)
  landmarks = marked(distorted(small_skull(), point => pose.place(point)))
  for unseen in [Mark.lost, Mark.mirrored(pose.origin)] {
    for across in [-50.0, 0.0, 3.842, 3.844, 50.0] {
      point = vec3(across, 400.0, 0.0)
      left_only = pair_of(:observed(pose.place(point)), unseen)
      right_only = pair_of(unseen, :observed(pose.place(flipped(point))))
      for half in [left_only, right_only] {
        if across < 3.843 {
          _ = trusted_warp(landmarks + [half])
        } else {
          expect trusted_warp(landmarks + [half]) fails :wrong_side(5)
          expect trusted_warp([half] + landmarks + [half]) fails :wrong_side(0)
        }
      }
    }
  }
}

test "it's where a surviving half ends up that counts, and not where it was found" {
  // The tip of this snout has been bent well to the right of the plane.
  fossil = distorted(living_skull(1), bent)
  plane = Plane.of(fossil) else panic("no plane")
  tip = bent(vec3(-8.0, 500.0, 0.0))
  expect plane.offset(tip) > 8.0
  _ = trusted_warp(marked(fossil) + [pair_of(:observed(tip), :lost)])
  expect trusted_warp([pair_of(:lost, :observed(tip))] + marked(fossil)) fails :wrong_side(0)
}

// ---- Which fault is named ----

test "a refusal counts lost and estimated landmarks in the position that it gives" {
  unseen = [Landmark.midline(:lost), pair_of(:mirrored(Point.zero()), :observed(Point.zero()))]
  landmarks = unseen + marked(slab(200.0, has_center: false))
  backward = pair_of(:observed(vec3(50.0, 0.0, 0.0)), :observed(vec3(-50.0, 0.0, 0.0)))
  expect trusted_warp(landmarks + [backward]) fails :sides_swapped(6)
  expect trusted_warp(landmarks + [landmarks[3]]) fails :coincident(Clash { first: 3, second: 6 })
}

test "a surviving half on the wrong side is the last fault to be found in the landmarks" {
  half = [pair_of(:observed(vec3(90.0, 0.0, 0.0)), :lost)]
  expect trusted_warp(half + marked(swapped(small_skull(), [1]))) fails :sides_swapped(2)
  expect trusted_warp(half + marked(twisted_skull(1, 0.0))) fails :would_flatten(_)
  expect trusted_warp(half + marked(slab(18.5, tilt: 6.0))) fails :flat_once_restored(_)
}
