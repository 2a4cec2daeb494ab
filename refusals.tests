import vectors { vec3 }
import ./landmarks { Match }
import ./samples { Pose, bent, distorted, flipped, living_skull, marked, pair_of, sheared }

// The corners of a box that's 400 wide and 1,000 long.
fn slab(height: F64) -> Evidence {
  rights = [(500.0, 0.5), (500.0, -0.5), (-500.0, 0.5), (-500.0, -0.5)].map(
    ((y, z)) => vec3(200.0, y, z * height)
  )
  Evidence { pairs: rights.map(right => Match { left: flipped(right), right }), midline: [] }
}

test "a sheared and bent skull is accepted, in any unit" (seed: u32) {
  for unit in [1e-15, 1e-3, 1.0, 1e15] {
    _ = trusted_warp(marked(distorted(living_skull(seed), point => sheared(bent(point)) * unit)))
  }
}

test "too few landmarks are refused, and estimates don't make up the number" {
  expect trusted_warp([]) fails :too_few(Counts { pairs: 0, midline: 0 })

  var landmarks = marked(slab(200.0))
  landmarks[3] =
    pair_of(:observed(vec3(-200.0, -500.0, -100.0)), :mirrored(vec3(200.0, -500.0, -100.0)))
  landmarks.push(:midline(:mirrored(Point.zero())))
  expect trusted_warp(landmarks) fails :too_few(Counts { pairs: 3, midline: 0 })

  landmarks.push(:midline(:observed(Point.zero())))
  _ = trusted_warp(landmarks)
}

test "landmarks under 2% thick are refused, however they lie" (seed: u32) {
  pose = Pose.new(seed)
  for height in [0.01, 19.9] {
    expect trusted_warp(
      marked(distorted(slab(height), point => pose.place(point)))
    ) fails :nearly_coplanar(_)
  }

  _ = trusted_warp(marked(distorted(slab(20.1), point => pose.place(point))))
}

test "an estimate doesn't give flat landmarks depth" {
  var landmarks = marked(distorted(living_skull(1), point => point * vec3(1.0, 1.0, 0.0)))
  landmarks.push(pair_of(:observed(vec3(-50.0, 0.0, 300.0)), :mirrored(vec3(50.0, 0.0, 300.0))))
  expect trusted_warp(landmarks) fails :nearly_coplanar(_)
}

test "flat landmarks that only a twist has made thick are refused" (seed: u32) {
  twisted =
    distorted(living_skull(seed), point => vec3(point.x, point.y, point.x * point.y / 500.0))
  expect trusted_warp(marked(twisted)) fails :would_flatten(_)
}

test "a coordinate that can't be used is refused, even with no partner" {
  bad = each(F64.nan(), F64.infinity(), -1.1e18)
  point = each(vec3(bad, 0.0, 0.0), vec3(0.0, bad, 0.0), vec3(0.0, 0.0, bad))
  landmark = each(
    Landmark.midline(:observed(point)),
    pair_of(:observed(point), :lost),
    pair_of(:observed(Point.zero()), :observed(point)),
  )
  expect trusted_warp(marked(slab(200.0)) + [landmark]) fails :bad_landmark(4)
}

test "points that coincide are refused, and close ones aren't" {
  landmarks = marked(slab(200.0))
  corner = vec3(200.0, 500.0, -100.0)
  expect trusted_warp(
    landmarks + [:midline(:lost), :midline(:observed(corner + 1e-5))]
  ) fails :coincident(Clash { first: 1, second: 5 })
  expect trusted_warp(
    landmarks + [pair_of(:observed(Point.zero()), :observed(Point.zero()))]
  ) fails :coincident(Clash { first: 4, second: 4 })

  _ = trusted_warp(
    landmarks + [pair_of(:observed(flipped(corner + 0.01)), :observed(corner + 0.01))]
  )
}

test "landmarks that are too small to compute with are refused" {
  expect trusted_warp(marked(distorted(slab(200.0), point => point * 1e-160))) fails :coincident(_)
}

test "a pair that's the wrong way around is named" {
  var skull = distorted(living_skull(1), sheared)
  skull.pairs[1] = Match { left: skull.pairs[1].right, right: skull.pairs[1].left }
  expect trusted_warp(marked(skull)) fails :sides_swapped(1)
}

test "pairs that cancel out are refused" {
  var skull = slab(200.0)
  for edit pair in skull.pairs[2..] { pair = Match { left: pair.right, right: pair.left } }
  expect trusted_warp(marked(skull)) fails :sides_swapped(0)
}

expect "{Refusal.too_few(Counts { pairs: 1, midline: 3 })}"
  == "too few landmarks: 1 whole pair and 3 midline points were observed, and it takes 2 pairs and "
    + "4 landmarks in all"

expect "{Refusal.nearly_coplanar(0.0123)}"
  == "the landmarks are nearly coplanar: they're 1.2% as thick as they're long, and it takes 2.0%"
