// Tests the export `restore`. The tests in checks/ have each refusal's limits.

import random
import vectors { vec3 }
import ./checks/skull { trusted_warp }
import ./landmarks { Counts, Evidence, Landmark, Pair, Point }
import ./samples {
  Burial, any_point, axes, base, bent_fossil, bones, distorted, flipped, is_near, living_skull,
  marked, measured_volume_ratio, mismatched, pair_of, shape_error, sheared, symmetric_skull,
  twisted, whale_bone,
}
import ./scans { Scan, one_vertex }

// ---- The restored shape ----

test "each vertex is restored in its own place, with how far it moved" (seed: u32, count: u8) {
  skull = living_skull(seed)
  living = bones(seed, count)
  var scan = Scan.new(living.map(sheared), marked(distorted(skull, sheared)))
  fit = scan.restore()
  for i, bone in living {
    expect is_near(scan.vertices[i], bone)
    expect scan.moved[i].is_near(0.5 * bone.x.abs(), 1e-9)
  }

  expect is_near(fit.plane.normal, vec3(1.0, 0.0, 0.0)) and fit.plane.point.x.abs() < 1e-9
  expect fit.shear_degrees.is_near(26.565051177, 1e-6)
  expect fit.bend < 1e-9 and fit.volume_ratio.is_near(1.0, 1e-9)
  expect fit.evidence == Counts { pairs: skull.pairs.size, midline: skull.midline.size }
}

test "a landmark that's on a vertex stays exactly on it" (seed: u32) {
  fossil = bent_fossil(seed)
  var scan = Scan.new(fossil.points(), marked(fossil))
  _ = scan.restore()
  expect Evidence.of(scan.landmarks).points() == scan.vertices
}

test "a twist doesn't tip over the plane of a low skull that narrows to its snout" {
  rights = [(200.0, -400.0), (150.0, -100.0), (70.0, 200.0), (40.0, 450.0)].flat_map(((x, y)) => [
    vec3(x, y, 15.0),
    vec3(x, y, -15.0),
  ])
  skull = symmetric_skull(rights, [vec3(0.0, 500.0, 0.0), vec3(0.0, -450.0, 30.0)])
  fossil = distorted(skull, point => twisted(point, 12.0))
  var scan = Scan.new(fossil.points(), marked(fossil))
  fit = scan.restore()
  width = (scan.vertices[1] - scan.vertices[0]).length()
  expect fit.shear_degrees < 5.0 and width.is_near(400.0, 10.0)
  expect is_near(fit.plane.normal, vec3(1.0, 0.0, 0.0), 0.1)
}

test "however low the landmarks are, the plane is found or they're refused as flat" (seed: u16) {
  var rng = random.new(seed)
  burial = Burial.new(edit rng)
  var scan = Scan.new([], burial.landmarks(seed, rng.float().powi(2)))
  fit = scan.restore() catch refusal {
    expect refusal is :nearly_coplanar(_) | :would_flatten(_) | :flat_once_restored(_)
    return
  }

  // Flat landmarks can hide the whole of the shear, which is up to 23 degrees.
  expect fit.plane.normal.dot(burial.pose.x) > F64(30).to_radians().cos()
}

test "a twisted, bent and sheared skull gets its shape back, to 1.5% of its length" (seed: u16) {
  var rng = random.new(seed)
  burial = Burial.new(edit rng)
  living = List.filled_by(30, i => whale_bone(33.0 * F64(i) - 480.0, 2.4 * F64(i)))
  fossil = living.map(bone => burial.apply(bone))
  var scan = Scan.new(fossil, burial.landmarks(seed, 0.4 + 0.6 * rng.float()))
  _ = scan.restore()
  expect shape_error(scan.vertices, living) < 15.0
}

// ---- The report ----

test "the reported bend is how far the evidence moved, apart from the shear" (seed: u32) {
  fossil = bent_fossil(seed)
  var scan = Scan.new(fossil.points(), marked(fossil))
  fit = scan.restore()

  // The shear is what tilts the pairs, taken together, away from the plane's normal.
  normal = fit.plane.normal
  var across = Point.zero(), squares = 0.0
  for pair in fossil.pairs { across += pair.right - pair.left }
  tilt = across / across.dot(normal) - normal
  for i, was in fossil.points() {
    unsheared = was - tilt * (was - fit.plane.point).dot(normal)
    squares += (scan.vertices[i] - unsheared).length_squared()
  }

  expect fit.bend > 1.0 and fit.bend.is_near((squares / F64(scan.vertices.size)).sqrt(), 1e-9)
}

test "the reported volume ratio is what becomes of a box around the skull" (seed: u32) {
  // These are the middles of its faces, which are too far away for any one landmark to pull on.
  faces = axes.flat_map(axis => [axis * 1e7, axis * -1e7])
  var scan = Scan.new(faces, marked(bent_fossil(seed)))
  fit = scan.restore()

  edges = List.filled_by(3, i => (scan.vertices[2 * i] - scan.vertices[2 * i + 1]) / 2e7)
  expect fit.volume_ratio.is_near(edges[0].cross(edges[1]).dot(edges[2]), 1e-6)
}

test "a wrongly matched pair shows in the bend and in the volume ratio" {
  var skull = living_skull(1)
  (skull.pairs[1].left, skull.pairs[3].left) = (skull.pairs[3].left, skull.pairs[1].left)
  var scan = Scan.new([], marked(skull))
  fit = scan.restore()
  expect fit.bend > 50.0 and fit.volume_ratio < 0.9
}

// ---- Estimates ----

test "a lost landmark is put where it was in life" (seed: u32) {
  bone = vec3(150.0, 20.0, -70.0)
  half = pair_of(:lost, :observed(sheared(bone)))
  var scan = Scan.new([], [half] + marked(distorted(living_skull(seed), sheared)))
  _ = scan.restore()
  expect scan.landmarks[0] is :pair(Pair { left: :mirrored(left), right: :observed(right) })
    and is_near(left, flipped(bone))
    and is_near(right, bone)
}

test "a surviving half that's just across the plane is mirrored, and one further over is refused" {
  var scan = Scan.new([], base() + [pair_of(:lost, :observed(vec3(-3.0, 400.0, 0.0)))])
  expect scan.restore().evidence == Counts { pairs: 3, midline: 2 }
  expect scan.landmarks[5] is :pair(Pair { left: :mirrored(left), right: :observed(_) })
    and is_near(left, vec3(3.0, 400.0, 0.0))

  before = Scan.new(bones(1, 9), base() + [pair_of(:lost, :observed(vec3(-5.0, 400.0, 0.0)))])
  scan = copy before
  expect scan.restore() fails :wrong_side(5)
  expect scan == before
}

test "estimates and their partners don't affect the mesh or the fit" (seed: u32, estimate: Point) {
  var plain = Scan.new(bones(seed, 5), marked(bent_fossil(seed)))
  var padded = copy plain
  padded.landmarks.insert(0, pair_of(:observed(vec3(-90.0, 9.0, 9.0)), :mirrored(estimate)))
  padded.landmarks.insert(3, pair_of(:mirrored(estimate), :mirrored(vec3(F64.nan(), 0.0, 0.0))))
  padded.landmarks.push(:midline(:mirrored(estimate)))
  expect padded.restore() == plain.restore()
  expect padded.vertices == plain.vertices and padded.moved == plain.moved
}

test "restoring twice moves nothing more, and an estimate stays an estimate" (seed: u32) {
  half = pair_of(:observed(vec3(-90.0, 9.0, 9.0)), :lost)
  var scan = Scan.new(bones(seed, 5), [half] + marked(bent_fossil(seed)))
  first = scan.restore()
  second = scan.restore()
  expect scan.moved.all(distance => distance < 1e-9)
  expect scan.landmarks[0] is :pair(Pair { left: :observed(_), right: :mirrored(_) })
  expect second.evidence == first.evidence
}

// ---- Refusals ----

test "there has to be one distance for each vertex" {
  var scan = Scan.new(bones(1, 9), marked(living_skull(1)))
  scan.moved = List.filled(each(0, 8, 10), 0.0)
  expect scan.restore() fails :sizes_differ
}

test "a bad last vertex leaves the earlier ones alone" {
  bad = each(F64.nan(), F64.infinity(), 1.1e18)
  before =
    Scan.new(bones(1, 9) + [vec3(0.0, bad, 0.0)], marked(distorted(living_skull(1), sheared)))
  var scan = copy before
  expect scan.restore() fails :bad_vertex(9)
  expect scan.vertices[..9] == before.vertices[..9] and scan.moved == before.moved
}

test "four landmarks on a bent skull are too few, and five are enough" {
  four = [
    pair_of(:observed(vec3(-123.0, -20.0, 18.0)), :observed(vec3(121.0, -69.0, 67.0))),
    pair_of(:observed(vec3(-88.0, 429.0, -41.0)), :observed(vec3(-6.0, 412.0, -24.0))),
    Landmark.midline(:observed(vec3(-57.0, -439.0, 124.0))),
    Landmark.midline(:observed(vec3(-65.0, 493.0, -45.0))),
  ]

  var scan = one_vertex(four)
  expect scan.restore() fails :too_few(Counts { pairs: 2, midline: 2 })
  expect scan == one_vertex(four)

  scan = one_vertex(base())
  _ = scan.restore()
  expect scan.moved[0] < 1e-9
}

test "coplanar landmarks leave the mesh unchanged" {
  flat = distorted(living_skull(1), point => sheared(point * vec3(1.0, 1.0, 0.0)))
  before = Scan.new(bones(1, 9), marked(flat))
  var scan = copy before
  expect scan.restore() fails :nearly_coplanar(_)
  expect scan == before
}

test "a mesh is refused, and left alone, just if a speck at some vertex is turned inside out" (
  seed: u16,
) {
  fossil = mismatched(bent_fossil(seed), 1, 3)
  warp = trusted_warp(marked(fossil)) catch _ { return }
  before = Scan.new(bones(seed, 20) + fossil.points(), marked(fossil))
  var scan = copy before
  if before.vertices.find_where(vertex => measured_volume_ratio(warp, vertex) <= 0.0)
      is some(first) {
    expect scan.restore() fails :fold(named) and named == first
    expect scan == before
  } else {
    _ = scan.restore()
  }
}

test "a fold is the last fault to be found" {
  var scan = Scan.new(bones(1, 200), marked(mismatched(living_skull(1), 1, 3)))
  expect scan.restore() fails :fold(_)
  scan.landmarks.insert(0, pair_of(:observed(vec3(300.0, 0.0, 0.0)), :lost))
  expect scan.restore() fails :wrong_side(0)
}

// ---- Extreme numbers ----

test "wild landmarks at any scale give finite numbers or a refusal" (seed: u32) {
  var rng = random.new(seed)
  scale = F64(10).powi(rng.between(-22, 14))
  noise = F64(10).powi(rng.between(-1, 3))
  skull = distorted(living_skull(seed), point => (point + any_point(edit rng) * noise) * scale)
  before =
    Scan.new([vec3(1e18, -1e18, 1e18), vec3(5e-324, 0.0, 0.0), skull.midline[0]], marked(skull))

  var scan = copy before
  fit = scan.restore() catch refusal {
    expect scan == before and refusal is not :imprecise
    return
  }

  expect scan.vertices.all(vertex => vertex.is_finite()) and scan.moved.all(far => far.is_finite())
  expect fit.plane.offset(scan.vertices[2]).abs() < 1e-8 * scale
}

test "the steepest fits still give finite distances and figures" (seed: u32) {
  // A midline point that's all but on a pair's side has to be torn away from it.
  var skull = distorted(bent_fossil(seed), point => sheared(sheared(point)))
  skull.midline.push(skull.pairs[0].left + vec3(0.0, 0.0, 0.001))
  unit = each(1e-14, 1.0, 1e15)
  corners = [1e18, -1e18].flat_map(x => [vec3(x, 1e18, -1e18), vec3(x, -1e18, -1e18)])
  var scan = Scan.new(corners, marked(distorted(skull, point => point * unit)))
  fit = scan.restore()
  expect scan.moved.all(far => far.is_finite())
  expect [fit.shear_degrees, fit.bend, fit.volume_ratio].all(figure => figure.is_finite())
}
