import random
import vectors { vec3 }
import ./landmarks { Mark, Pair }
import ./refusals { Entry }
import ./samples {
  Pose, any_bone, any_point, axes, base, base_with, bent, bent_fossil, bones, distorted, flipped,
  is_near, living_skull, lost_pair, marked, measured_volume_ratio, mismatched, on_midline, pair_of,
  relative, scaled, sheared, small_skull, swapped, symmetric_skull, twisted, whale_bone,
  whale_skull, whole_pair,
}

// A viewer's lists, as it passes them to `restore`.
data Scan { vertices: List<Point>, moved: List<F64>, landmarks: List<Landmark> }

fn Scan.new(vertices: [Point], landmarks: [Landmark]) -> Scan {
  Scan { vertices, moved: List.filled(vertices.size, -1.0), landmarks }
}

fn Scan.restore(edit self) -> Fit { restore(edit @vertices, edit @moved, edit @landmarks) }

fn Scan.restore_by(edit self, reference: [Landmark], sizing: Sizing = :compacted) -> ReferenceFit {
  restore_with_reference(edit @vertices, edit @moved, edit @landmarks, reference, sizing)
}

test "each vertex is restored in its own place, with how far it moved" (seed: u32, count: u8) {
  skull = living_skull(seed)
  living = bones(seed, count)
  var scan = Scan.new(living.map(sheared), marked(distorted(skull, sheared)))
  fit = scan.restore()
  for i, bone in living {
    expect is_near(scan.vertices[i], bone)
    expect scan.moved[i].is_near(0.5 * bone.x.abs(), 1e-9)
  }

  expect is_near(fit.plane.normal, vec3(1.0, 0.0, 0.0)) and fit.plane.point.x.abs() < 1e-9
  expect fit.shear_degrees.is_near(26.565051177, 1e-6)
  expect fit.bend < 1e-9 and fit.volume_ratio.is_near(1.0, 1e-9)
  expect fit.evidence == Counts { pairs: skull.pairs.size, midline: skull.midline.size }
}

test "a twist doesn't tip over the plane of a low skull that narrows to its snout" {
  rights = [(200.0, -400.0), (150.0, -100.0), (70.0, 200.0), (40.0, 450.0)].flat_map(((x, y)) => [
    vec3(x, y, 15.0),
    vec3(x, y, -15.0),
  ])
  skull = symmetric_skull(rights, [vec3(0.0, 500.0, 0.0), vec3(0.0, -450.0, 30.0)])
  fossil = distorted(skull, point => twisted(point, 12.0))
  var scan = Scan.new(fossil.points(), marked(fossil))
  fit = scan.restore()
  width = (scan.vertices[1] - scan.vertices[0]).length()
  expect fit.shear_degrees < 5.0 and width.is_near(400.0, 10.0)
  expect is_near(fit.plane.normal, vec3(1.0, 0.0, 0.0), 0.1)
}

// What the rock did to a skull. None of it turns the plane of symmetry as a whole.
data Burial { twist_degrees: F64, snout_shift: F64, slide: Point, pose: Pose }

fn Burial.new(edit rng: random.Rng) -> Burial {
  amounts = any_point(edit rng)
  Burial {
    twist_degrees: 20.0 * amounts.x,
    snout_shift: 80.0 * amounts.y,
    slide: any_point(edit rng) * vec3(0.0, 0.3, 0.3),
    pose: Pose.new(u32(rng.below(1_000_000))),
  }
}

fn Burial.apply(self, point: Point) -> Point {
  curved = twisted(point, @twist_degrees) + vec3(@snout_shift * (point.y / 500.0).powi(2), 0.0, 0.0)
  @pose.place(curved + @slide * curved.x)
}

// The landmarks of a buried whale, each marked to within a millimeter along each axis.
fn Burial.landmarks(self, seed: u32, height: F64) -> List<Landmark> {
  var rng = random.new(seed)
  marked(distorted(whale_skull(seed, height), point => @apply(point) + any_point(edit rng)))
}

// The root mean square error in the distances between points, which no change of pose affects.
fn shape_error(points: [Point], living: [Point]) -> F64 {
  var squares = List<F64>()
  for i in 0..points.size {
    for j in 0..i {
      squares.push(((points[i] - points[j]).length() - (living[i] - living[j]).length()).powi(2))
    }
  }

  (squares.sum() / F64(squares.size)).sqrt()
}

test "however low the landmarks are, the plane is found or they're refused as flat" (seed: u16) {
  var rng = random.new(seed)
  burial = Burial.new(edit rng)
  var scan = Scan.new([], burial.landmarks(seed, rng.float().powi(2)))
  fit = scan.restore() catch refusal {
    expect refusal is :nearly_coplanar(_) | :would_flatten(_) | :flat_once_restored(_)
    return
  }

  // Flat landmarks can hide the whole of the shear, which is up to 23 degrees.
  expect fit.plane.normal.dot(burial.pose.x) > F64(30).to_radians().cos()
}

test "a twisted, bent and sheared skull gets its shape back, to 1.5% of its length" (seed: u16) {
  var rng = random.new(seed)
  burial = Burial.new(edit rng)
  living = List.filled_by(30, i => whale_bone(33.0 * F64(i) - 480.0, 2.4 * F64(i)))
  fossil = living.map(bone => burial.apply(bone))
  var scan = Scan.new(fossil, burial.landmarks(seed, 0.4 + 0.6 * rng.float()))
  _ = scan.restore()
  expect shape_error(scan.vertices, living) < 15.0
}

test "a pair with its sides swapped is refused, however few and low the others are" {
  // A fit that's fooled by this is rare, so it takes more skulls than a drawn seed would give.
  for seed in 0..5000 { expect is_refused_with_a_swap(u32(seed)) }
}

fn is_refused_with_a_swap(seed: u32) -> Bool {
  var rng = random.new(seed)
  burial = Burial.new(edit rng)
  var landmarks = burial.landmarks(seed, rng.float().powi(2))

  // The last four are the midline, and at least two pairs are left.
  for _ in 0..rng.below(landmarks.size - 5) { _ = landmarks.remove(rng.below(landmarks.size - 4)) }
  at = rng.below(landmarks.size - 4)
  :pair(pair) = landmarks[at] else panic("the pairs come first")
  landmarks[at] = pair_of(pair.right, pair.left)

  var scan = Scan.new([], landmarks)
  _ = scan.restore() catch refusal {
    return refusal is :sides_swapped(_)
      | :either_swapped(_)
      | :nearly_coplanar(_)
      | :would_flatten(_)
  }

  false
}

test "whichever pairs are swapped, the first of the fewer is named, or else one of each half" {
  for seed in 0..3000 {
    var rng = random.new(seed)
    skull = uneven_fossil(edit rng)
    count = skull.pairs.size
    positions = List.filled_by(count, at => at)
    backward = positions.filter(_ => rng.below(2) == 0)
    forward = positions.filter(at => not backward.has(at))
    if backward.is_empty() or forward.is_empty() { continue }

    expected = if backward.size == forward.size {
      "landmarks 0 and {max(backward[0], forward[0])} "
    } else {
      "landmark {if backward.size < forward.size { backward[0] } else { forward[0] }} "
    }

    fossil = swapped(skull, backward)
    var scan = Scan.new([], marked(fossil))

    // Widths that cancel can leave a plane that every pair crosses from left to right.
    if Plane.of(fossil) is some(plane) and fossil.pairs.all(pair => plane.width(pair) > 0.0) {
      expect scan.restore() fails :would_flatten(_)
    } else {
      expect scan.restore() fails refusal and explain(refusal).starts_with(expected)
    }
  }
}

// A buried whale with two to six pairs, which are from 20 to 400 wide. Half of the time, one is
// then made as wide as all the others together.
fn uneven_fossil(edit rng: random.Rng) -> Evidence {
  burial = Burial.new(edit rng)
  var skull = whale_skull(u32(rng.below(1_000_000)), 0.4 + 0.6 * rng.float())
  rng.shuffle(edit skull.pairs)
  skull.pairs.truncate(rng.between(2, 6))

  var halves = skull.pairs.map(_ => 10.0 * F64(20).pow(rng.float()))
  if rng.below(2) == 0 { halves[0] = halves[1..].sum() }
  for at, half in halves {
    (skull.pairs[at].left.x, skull.pairs[at].right.x) = (-half, half)
  }

  rng.shuffle(edit skull.pairs)
  distorted(skull, point => burial.apply(point) + any_point(edit rng))
}

test "the reported bend is how far the evidence moved, apart from the shear" (seed: u32) {
  fossil = bent_fossil(seed)
  var scan = Scan.new(fossil.points(), marked(fossil))
  fit = scan.restore()

  // The shear is what tilts the pairs, taken together, away from the plane's normal.
  normal = fit.plane.normal
  var across = Point.zero(), squares = 0.0
  for pair in fossil.pairs { across += pair.right - pair.left }
  tilt = across / across.dot(normal) - normal
  for i, was in fossil.points() {
    unsheared = was - tilt * (was - fit.plane.point).dot(normal)
    squares += (scan.vertices[i] - unsheared).length_squared()
  }

  expect fit.bend > 1.0 and fit.bend.is_near((squares / F64(scan.vertices.size)).sqrt(), 1e-9)
}

test "the reported volume ratio is what becomes of a box around the skull" (seed: u32) {
  // These are the middles of its faces, which are too far away for any one landmark to pull on.
  faces = axes.flat_map(axis => [axis * 1e7, axis * -1e7])
  var scan = Scan.new(faces, marked(bent_fossil(seed)))
  fit = scan.restore()

  edges = List.filled_by(3, i => (scan.vertices[2 * i] - scan.vertices[2 * i + 1]) / 2e7)
  expect fit.volume_ratio.is_near(edges[0].cross(edges[1]).dot(edges[2]), 1e-6)
}

test "a wrongly matched pair shows in the bend and in the volume ratio" {
  var skull = living_skull(1)
  (skull.pairs[1].left, skull.pairs[3].left) = (skull.pairs[3].left, skull.pairs[1].left)
  var scan = Scan.new([], marked(skull))
  fit = scan.restore()
  expect fit.bend > 50.0 and fit.volume_ratio < 0.9
}

test "a mesh is refused, and left alone, just if a speck at some vertex is turned inside out" (
  seed: u16,
) {
  fossil = mismatched(bent_fossil(seed), 1, 3)
  warp = trusted_warp(marked(fossil)) catch _ { return }
  before = Scan.new(bones(seed, 20) + fossil.points(), marked(fossil))
  var scan = copy before
  if before.vertices.find_where(vertex => measured_volume_ratio(warp, vertex) <= 0.0)
      is some(first) {
    expect scan.restore() fails :fold(named) and named == first
    expect scan == before
  } else {
    _ = scan.restore()
  }
}

test "a fold is the last fault to be found" {
  var scan = Scan.new(bones(1, 200), marked(mismatched(living_skull(1), 1, 3)))
  expect scan.restore() fails :fold(_)
  scan.landmarks.insert(0, pair_of(:observed(vec3(300.0, 0.0, 0.0)), :lost))
  expect scan.restore() fails :wrong_side(0)
}

test "a bad last vertex leaves the earlier ones alone" {
  bad = each(F64.nan(), F64.infinity(), 1.1e18)
  before =
    Scan.new(bones(1, 9) + [vec3(0.0, bad, 0.0)], marked(distorted(living_skull(1), sheared)))
  var scan = copy before
  expect scan.restore() fails :bad_vertex(9)
  expect scan.vertices[..9] == before.vertices[..9] and scan.moved == before.moved
}

test "there has to be one distance for each vertex" {
  var scan = Scan.new(bones(1, 9), marked(living_skull(1)))
  scan.moved = List.filled(each(0, 8, 10), 0.0)
  expect scan.restore() fails :sizes_differ
}

test "limits, case 1: four landmarks on a bent skull are too few, and five are enough" {
  four = [
    pair_of(:observed(vec3(-123.0, -20.0, 18.0)), :observed(vec3(121.0, -69.0, 67.0))),
    pair_of(:observed(vec3(-88.0, 429.0, -41.0)), :observed(vec3(-6.0, 412.0, -24.0))),
    Landmark.midline(:observed(vec3(-57.0, -439.0, 124.0))),
    Landmark.midline(:observed(vec3(-65.0, 493.0, -45.0))),
  ]

  var scan = one_vertex(four)
  expect scan.restore() fails :too_few(Counts { pairs: 2, midline: 2 })
  expect scan == one_vertex(four)

  scan = one_vertex(base())
  _ = scan.restore()
  expect scan.moved[0] < 1e-9
}

test "coplanar landmarks leave the mesh unchanged" {
  flat = distorted(living_skull(1), point => sheared(point * vec3(1.0, 1.0, 0.0)))
  before = Scan.new(bones(1, 9), marked(flat))
  var scan = copy before
  expect scan.restore() fails :nearly_coplanar(_)
  expect scan == before
}

test "wild landmarks at any scale give finite numbers or a refusal" (seed: u32) {
  var rng = random.new(seed)
  scale = F64(10).powi(rng.between(-22, 14))
  noise = F64(10).powi(rng.between(-1, 3))
  skull = distorted(living_skull(seed), point => (point + any_point(edit rng) * noise) * scale)
  before =
    Scan.new([vec3(1e18, -1e18, 1e18), vec3(5e-324, 0.0, 0.0), skull.midline[0]], marked(skull))

  var scan = copy before
  fit = scan.restore() catch refusal {
    expect scan == before and refusal is not :imprecise
    return
  }

  expect scan.vertices.all(vertex => vertex.is_finite()) and scan.moved.all(far => far.is_finite())
  expect fit.plane.offset(scan.vertices[2]).abs() < 1e-8 * scale
}

test "the steepest fits still give finite distances and figures" (seed: u32) {
  // A midline point that's all but on a pair's side has to be torn away from it.
  var skull = distorted(bent_fossil(seed), point => sheared(sheared(point)))
  skull.midline.push(skull.pairs[0].left + vec3(0.0, 0.0, 0.001))
  unit = each(1e-14, 1.0, 1e15)
  corners = [1e18, -1e18].flat_map(x => [vec3(x, 1e18, -1e18), vec3(x, -1e18, -1e18)])
  var scan = Scan.new(corners, marked(distorted(skull, point => point * unit)))
  fit = scan.restore()
  expect scan.moved.all(far => far.is_finite())
  expect [fit.shear_degrees, fit.bend, fit.volume_ratio].all(figure => figure.is_finite())
}

test "a landmark that's on a vertex stays exactly on it" (seed: u32) {
  fossil = bent_fossil(seed)
  var scan = Scan.new(fossil.points(), marked(fossil))
  _ = scan.restore()
  expect Evidence.of(scan.landmarks).points() == scan.vertices
}

test "a lost landmark is put where it was in life" (seed: u32) {
  bone = vec3(150.0, 20.0, -70.0)
  half = pair_of(:lost, :observed(sheared(bone)))
  var scan = Scan.new([], [half] + marked(distorted(living_skull(seed), sheared)))
  _ = scan.restore()
  expect scan.landmarks[0] is :pair(Pair { left: :mirrored(left), right: :observed(right) })
    and is_near(left, flipped(bone))
    and is_near(right, bone)
}

test "a surviving half that's just across the plane is mirrored, and one further over is refused" {
  var scan = Scan.new([], base() + [pair_of(:lost, :observed(vec3(-3.0, 400.0, 0.0)))])
  expect scan.restore().evidence == Counts { pairs: 3, midline: 2 }
  expect scan.landmarks[5] is :pair(Pair { left: :mirrored(left), right: :observed(_) })
    and is_near(left, vec3(3.0, 400.0, 0.0))

  before = Scan.new(bones(1, 9), base() + [pair_of(:lost, :observed(vec3(-5.0, 400.0, 0.0)))])
  scan = copy before
  expect scan.restore() fails :wrong_side(5)
  expect scan == before
}

test "estimates and their partners don't affect the mesh or the fit" (seed: u32, estimate: Point) {
  var plain = Scan.new(bones(seed, 5), marked(bent_fossil(seed)))
  var padded = copy plain
  padded.landmarks.insert(0, pair_of(:observed(vec3(-90.0, 9.0, 9.0)), :mirrored(estimate)))
  padded.landmarks.insert(3, pair_of(:mirrored(estimate), :mirrored(vec3(F64.nan(), 0.0, 0.0))))
  padded.landmarks.push(:midline(:mirrored(estimate)))
  expect padded.restore() == plain.restore()
  expect padded.vertices == plain.vertices and padded.moved == plain.moved
}

test "restoring twice moves nothing more, and an estimate stays an estimate" (seed: u32) {
  half = pair_of(:observed(vec3(-90.0, 9.0, 9.0)), :lost)
  var scan = Scan.new(bones(seed, 5), [half] + marked(bent_fossil(seed)))
  first = scan.restore()
  second = scan.restore()
  expect scan.moved.all(distance => distance < 1e-9)
  expect scan.landmarks[0] is :pair(Pair { left: :observed(_), right: :mirrored(_) })
  expect second.evidence == first.evidence
}

// The ticket's mesh, with these landmarks.
fn one_vertex(landmarks: [Landmark]) -> Scan { Scan.new([vec3(50.0, 20.0, 30.0)], landmarks) }

// The factor across, and then the greater and the lesser.
fn ReferenceFit.factors(self) -> Point {
  stretch = @proportions.stretch
  vec3(stretch.across.factor, stretch.greater.factor, stretch.lesser.factor)
}

test "case 1: a skull that was flattened by half gets its height back" {
  elsewhere = distorted(small_skull(), point => vec3(point.y + 7000.0, point.x, point.z) / 1000.0)
  var scan = one_vertex(base(z: 0.5))
  found = scan.restore_by(each(base(), marked(elsewhere)))
  Proportions { stretch, shared, difference } = found.proportions
  expect is_near(found.factors(), vec3(1.0, 2.0, 1.0))
  expect is_near(stretch.greater.direction, vec3(0.0, 0.0, 1.0))
  expect is_near(stretch.lesser.direction, vec3(0.0, 1.0, 0.0))
  expect shared == Counts { pairs: 3, midline: 2 } and difference < 1e-12
  expect is_near(scan.vertices[0], vec3(50.0, 20.0, 52.5)) and scan.moved[0].is_near(22.5, 1e-9)
}

test "case 2: the volume can be kept" {
  var scan = one_vertex(base(z: 0.512))
  expect is_near(scan.restore_by(base(), :volume_kept).factors(), vec3(0.8, 1.5625, 0.8))
  expect is_near(scan.vertices[0], vec3(40.0, -2.75, 42.555))
}

test "case 3: a skull that was flattened at a slant gets its shape back" {
  fossil = distorted(small_skull(), point => {
    vec3(0.8 * point.x - 0.2 * point.z, point.y, 0.8 * point.z - 0.2 * point.x)
  })

  var scan = one_vertex(marked(fossil))
  found = scan.restore_by(base())
  expect found.fit.shear_degrees.is_near(28.07, 0.005)
  expect is_near(found.factors(), vec3(1.3744, 1.2127, 1.0), 1e-4)
  expect shape_error(Evidence.of(scan.landmarks).points(), small_skull().points()) < 1e-9
  expect is_near(scan.vertices[0], vec3(61.272, 20.0, 71.017), 1e-3)
  expect scan.moved[0].is_near(42.538, 5e-4)

  _ = scan.restore_by(base())
  expect scan.moved[0] < 1e-9
}

test "case 4: a surviving half isn't shared, and its estimate mirrors where it ends" {
  var scan = one_vertex(base(z: 0.5) + [pair_of(:lost, :observed(vec3(40.0, 400.0, 10.0)))])
  found = scan.restore_by(base() + [whole_pair(vec3(90.0, 100.0, 70.0))])
  expect is_near(found.factors(), vec3(1.0, 2.0, 1.0))
  expect found.proportions.shared == Counts { pairs: 3, midline: 2 }
  expect scan.landmarks[5] is :pair(Pair { left: :mirrored(left), right: :observed(right) })
    and is_near(left, vec3(-40.0, 400.0, 12.5))
    and is_near(right, vec3(40.0, 400.0, 12.5))
}

test "case 4: nor is an estimate of the reference's, though the fossil's pair counts in its center" {
  var scan = one_vertex(base(z: 0.5) + [whole_pair(vec3(40.0, 400.0, 10.0))])
  right = vec3(90.0, 100.0, 70.0)
  found = scan.restore_by(base() + [pair_of(:mirrored(flipped(right)), :observed(right))])
  expect is_near(found.factors(), vec3(1.0, 2.0, 1.0))
  expect found.proportions.shared == Counts { pairs: 3, midline: 2 }
  expect found.fit.evidence == Counts { pairs: 4, midline: 2 }
  expect is_near(scan.vertices[0], vec3(50.0, 20.0, 52.0))
}

test "case 5: a surviving half that the stretch takes too far across is refused" {
  before = one_vertex(base(x: 0.5) + [pair_of(:lost, :observed(vec3(-3.0, 400.0, 0.0)))])
  var scan = copy before
  expect scan.restore_by(base() + [lost_pair]) fails fault
    and fault == Fault { subject: :stretched, reason: :wrong_side(5) }
  expect scan.restore_by(base()) fails Fault { subject: :both, reason: :lengths_differ(5), .. }
  expect scan == before
  _ = scan.restore()
}

test "limits, case 4: a reference whose shared landmarks are under 10% thick is refused" {
  var scan = one_vertex(base())
  expect scan.restore_by(base(z: 0.65)) fails fault
    and fault is Fault { subject: :shared, reason: :nearly_coplanar(_), .. }
    and explain_fault(fault).contains("it takes 10.0%")
  expect scan == one_vertex(base())
  expect is_near(scan.restore_by(base(z: 0.7)).factors(), vec3(1.429, 1.429, 1.0), 1e-3)

  // A fossil may be lower than that, since it may have been flattened.
  scan = one_vertex(base(z: 0.5))
  expect is_near(scan.restore_by(base()).factors(), vec3(1.0, 2.0, 1.0))
}

test "what's refused without a reference is refused first, in the same words" {
  before = each(
    Scan.new([vec3(F64.nan(), 0.0, 0.0)], base()),
    one_vertex(base()[..3]),
    one_vertex(marked(swapped(small_skull(), [1]))),
    Scan.new(bones(1, 200), marked(mismatched(living_skull(1), 1, 3))),
  )

  var scan = copy before
  expect scan.restore() fails reason
    and scan.restore_by([]) fails fault
    and fault == Fault { subject: :fossil, reason }
    and explain_fault(fault) == explain(reason)
}

// A bent and sheared fossil with an estimate and some vertices, and the landmarks of a relative
// that's been bent too. It's taller, so that no seed makes it too low to be a reference.
fn fossil_and_relative(seed: u32) -> (Scan, Evidence) {
  var rng = random.new(seed)
  pose = Pose.new(seed)
  fossil = distorted(bent_fossil(seed), point => pose.place(point))
  half = pair_of(:observed(pose.place(vec3(-90.0, 9.0, 9.0))), :lost)
  scan = Scan.new(bones(seed, 11).map(bone => pose.place(bone)), marked(fossil) + [half])
  (scan, distorted(relative(scaled(living_skull(seed), 1.0, 1.0, 1.25), edit rng), bent))
}

fn as_reference(skull: Evidence) -> List<Landmark> { marked(skull) + [lost_pair] }

test "the result is the one without a reference, stretched as it reports" (
  seed: u16,
  sizing: Sizing,
) {
  (before, other) = fossil_and_relative(seed)
  var plain = copy before, scan = copy before
  found = scan.restore_by(as_reference(other), sizing)
  expect found.fit == plain.restore()

  center = Spread.of(Evidence.of(before.landmarks).points()).center
  stretch = found.proportions.stretch
  for i, symmetric in plain.vertices {
    for scaling in [stretch.across, stretch.greater, stretch.lesser] {
      along = (symmetric - center).dot(scaling.direction)
      expect (scan.vertices[i] - center).dot(scaling.direction)
        .is_near(along * scaling.factor, 1e-9)
    }

    expect scan.moved[i] == (scan.vertices[i] - before.vertices[i]).length()
  }

  for landmark in scan.landmarks {
    if landmark
        is :pair(Pair { left: :observed(left), right: :observed(right) | :mirrored(right) }) {
      expect is_near(found.fit.plane.mirror(left), right)
    }
  }

  factors = found.factors()
  match sizing {
    :compacted => expect min(factors.x, min(factors.y, factors.z)) == 1.0
    :volume_kept => expect (factors.x * factors.y * factors.z).is_near(1.0, 1e-12)
  }

  _ = scan.restore_by(as_reference(other), sizing)
  expect scan.moved.all(distance => distance < 1e-8)
}

test "the reference's place, direction, handedness and unit don't matter" (
  seed: u16,
  pose_seed: u32,
  sizing: Sizing,
) {
  (before, other) = fossil_and_relative(seed)
  var usual = copy before
  expected = usual.restore_by(as_reference(other), sizing)
  pose = Pose.new(pose_seed)
  for unit in [1e-15, -1e-3, 25.4, -1e14] {
    var scan = copy before
    found =
      scan.restore_by(as_reference(distorted(other, point => pose.place(point) * unit)), sizing)
    expect is_near(found.factors(), expected.factors())
    expect found.proportions.difference.is_near(expected.proportions.difference, 1e-9)
    for i, vertex in scan.vertices { expect is_near(vertex, usual.vertices[i], 1e-7) }
  }
}

test "estimates and their partners in either skull don't affect the mesh or the fit" (
  seed: u16,
  estimate: Point,
) {
  (before, other) = fossil_and_relative(seed)
  var plain = copy before, padded = copy before, reference = as_reference(other)
  half = pair_of(:observed(bent(vec3(-90.0, 9.0, 9.0))), :mirrored(estimate))
  reference[reference.size - 1] = half
  reference.insert(0, :midline(:mirrored(estimate)))
  padded.landmarks.insert(0, :midline(:mirrored(vec3(F64.nan(), 0.0, 0.0))))
  expect padded.restore_by(reference) == plain.restore_by(as_reference(other))
  expect padded.vertices == plain.vertices and padded.moved == plain.moved
}

test "a skull that was flattened at any slant, and is its own reference, is as it was in life" (
  seed: u32,
) {
  axis = Pose.new(seed).x
  skull = living_skull(seed)
  living = bones(seed, 9)
  var scan = Scan.new(
    living.map(bone => bone - axis * (0.4 * bone.dot(axis))),
    marked(distorted(skull, point => point - axis * (0.4 * point.dot(axis)))),
  )
  _ = scan.restore_by(marked(skull), :volume_kept)
  expect shape_error(scan.vertices, living.map(bone => bone * F64(0.6).cbrt())) < 1e-8
}

test "wild skulls at any two scales give finite numbers or a refusal" (seed: u32, sizing: Sizing) {
  var rng = random.new(seed)
  skulls = List.filled_by(2, _ => {
    (scale, noise) = (F64(10).powi(rng.between(-21, 15)), F64(10).powi(rng.between(-1, 2)))
    distorted(living_skull(seed), point => (point + any_point(edit rng) * noise) * scale)
  })

  before = Scan.new([vec3(1e18, -1e18, 1e18), vec3(5e-324, 0.0, 0.0)], marked(skulls[0]))
  var scan = copy before
  found = scan.restore_by(marked(skulls[1]), sizing) catch fault {
    expect scan == before and fault.reason is not :imprecise
    return
  }

  expect scan.vertices.all(vertex => vertex.is_finite()) and scan.moved.all(far => far.is_finite())
  expect found.factors().is_finite()
}

fn shifted_base(shift: Point) -> List<Landmark> {
  marked(distorted(small_skull(), point => point + shift))
}

test "averaging, case 1: nothing is aligned, and the first landmark is named on a tie" {
  found = average([base(), shifted_base(vec3(2.0, 4.0, 4.0))])
  expect found.landmarks == shifted_base(vec3(1.0, 2.0, 2.0))
  expect found.scatter.is_near(3.0, 1e-12) and found.worst == 0
}

test "averaging, case 2: one odd point moves its own side, wherever its marking comes" {
  left = Mark.observed(vec3(-200.0, -300.0, -60.0))
  var markings: List<List<Landmark>> = [base(), base()]
  markings.insert(each(0..3), base_with(1, pair_of(left, :observed(vec3(200.0, -270.0, -60.0)))))
  found = average(markings)
  expect found.landmarks == base_with(1, pair_of(left, :observed(vec3(200.0, -290.0, -60.0))))
  expect found.scatter.is_near(20.0, 1e-12) and found.worst == 1
}

test "averaging, case 3: markings that are too few alone make up for each other" {
  var one = base_with(3, :midline(:lost)) + [lost_pair]
  var other = base_with(4, :midline(:lost)) + [lost_pair]
  other[2] = pair_of(:observed(vec3(-50.0, 300.0, 0.0)), :lost)
  for marking in [one, other] {
    var alone = one_vertex(marking)
    expect alone.restore() fails :too_few(_)
  }

  found = average([one, other])
  expect found == Average { landmarks: base() + [lost_pair], scatter: 0.0, worst: none }
  var scan = one_vertex(found.landmarks)
  expect scan.restore().evidence == Counts { pairs: 3, midline: 2 }

  // But not for a pair that neither has whole.
  one[2] = pair_of(:lost, :observed(vec3(50.0, 300.0, 0.0)))
  expect average([one, other]) fails Fault { subject: :markings, reason: :split_pair(2), .. }
}

test "limits, case 3: a left from one marking and a right from another don't make a pair" {
  right = vec3(50.0, 300.0, 0.0)
  unseen = each(Mark.lost, Mark.mirrored(right))
  halves = [
    base_with(2, pair_of(unseen, :observed(right))),
    base_with(2, pair_of(:observed(flipped(right)), unseen)),
  ]

  var markings = if each(false, true) { halves.reversed() } else { copy halves[..] }
  expect average(markings) fails Fault { subject: :markings, reason: :split_pair(2), .. }

  markings.insert(each(0..3), base())
  expect average(markings) == Average { landmarks: base(), scatter: 0.0, worst: none }
}

test "averaging, case 4: a marking that's repeated comes back exactly, with no scatter" {
  marking = base_with(3, on_midline(500.0, 0.1))
  expect average(List.filled(each(1, 3), marking))
    == Average { landmarks: marking, scatter: 0.0, worst: none }
}

test "averaging, case 5: a refusal is about the markings" {
  expect average([]) fails Fault { subject: :markings, reason: :no_markings, .. }
  expect average([base(), base(), base()[..4]]) fails fault
    and fault.reason == :marking_length(Entry { marking: 2, landmark: 4 })
    and explain_fault(fault) == explain(fault.reason)
}

test "rounding doesn't decide which landmark is named, but a real difference does" (seed: u32) {
  var rng = random.new(seed)
  shift = any_point(edit rng)
  var second = shifted_base(shift)
  expect average([base(), second]).worst == 0
  second[3] = :midline(:observed(vec3(0.0, 500.0, 0.0) + shift * 1.00001))
  expect average([base(), second]).worst == 3
}

test "no scatter is too large, and none is so small that it passes for 0" {
  reach = each(1e18, 1e-200, 5e-324)
  found = average([base_with(4, on_midline(reach, 0.0)), base_with(4, on_midline(-reach, 0.0))])
  expect found
    == Average { landmarks: base_with(4, on_midline(0.0, 0.0)), scatter: reach, worst: 4 }
}

test "markings with nothing in them have a mean with nothing in it" {
  marking: List<Landmark> = if each(false, true) { [lost_pair, :midline(:lost)] } else { [] }
  expect average([marking, marking]) == Average { landmarks: marking, scatter: 0.0, worst: none }
}

// A point that's marked up to 3 off along each axis, unless it's lost or estimated.
fn any_mark(point: Point, edit rng: random.Rng) -> Mark {
  match rng.below(5) {
    0 => :lost
    1 => :mirrored(any_bone(edit rng))
    else => :observed(point + any_point(edit rng) * 3.0)
  }
}

fn any_marking(skull: Evidence, edit rng: random.Rng) -> List<Landmark> {
  skull.pairs.map(pair => pair_of(any_mark(pair.left, edit rng), any_mark(pair.right, edit rng)))
    + skull.midline.map(point => Landmark.midline(any_mark(point, edit rng)))
}

// Each mark of a list, with its landmark's position.
fn all_marks(landmarks: [Landmark]) -> List<(Int, Mark)> {
  var marks = List<(Int, Mark)>()
  for at, landmark in landmarks {
    match landmark {
      :pair(pair) => marks.extend([(at, pair.left), (at, pair.right)])
      :midline(mark) => marks.push((at, mark))
    }
  }

  marks
}

test "the mean and the scatter are those that are worked out by hand, in any order" (seed: u32) {
  var rng = random.new(seed)
  skull = bent_fossil(seed)
  var markings = List.filled_by(rng.between(1, 6), _ => any_marking(skull, edit rng))

  // Each pair that's split is refused in turn, until one of the markings is given both its sides.
  for at in 0..skull.pairs.size {
    sides = markings.map(marking => all_marks([marking[at]]).map(mark => mark.1 is :observed(_)))
    if sides.has([true, false]) and sides.has([false, true]) and not sides.has([true, true]) {
      expect average(markings) fails fault and fault.reason == :split_pair(at)
      markings[rng.below(markings.size)][at] = marked(skull)[at]
    }
  }

  found = average(markings)
  means = all_marks(found.landmarks)
  expect means.map(mean => mean.0) == all_marks(markings[0]).map(mark => mark.0)

  var scatter = 0.0, worst: Int? = none
  for i, (at, mean) in means {
    var total = Point.zero(), seen = List<Point>()
    for marking in markings {
      if all_marks(marking)[i].1 is :observed(point) {
        total += point
        seen.push(point)
      }
    }

    if seen.is_empty() { expect mean is :lost }
    for point in seen {
      by_hand = total / F64(seen.size)
      expect mean is :observed(center) and is_near(center, by_hand)
      if (point - by_hand).length() > scatter * 1.000001 { worst = at }
      scatter = max(scatter, (point - by_hand).length())
    }
  }

  expect found.scatter.is_near(scatter, 1e-9) and found.worst == worst
  rng.shuffle(edit markings)
  expect average(markings) == found
}

expect explain(:bad_vertex(7)) == "vertex 7 has a coordinate that's too large, or isn't a number"

expect explain(:fold(135))
  == "the restoration would fold the bone inside out at vertex 135: look for mismatched pairs"
