// Tests the export `restore_with_reference`. checks/reference.tests has each refusal's limits.

import random
import vectors { vec3 }
import ./checks/reference { Proportions }
import ./landmarks { Counts, Evidence, Landmark, Pair, Point }
import ./refusals { Fault }
import ./samples {
  Pose, any_point, base, bent, bent_fossil, bones, distorted, flipped, is_near, living_skull,
  lost_pair, marked, mismatched, pair_of, relative, scaled, shape_error, small_skull, swapped,
  whole_pair,
}
import ./scans { Scan, one_vertex }
import ./spread { Spread }
import ./stretch { Sizing }
import ./unsquash { ReferenceFit, explain, explain_fault }

// The factor across, and then the greater and the lesser.
fn ReferenceFit.factors(self) -> Point {
  stretch = @proportions.stretch
  vec3(stretch.across.factor, stretch.greater.factor, stretch.lesser.factor)
}

// A bent and sheared fossil with an estimate and some vertices, and the landmarks of a relative
// that's been bent too. It's taller, so that no seed makes it too low to be a reference.
fn fossil_and_relative(seed: u32) -> (Scan, Evidence) {
  var rng = random.new(seed)
  pose = Pose.new(seed)
  fossil = distorted(bent_fossil(seed), point => pose.place(point))
  half = pair_of(:observed(pose.place(vec3(-90.0, 9.0, 9.0))), :lost)
  scan = Scan.new(bones(seed, 11).map(bone => pose.place(bone)), marked(fossil) + [half])
  (scan, distorted(relative(scaled(living_skull(seed), 1.0, 1.0, 1.25), edit rng), bent))
}

fn as_reference(skull: Evidence) -> List<Landmark> { marked(skull) + [lost_pair] }

// ---- The stretch ----

test "a skull that was flattened by half gets its height back" {
  elsewhere = distorted(small_skull(), point => vec3(point.y + 7000.0, point.x, point.z) / 1000.0)
  var scan = one_vertex(base(z: 0.5))
  found = scan.restore_by(each(base(), marked(elsewhere)))
  Proportions { stretch, shared, difference } = found.proportions
  expect is_near(found.factors(), vec3(1.0, 2.0, 1.0))
  expect is_near(stretch.greater.direction, vec3(0.0, 0.0, 1.0))
  expect is_near(stretch.lesser.direction, vec3(0.0, 1.0, 0.0))
  expect shared == Counts { pairs: 3, midline: 2 } and difference < 1e-12
  expect is_near(scan.vertices[0], vec3(50.0, 20.0, 52.5)) and scan.moved[0].is_near(22.5, 1e-9)
}

test "the volume can be kept" {
  var scan = one_vertex(base(z: 0.512))
  expect is_near(scan.restore_by(base(), :volume_kept).factors(), vec3(0.8, 1.5625, 0.8))
  expect is_near(scan.vertices[0], vec3(40.0, -2.75, 42.555))
}

test "a skull that was flattened at a slant gets its shape back" {
  fossil = distorted(small_skull(), point => {
    vec3(0.8 * point.x - 0.2 * point.z, point.y, 0.8 * point.z - 0.2 * point.x)
  })

  var scan = one_vertex(marked(fossil))
  found = scan.restore_by(base())
  expect found.fit.shear_degrees.is_near(28.07, 0.005)
  expect is_near(found.factors(), vec3(1.3744, 1.2127, 1.0), 1e-4)
  expect shape_error(Evidence.of(scan.landmarks).points(), small_skull().points()) < 1e-9
  expect is_near(scan.vertices[0], vec3(61.272, 20.0, 71.017), 1e-3)
  expect scan.moved[0].is_near(42.538, 5e-4)

  _ = scan.restore_by(base())
  expect scan.moved[0] < 1e-9
}

test "a skull that was flattened at any slant, and is its own reference, is as it was in life" (
  seed: u32,
) {
  axis = Pose.new(seed).x
  skull = living_skull(seed)
  living = bones(seed, 9)
  var scan = Scan.new(
    living.map(bone => bone - axis * (0.4 * bone.dot(axis))),
    marked(distorted(skull, point => point - axis * (0.4 * point.dot(axis)))),
  )
  _ = scan.restore_by(marked(skull), :volume_kept)
  expect shape_error(scan.vertices, living.map(bone => bone * F64(0.6).cbrt())) < 1e-8
}

test "the result is the one without a reference, stretched as it reports" (
  seed: u16,
  sizing: Sizing,
) {
  (before, other) = fossil_and_relative(seed)
  var plain = copy before, scan = copy before
  found = scan.restore_by(as_reference(other), sizing)
  expect found.fit == plain.restore()

  center = Spread.of(Evidence.of(before.landmarks).points()).center
  stretch = found.proportions.stretch
  for i, symmetric in plain.vertices {
    for scaling in [stretch.across, stretch.greater, stretch.lesser] {
      along = (symmetric - center).dot(scaling.direction)
      expect (scan.vertices[i] - center).dot(scaling.direction)
        .is_near(along * scaling.factor, 1e-9)
    }

    expect scan.moved[i] == (scan.vertices[i] - before.vertices[i]).length()
  }

  for landmark in scan.landmarks {
    if landmark
        is :pair(Pair { left: :observed(left), right: :observed(right) | :mirrored(right) }) {
      expect is_near(found.fit.plane.mirror(left), right)
    }
  }

  factors = found.factors()
  match sizing {
    :compacted => expect min(factors.x, min(factors.y, factors.z)) == 1.0
    :volume_kept => expect (factors.x * factors.y * factors.z).is_near(1.0, 1e-12)
  }

  _ = scan.restore_by(as_reference(other), sizing)
  expect scan.moved.all(distance => distance < 1e-8)
}

test "the reference's place, direction, handedness and unit don't matter" (
  seed: u16,
  pose_seed: u32,
  sizing: Sizing,
) {
  (before, other) = fossil_and_relative(seed)
  var usual = copy before
  expected = usual.restore_by(as_reference(other), sizing)
  pose = Pose.new(pose_seed)
  for unit in [1e-15, -1e-3, 25.4, -1e14] {
    var scan = copy before
    found =
      scan.restore_by(as_reference(distorted(other, point => pose.place(point) * unit)), sizing)
    expect is_near(found.factors(), expected.factors())
    expect found.proportions.difference.is_near(expected.proportions.difference, 1e-9)
    for i, vertex in scan.vertices { expect is_near(vertex, usual.vertices[i], 1e-7) }
  }
}

// ---- Estimates ----

test "a surviving half isn't shared, and its estimate mirrors where it ends" {
  var scan = one_vertex(base(z: 0.5) + [pair_of(:lost, :observed(vec3(40.0, 400.0, 10.0)))])
  found = scan.restore_by(base() + [whole_pair(vec3(90.0, 100.0, 70.0))])
  expect is_near(found.factors(), vec3(1.0, 2.0, 1.0))
  expect found.proportions.shared == Counts { pairs: 3, midline: 2 }
  expect scan.landmarks[5] is :pair(Pair { left: :mirrored(left), right: :observed(right) })
    and is_near(left, vec3(-40.0, 400.0, 12.5))
    and is_near(right, vec3(40.0, 400.0, 12.5))
}

test "a reference's estimate isn't shared, though the fossil's pair counts in its center" {
  var scan = one_vertex(base(z: 0.5) + [whole_pair(vec3(40.0, 400.0, 10.0))])
  right = vec3(90.0, 100.0, 70.0)
  found = scan.restore_by(base() + [pair_of(:mirrored(flipped(right)), :observed(right))])
  expect is_near(found.factors(), vec3(1.0, 2.0, 1.0))
  expect found.proportions.shared == Counts { pairs: 3, midline: 2 }
  expect found.fit.evidence == Counts { pairs: 4, midline: 2 }
  expect is_near(scan.vertices[0], vec3(50.0, 20.0, 52.0))
}

test "estimates and their partners in either skull don't affect the mesh or the fit" (
  seed: u16,
  estimate: Point,
) {
  (before, other) = fossil_and_relative(seed)
  var plain = copy before, padded = copy before, reference = as_reference(other)
  half = pair_of(:observed(bent(vec3(-90.0, 9.0, 9.0))), :mirrored(estimate))
  reference[reference.size - 1] = half
  reference.insert(0, :midline(:mirrored(estimate)))
  padded.landmarks.insert(0, :midline(:mirrored(vec3(F64.nan(), 0.0, 0.0))))
  expect padded.restore_by(reference) == plain.restore_by(as_reference(other))
  expect padded.vertices == plain.vertices and padded.moved == plain.moved
}

// ---- Refusals ----

test "what's refused without a reference is refused first, in the same words" {
  before = each(
    Scan.new([vec3(F64.nan(), 0.0, 0.0)], base()),
    one_vertex(base()[..3]),
    one_vertex(marked(swapped(small_skull(), [1]))),
    Scan.new(bones(1, 200), marked(mismatched(living_skull(1), 1, 3))),
  )

  var scan = copy before
  expect scan.restore() fails reason
    and scan.restore_by([]) fails fault
    and fault == Fault { subject: :fossil, reason }
    and explain_fault(fault) == explain(reason)
}

test "a reference whose shared landmarks are under 10% thick is refused" {
  var scan = one_vertex(base())
  expect scan.restore_by(base(z: 0.65)) fails fault
    and fault is Fault { subject: :shared, reason: :nearly_coplanar(_), .. }
    and explain_fault(fault).contains("it takes 10.0%")
  expect scan == one_vertex(base())
  expect is_near(scan.restore_by(base(z: 0.7)).factors(), vec3(1.429, 1.429, 1.0), 1e-3)

  // A fossil may be lower than that, since it may have been flattened.
  scan = one_vertex(base(z: 0.5))
  expect is_near(scan.restore_by(base()).factors(), vec3(1.0, 2.0, 1.0))
}

test "a surviving half that the stretch takes too far across is refused" {
  before = one_vertex(base(x: 0.5) + [pair_of(:lost, :observed(vec3(-3.0, 400.0, 0.0)))])
  var scan = copy before
  expect scan.restore_by(base() + [lost_pair]) fails fault
    and fault == Fault { subject: :stretched, reason: :wrong_side(5) }
  expect scan.restore_by(base()) fails Fault { subject: :both, reason: :lengths_differ(5), .. }
  expect scan == before
  _ = scan.restore()
}

// ---- Extreme numbers ----

test "wild skulls at any two scales give finite numbers or a refusal" (seed: u32, sizing: Sizing) {
  var rng = random.new(seed)
  skulls = List.filled_by(2, _ => {
    (scale, noise) = (F64(10).powi(rng.between(-21, 15)), F64(10).powi(rng.between(-1, 2)))
    distorted(living_skull(seed), point => (point + any_point(edit rng) * noise) * scale)
  })

  before = Scan.new([vec3(1e18, -1e18, 1e18), vec3(5e-324, 0.0, 0.0)], marked(skulls[0]))
  var scan = copy before
  found = scan.restore_by(marked(skulls[1]), sizing) catch fault {
    expect scan == before and fault.reason is not :imprecise
    return
  }

  expect scan.vertices.all(vertex => vertex.is_finite()) and scan.moved.all(far => far.is_finite())
  expect found.factors().is_finite()
}
