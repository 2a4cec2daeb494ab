// Decides whether one skull's mesh and landmarks can support a restoration. The landmarks may be a
// fossil's or a reference's.

import ../estimates { restored_landmark, restoring_keeps_counts }
import ../landmarks { Evidence, Landmark, Point, is_in_range }
import ../refusals { Clash, Refusal }
import ../spread { Spread }
import ../symmetry { Plane }
import ../terms/marks { evidence_points, has_enough, is_on_wrong_side, is_symmetric, points_of }
import ../terms/restoring {
  all_restored, coincide, ends_across, gap_of, has_plane, has_swapped, is_measurable, is_sound,
  is_thick_enough, is_true_of_landmarks, is_true_of_mesh, is_true_once_restored, is_usable,
  is_usable_landmark, radius_of, warp_of,
}
import ../terms/stretching { is_true_of_stretched, keeps_limits }
import ../warp { Warp }
import ./swaps { find_swapped, outvoted }

pub const min_thickness = 0.02
const min_volume_ratio = 0.5

// The spline's equations are nearly singular if two points are closer than this fraction of the
// landmarks' radius. Below the absolute gap, products of distances would underflow.
const min_relative_gap = 1e-6
const min_absolute_gap = 1e-18

// Restored landmarks have to be symmetric to within this fraction of their radius, which is finer
// than a scan. A sound fit does about a trillion times better.
const max_asymmetry = 1e-4

// A pair's only observed side may end up across the plane by this fraction of the landmarks'
// radius.
const max_crossing = 0.01

pub fn check_mesh(vertices: [Point], moved: [F64]) fails Refusal {
  claim if fails Refusal(refusal) { is_true_of_mesh(refusal, vertices, moved) }
  claim if succeeds {
    every refusal: Refusal { not is_true_of_mesh(refusal, vertices, moved) }
  }

  claim if succeeds {
    every vertex in vertices { is_usable(vertex) }
  }

  if moved.size != vertices.size { fail :sizes_differ }
  if vertices.find_where(vertex => not is_in_range(vertex)) is some(index) {
    fail :bad_vertex(index)
  }
}

// Returns the warp that these landmarks call for, unless it couldn't be trusted.
pub fn trusted_warp(landmarks: [Landmark]) -> Warp fails Refusal {
  claim if not has_enough(landmarks) or has_swapped(landmarks) { fails }
  claim if fails Refusal(refusal) { is_true_of_landmarks(refusal, landmarks) }
  claim if succeeds {
    every refusal: Refusal { not is_true_of_landmarks(refusal, landmarks) }
  }

  claim if succeeds {
    identical(result, warp_of(landmarks)) and result.is_bounded()
  }

  claim if succeeds {
    radius = radius_of(landmarks)
    every landmark in landmarks {
      is_symmetric(restored_landmark(landmark, result), result.shear.plane, radius * 1e-4)
    }
  }

  claim if succeeds {
    every landmark in landmarks { is_usable_landmark(landmark) }
  }

  claim if succeeds {
    has_plane(landmarks) and is_thick_enough(all_restored(result, landmarks))
  }

  claim if succeeds {
    every landmark in landmarks {
      not ends_across(result, landmark, radius_of(landmarks) * 0.01)
    }
  }

  bad = landmarks.find_where(landmark => not landmark.observed_points().all(is_in_range))
  if bad is some(index) { fail :bad_landmark(index) }
  prove every at: Size { not is_true_of_landmarks(:bad_landmark(at), landmarks) }

  evidence = Evidence.of(landmarks)
  if not evidence.is_enough() { fail :too_few(evidence.counts()) }

  spread = Spread.of(evidence.points())
  gap = max(spread.radius() * min_relative_gap, min_absolute_gap)
  prove is_measurable(landmarks) and identical(spread, Spread.of(evidence_points(landmarks)))
  prove identical(spread.radius(), radius_of(landmarks))
  prove identical(gap, gap_of(landmarks))
  if find_clash(landmarks, gap) is some(clash) { fail :coincident(clash) }

  thickness = spread.thickness()
  if not (thickness >= min_thickness) { fail :nearly_coplanar(thickness) }

  // A wide pair that's swapped can turn this plane around, so the pairs vote on which to name.
  if find_swapped(landmarks, Plane.of(evidence), gap) is some(index) {
    fail outvoted(landmarks, Plane.of_aligned(evidence), gap) else :sides_swapped(index)
  }

  prove not has_swapped(landmarks)
  prove has_plane(landmarks)

  warp = Warp.of(evidence)
  if not is_precise(warp, landmarks, spread.radius()) { fail :imprecise }
  prove is_sound(warp, landmarks)

  volume_ratio = warp.spline.volume_ratio()
  if not (volume_ratio >= min_volume_ratio) { fail :would_flatten(volume_ratio) }

  check_restored(warp, landmarks, spread.radius() * max_crossing)
  warp
}

// Holds a warp with a stretch to the same limits, by the radius of the landmarks as they were
// given.
pub fn check_stretched(warp: Warp, landmarks: [Landmark]) fails Refusal {
  proved require is_measurable(landmarks)

  claim if fails Refusal(reason) { is_true_of_stretched(reason, warp, landmarks) }
  claim if succeeds {
    every reason: Refusal { not is_true_of_stretched(reason, warp, landmarks) }
  }

  claim if succeeds { keeps_limits(warp, landmarks) }

  radius = Spread.of(Evidence.of(landmarks).points()).radius()
  prove identical(radius, radius_of(landmarks))
  if not is_precise(warp, landmarks, radius) { fail :imprecise }
  check_restored(warp, landmarks, radius * max_crossing)
}

fn is_precise(warp: Warp, landmarks: [Landmark], radius: F64) -> Bool {
  warp.is_bounded() and warp.makes_symmetric(landmarks, radius * max_asymmetry)
}

// Refuses landmarks that would end up flat, or with a surviving half over `margin` across the
// plane.
fn check_restored(warp: Warp, landmarks: [Landmark], margin: F64) fails Refusal {
  proved require has_enough(landmarks)

  claim if fails Refusal(refusal) { is_true_once_restored(refusal, warp, landmarks, margin) }
  claim if succeeds {
    every refusal: Refusal { not is_true_once_restored(refusal, warp, landmarks, margin) }
  }

  claim if succeeds { is_thick_enough(all_restored(warp, landmarks)) }
  claim if succeeds {
    every landmark in landmarks { not ends_across(warp, landmark, margin) }
  }

  restored = landmarks.map(landmark => restored_landmark(landmark, warp))
  proof restoring_keeps_counts(landmarks, warp)
  thickness = Spread.of(Evidence.of(restored).points()).thickness()
  if not (thickness >= min_thickness) { fail :flat_once_restored(thickness) }

  crossed = restored.find_where(landmark => has_crossed(landmark, warp.shear.plane, margin))
  if crossed is some(index) { fail :wrong_side(index) }
}

// Finds two points of evidence that are within `gap` of each other.
fn find_clash(landmarks: [Landmark], gap: F64) -> Clash? {
  claim if result is some(clash) { coincide(landmarks, clash.first, clash.second, gap) }
  claim if result is none {
    every second in 0..landmarks.size {
      every first in 0..=second { not coincide(landmarks, first, second, gap) }
    }
  }

  var earlier = List<(Size, Point)>()
  for second in 0..landmarks.size {
    // `earlier` holds the points of the landmarks before `second`, and nothing else.
    invariant every (at, point) in earlier {
      at < second and any known in points_of(landmarks[at]) { identical(known, point) }
    }

    invariant every at in 0..second {
      every point in points_of(landmarks[at]) {
        any entry in earlier { entry.0 == at and identical(entry.1, point) }
      }
    }

    points = landmarks[second].evidence_points()
    for point in points {
      if earlier.first_where(entry => (point - entry.1).length() <= gap) is some((first, _)) {
        return Clash { first, second }
      }
    }

    if points is [left, right] and (right - left).length() <= gap {
      return Clash { first: second, second }
    }

    for point in points { earlier.push((second, point)) }
  }

  none
}

// Whether a restored pair's only observed side is across the plane by more than `margin`.
fn has_crossed(landmark: Landmark, plane: Plane, margin: F64) -> Bool {
  claim result == is_on_wrong_side(landmark, plane, margin)

  :pair(pair) = landmark else return false
  match (pair.left, pair.right) {
    (:observed(_), :observed(_)) => false
    (:observed(left), _) => plane.offset(left) > margin
    (_, :observed(right)) => plane.offset(right) < -margin
    else => false
  }
}
