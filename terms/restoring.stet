// The terms of the claims about restoring, which say when each refusal is the right answer. The
// limits are written out from NOTES.md and README.md, and not taken from the code. The measurements
// that they're compared with are the code's, and are only tested. So are the bounds in
// `Warp.is_bounded`.

import ../estimates { restored_landmark }
import ../landmarks { Evidence, Landmark, Mark, Pair, Point }
import ../mesh { is_first_fold }
import ../refusals { Refusal }
import ../spread { Spread }
import ../symmetry { Plane }
import ../warp { Warp }
import ./marks {
  evidence_points, has_enough, is_on_wrong_side, is_seen_midline, is_symmetric, is_whole_pair,
  points_of,
}

// Whether what a refusal says is true, down to the positions and the figures that it gives.
pub spec fn is_true_of(
  refusal: Refusal,
  vertices: [Point],
  moved: [F64],
  landmarks: [Landmark],
) -> Bool {
  if refusal is :fold(at) {
    has_plane(landmarks) and is_first_fold(warp_of(landmarks), vertices, at)
  } else {
    is_true_of_mesh(refusal, vertices, moved) or is_true_of_landmarks(refusal, landmarks)
  }
}

pub spec fn is_true_of_mesh(refusal: Refusal, vertices: [Point], moved: [F64]) -> Bool {
  match refusal {
    :sizes_differ => moved.size != vertices.size
    :bad_vertex(at) => at < vertices.size and not is_usable(vertices[at])
    else => false
  }
}

pub spec fn is_true_of_landmarks(refusal: Refusal, landmarks: [Landmark]) -> Bool {
  match refusal {
    :sizes_differ | :bad_vertex(_) | :fold(_) => false
    :lengths_differ(_) | :kinds_differ(_) | :too_different(_) | :too_uneven(_) => false
    :no_markings
      | :marking_length(_)
      | :marking_kind(_)
      | :marking_coordinate(_)
      | :split_pair(_) => false
    :bad_landmark(at) => at < landmarks.size and not is_usable_landmark(landmarks[at])
    :too_few(counts) => not has_enough(landmarks)
      and counts.pairs == landmarks.count(is_whole_pair)
      and counts.midline == landmarks.count(is_seen_midline)
    :coincident(clash) =>
      is_measurable(landmarks) and coincide(landmarks, clash.first, clash.second, gap_of(landmarks))
    :nearly_coplanar(thickness) => is_measurable(landmarks)
      and identical(thickness, thickness_of(landmarks))
      and not (thickness >= 0.02)
    :sides_swapped(at) => has_swapped(landmarks) and is_to_blame(landmarks, at, gap_of(landmarks))
    :either_swapped(clash) => has_swapped(landmarks)
      and Plane.of_aligned(Evidence.of(landmarks)) is some(plane)
      and is_tie_between(landmarks, clash.first, clash.second, plane, gap_of(landmarks))
    :would_flatten(ratio) => has_plane(landmarks)
      and identical(ratio, warp_of(landmarks).spline.volume_ratio())
      and not (ratio >= 0.5)
    :imprecise => has_plane(landmarks) and not is_sound(warp_of(landmarks), landmarks)
    :flat_once_restored(_) | :wrong_side(_) => has_plane(landmarks)
      and is_true_once_restored(refusal, warp_of(landmarks), landmarks, radius_of(landmarks) * 0.01)
  }
}

pub spec fn is_true_once_restored(
  refusal: Refusal,
  warp: Warp,
  landmarks: [Landmark],
  margin: F64,
) -> Bool {
  opaque

  match refusal {
    :flat_once_restored(thickness) =>
      is_thickness_after(warp, landmarks, thickness) and not (thickness >= 0.02)
    :wrong_side(at) => is_first_across(warp, landmarks, at, margin)
    else => false
  }
}

pub spec fn is_usable(point: Point) -> Bool {
  point.x.abs() <= 1e18 and point.y.abs() <= 1e18 and point.z.abs() <= 1e18
}

pub spec fn is_usable_landmark(landmark: Landmark) -> Bool {
  match landmark {
    :pair(pair) => is_usable_mark(pair.left) and is_usable_mark(pair.right)
    :midline(mark) => is_usable_mark(mark)
  }
}

// An estimate is never read, so it may hold anything.
pub spec fn is_usable_mark(mark: Mark) -> Bool {
  if mark is :observed(point) { is_usable(point) } else { true }
}

// There are enough points to measure, and they fit in a list.
pub spec fn is_measurable(landmarks: [Landmark]) -> Bool {
  has_enough(landmarks) and 0 < evidence_points(landmarks).size <= Size.max_items()
}

pub spec fn radius_of(landmarks: [Landmark]) -> F64 {
  require is_measurable(landmarks)

  Spread.of(evidence_points(landmarks)).radius()
}

spec fn thickness_of(landmarks: [Landmark]) -> F64 {
  require is_measurable(landmarks)

  Spread.of(evidence_points(landmarks)).thickness()
}

pub spec fn gap_of(landmarks: [Landmark]) -> F64 {
  require is_measurable(landmarks)

  max(radius_of(landmarks) * 1e-6, 1e-18)
}

// The landmarks at these positions have two different points of evidence within `gap`.
pub spec fn coincide(landmarks: [Landmark], first: Int, second: Int, gap: F64) -> Bool {
  0 <= first <= second < landmarks.size and any i, one in points_of(landmarks[first]) {
    any j, other in points_of(landmarks[second]) {
      (first < second or i < j) and (other - one).length() <= gap
    }
  }
}

pub spec fn is_swapped(landmark: Landmark, plane: Plane?, gap: F64) -> Bool {
  landmark is :pair(Pair { left: :observed(left), right: :observed(right) })
    and not (plane is some(found) and (right - left).dot(found.normal) > gap)
}

// Whether they're refused as swapped, whichever pair is named for it.
pub spec fn has_swapped(landmarks: [Landmark]) -> Bool {
  is_measurable(landmarks) and any landmark in landmarks {
    is_swapped(landmark, Plane.of(Evidence.of(landmarks)), gap_of(landmarks))
  }
}

// The pair at `at` is the first that isn't with the majority. If the vote finds no fault, it's the
// first that the fit's own plane does.
spec fn is_to_blame(landmarks: [Landmark], at: Int, gap: F64) -> Bool {
  require is_measurable(landmarks)

  evidence = Evidence.of(landmarks)
  if Plane.of_aligned(evidence) is some(plane) and is_disputed(landmarks, plane, gap) {
    is_outvoted(landmarks, at, plane, gap)
  } else {
    is_first_swapped(landmarks, at, Plane.of(evidence), gap)
  }
}

pub spec fn is_first_swapped(landmarks: [Landmark], at: Int, plane: Plane?, gap: F64) -> Bool {
  0 <= at < landmarks.size
    and is_swapped(landmarks[at], plane, gap)
    and every before in 0..at { not is_swapped(landmarks[before], plane, gap) }
}

spec fn votes_for(landmark: Landmark, plane: Plane, gap: F64) -> Bool {
  is_whole_pair(landmark) and not is_swapped(landmark, plane, gap)
}

spec fn votes(landmarks: [Landmark], plane: Plane, gap: F64) -> Int {
  landmarks.count(landmark => votes_for(landmark, plane, gap))
}

// The vote is a tie, or else some pair isn't with the winners.
pub spec fn is_disputed(landmarks: [Landmark], plane: Plane, gap: F64) -> Bool {
  lead = votes(landmarks, plane, gap) - votes(landmarks, plane.reversed(), gap)
  if lead == 0 { return votes(landmarks, plane, gap) > 0 }
  winner = if lead > 0 { plane } else { plane.reversed() }
  any landmark in landmarks { is_swapped(landmark, winner, gap) }
}

pub spec fn is_outvoted(landmarks: [Landmark], at: Int, plane: Plane, gap: F64) -> Bool {
  lead = votes(landmarks, plane, gap) - votes(landmarks, plane.reversed(), gap)
  (lead > 0 and is_first_swapped(landmarks, at, plane, gap))
    or (lead < 0 and is_first_swapped(landmarks, at, plane.reversed(), gap))
}

// The vote is a tie, and these are the first pairs on each side of it, in order.
pub spec fn is_tie_between(
  landmarks: [Landmark],
  first: Int,
  second: Int,
  plane: Plane,
  gap: F64,
) -> Bool {
  other = plane.reversed()
  votes(landmarks, plane, gap) == votes(landmarks, other, gap)
    and first <= second
    and ((is_first_vote(landmarks, first, plane, gap)
        and is_first_vote(landmarks, second, other, gap))
      or (is_first_vote(landmarks, first, other, gap)
        and is_first_vote(landmarks, second, plane, gap)))
}

pub spec fn is_first_vote(landmarks: [Landmark], at: Int, plane: Plane, gap: F64) -> Bool {
  0 <= at < landmarks.size
    and votes_for(landmarks[at], plane, gap)
    and every before in 0..at { not votes_for(landmarks[before], plane, gap) }
}

pub spec fn has_plane(landmarks: [Landmark]) -> Bool {
  is_measurable(landmarks) and Plane.of(Evidence.of(landmarks)) is not none
}

// The warp that makes these landmarks symmetric. It comes from their evidence alone.
pub spec fn warp_of(landmarks: [Landmark]) -> Warp {
  require has_plane(landmarks)

  Warp.of(Evidence.of(landmarks))
}

pub spec fn is_sound(warp: Warp, landmarks: [Landmark]) -> Bool {
  require is_measurable(landmarks)

  warp.is_bounded() and every landmark in landmarks {
    is_symmetric(restored_landmark(landmark, warp), warp.shear.plane, radius_of(landmarks) * 1e-4)
  }
}

pub spec fn is_thick_enough(landmarks: [Landmark]) -> Bool {
  is_measurable(landmarks) and thickness_of(landmarks) >= 0.02
}

pub spec fn all_restored(warp: Warp, landmarks: [Landmark]) -> [Landmark] {
  landmarks.map(landmark => restored_landmark(landmark, warp))
}

spec fn is_thickness_after(warp: Warp, landmarks: [Landmark], thickness: F64) -> Bool {
  restored = all_restored(warp, landmarks)
  is_measurable(restored) and identical(thickness, thickness_of(restored))
}

spec fn is_first_across(warp: Warp, landmarks: [Landmark], at: Int, margin: F64) -> Bool {
  0 <= at < landmarks.size
    and ends_across(warp, landmarks[at], margin)
    and every before in 0..at { not ends_across(warp, landmarks[before], margin) }
}

pub spec fn ends_across(warp: Warp, landmark: Landmark, margin: F64) -> Bool {
  is_on_wrong_side(restored_landmark(landmark, warp), warp.shear.plane, margin)
}
