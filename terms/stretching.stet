// The terms of the claims about stretching a skull to a reference's proportions. As in
// restoring.stet, the limits are written out, and the measurements that they're compared with are
// the code's.

import ../landmarks { Landmark }
import ../overlap { Overlap }
import ../proportions { Comparison }
import ../refusals { Fault, Refusal }
import ../spread { Spread }
import ../stretch { Sizing, Stretch }
import ../warp { Warp }
import ./marks { are_enough, is_same_kind }
import ./restoring {
  all_restored, ends_across, has_plane, is_measurable, is_sound, is_thick_enough,
  is_true_of_landmarks, is_true_once_restored, radius_of, warp_of,
}

// Whether a fault that isn't the fossil's own is true, down to its subject, positions and figures.
pub spec fn is_true_with(
  fault: Fault,
  landmarks: [Landmark],
  reference: [Landmark],
  sizing: Sizing,
) -> Bool {
  match fault.subject {
    :fossil | :markings => false
    :reference => is_true_of_landmarks(fault.reason, reference)
    :both => is_true_of_lists(fault.reason, landmarks, reference)
      or (is_comparable(landmarks, reference)
        and is_true_of_comparison(fault.reason, comparison_of(landmarks, reference)))
    :shared => has_overlap(landmarks, reference)
      and is_true_of_overlap(fault, overlap_of(landmarks, reference))
    :stretched => is_comparable(landmarks, reference)
      and is_true_of_stretched(
        fault.reason,
        warp_of(landmarks).with_stretch(stretch_of(landmarks, reference, sizing)),
        landmarks,
      )
  }
}

pub spec fn has_overlap(landmarks: [Landmark], reference: [Landmark]) -> Bool {
  landmarks.size == reference.size and has_plane(landmarks) and has_plane(reference)
}

// What the skulls share, once each is made symmetric as if it were alone.
pub spec fn overlap_of(landmarks: [Landmark], reference: [Landmark]) -> Overlap {
  require has_overlap(landmarks, reference)

  Overlap.of(landmarks, reference).restored(warp_of(landmarks), warp_of(reference))
}

pub spec fn is_comparable(landmarks: [Landmark], reference: [Landmark]) -> Bool {
  has_overlap(landmarks, reference) and overlap_of(landmarks, reference).twins.size > 0
}

pub spec fn comparison_of(landmarks: [Landmark], reference: [Landmark]) -> Comparison {
  require is_comparable(landmarks, reference)

  Comparison.of(overlap_of(landmarks, reference), warp_of(landmarks).shear.plane)
}

pub spec fn stretch_of(landmarks: [Landmark], reference: [Landmark], sizing: Sizing) -> Stretch {
  require is_comparable(landmarks, reference)

  comparison_of(landmarks, reference).stretch.sized(sizing)
}

pub spec fn is_true_of_lists(
  reason: Refusal,
  landmarks: [Landmark],
  reference: [Landmark],
) -> Bool {
  match reason {
    :lengths_differ(at) =>
      landmarks.size != reference.size and is_first_mismatch(landmarks, reference, at)
    :kinds_differ(at) =>
      at < landmarks.size == reference.size and is_first_mismatch(landmarks, reference, at)
    else => false
  }
}

spec fn is_first_mismatch(landmarks: [Landmark], reference: [Landmark], at: Int) -> Bool {
  not match_at(landmarks, reference, at)
    and every before in 0..at { match_at(landmarks, reference, before) }
}

// Both lists have a pair at this position, or both have a midline point.
spec fn match_at(landmarks: [Landmark], reference: [Landmark], at: Int) -> Bool {
  0 <= at < min(landmarks.size, reference.size) and is_same_kind(landmarks[at], reference[at])
}

pub spec fn is_true_of_overlap(fault: Fault, overlap: Overlap) -> Bool {
  match fault.reason {
    :too_few(counts) => counts == overlap.counts and not are_enough(counts.pairs, counts.midline)
    :nearly_coplanar(thickness) if fault.is_low_in_reference => overlap.twins.size > 0
      and identical(thickness, thickness_in_reference(overlap))
      and not (thickness >= 0.1)
    :nearly_coplanar(thickness) => overlap.twins.size > 0
      and identical(thickness, thickness_in_fossil(overlap))
      and not (thickness >= 0.02)
    else => false
  }
}

// The shared landmarks are tall enough to fix a stretch.
pub spec fn has_depth(overlap: Overlap) -> Bool {
  overlap.twins.size > 0
    and thickness_in_fossil(overlap) >= 0.02
    and thickness_in_reference(overlap) >= 0.1
}

spec fn thickness_in_fossil(overlap: Overlap) -> F64 {
  require overlap.twins.size > 0

  Spread.of(overlap.twins.map(twin => twin.fossil)).thickness()
}

spec fn thickness_in_reference(overlap: Overlap) -> F64 {
  require overlap.twins.size > 0

  Spread.of(overlap.twins.map(twin => twin.reference)).thickness()
}

pub spec fn is_true_of_comparison(reason: Refusal, comparison: Comparison) -> Bool {
  match reason {
    :too_different(difference) => identical(difference.fraction, comparison.difference)
      and difference.worst == comparison.worst
      and not (difference.fraction <= 0.15)
    :too_uneven(evenness) =>
      identical(evenness, comparison.stretch.evenness()) and not (evenness >= 0.3)
    else => false
  }
}

pub spec fn is_true_of_stretched(reason: Refusal, warp: Warp, landmarks: [Landmark]) -> Bool {
  is_measurable(landmarks)
    and if reason is :imprecise {
      not is_sound(warp, landmarks)
    } else {
      is_true_once_restored(reason, warp, landmarks, radius_of(landmarks) * 0.01)
    }
}

// The landmarks end up symmetric, thick enough, and on their own sides.
pub spec fn keeps_limits(warp: Warp, landmarks: [Landmark]) -> Bool {
  is_measurable(landmarks)
    and is_sound(warp, landmarks)
    and is_thick_enough(all_restored(warp, landmarks))
    and every landmark in landmarks { not ends_across(warp, landmark, radius_of(landmarks) * 0.01) }
}
