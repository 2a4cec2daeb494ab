// Decides whether a reference can lend a fossil its proportions, and says whose fault it is if not.

import ../landmarks { Counts, Landmark }
import ../overlap { Overlap }
import ../proportions { Comparison }
import ../refusals { Difference, Fault, Refusal }
import ../spread { Spread }
import ../stretch { Sizing, Stretch }
import ../terms/marks { are_enough, shared_midline, shared_pairs }
import ../terms/restoring { has_plane, warp_of }
import ../terms/stretching {
  comparison_of, has_depth, is_comparable, is_true_of_comparison, is_true_of_lists,
  is_true_of_overlap, is_true_with, keeps_limits, overlap_of, stretch_of,
}
import ../warp { Warp }
import ./skull { check_stretched, min_thickness, trusted_warp }

pub const min_reference_thickness = 0.1
pub const max_difference = 0.15
pub const min_evenness = 0.3

// What a reference lent to a restoration.
pub data Proportions {
  // This was applied to the symmetric skull.
  stretch: Stretch,
  // The landmarks that it was fitted to, which are evidence in both skulls.
  shared: Counts,
  // The root mean square miss of the least squares map, as a fraction of the radius of the
  // reference's shared points.
  difference: F64,
}

// Returns what the reference calls for, unless it couldn't be trusted. `warp` is the one that makes
// the fossil's landmarks symmetric.
pub fn trusted_proportions(
  warp: Warp,
  landmarks: [Landmark],
  reference: [Landmark],
  sizing: Sizing,
) -> Proportions fails Fault {
  proved require has_plane(landmarks) and identical(warp, warp_of(landmarks))

  claim if fails Fault(fault) { is_true_with(fault, landmarks, reference, sizing) }
  claim if succeeds {
    every fault: Fault { not is_true_with(fault, landmarks, reference, sizing) }
  }

  claim if succeeds {
    is_comparable(landmarks, reference)
      and identical(result.stretch, stretch_of(landmarks, reference, sizing))
      and identical(result.difference, comparison_of(landmarks, reference).difference)
      and result.shared.pairs == shared_pairs(landmarks, reference, landmarks.size)
      and result.shared.midline == shared_midline(landmarks, reference, landmarks.size)
  }

  claim if succeeds { are_enough(result.shared.pairs, result.shared.midline) }
  claim if succeeds { has_depth(overlap_of(landmarks, reference)) }
  claim if succeeds { result.stretch.is_about(warp.shear.plane) }
  claim if succeeds { keeps_limits(warp.with_stretch(result.stretch), landmarks) }

  check_lists(landmarks, reference) catch reason { fail Fault { subject: :both, reason } }
  reference_warp = trusted_warp(reference) catch reason {
    fail Fault { subject: :reference, reason }
  }

  overlap = Overlap.of(landmarks, reference).restored(warp, reference_warp)
  prove identical(overlap, overlap_of(landmarks, reference))
  check_shared(overlap)

  comparison = Comparison.of(overlap, warp.shear.plane)
  prove identical(comparison, comparison_of(landmarks, reference))
  check_comparison(comparison) catch reason { fail Fault { subject: :both, reason } }

  stretch = comparison.stretch.sized(sizing)
  check_stretched(warp.with_stretch(stretch), landmarks) catch reason {
    fail Fault { subject: :stretched, reason }
  }

  Proportions { stretch, shared: overlap.counts, difference: comparison.difference }
}

fn check_lists(landmarks: [Landmark], reference: [Landmark]) fails Refusal {
  claim if fails Refusal(reason) { is_true_of_lists(reason, landmarks, reference) }
  claim if succeeds {
    every reason: Refusal { not is_true_of_lists(reason, landmarks, reference) }
  }

  claim if succeeds { landmarks.size == reference.size }

  var at = 0
  while at < min(landmarks.size, reference.size)
      and (landmarks[at] is :pair(_)) == (reference[at] is :pair(_)) {
    at += 1
  }

  if landmarks.size != reference.size { fail :lengths_differ(at) }
  if at < landmarks.size { fail :kinds_differ(at) }
}

fn check_shared(overlap: Overlap) fails Fault {
  proved require overlap.twins.size == 2 * overlap.counts.pairs + overlap.counts.midline

  claim if fails Fault(fault) {
    fault.subject is :shared and is_true_of_overlap(fault, overlap)
  }

  claim if succeeds {
    every fault: Fault { not is_true_of_overlap(fault, overlap) }
  }

  claim if succeeds {
    has_depth(overlap) and are_enough(overlap.counts.pairs, overlap.counts.midline)
  }

  if not overlap.counts.is_enough() {
    fail Fault { subject: :shared, reason: :too_few(overlap.counts) }
  }

  ours = Spread.of(overlap.fossil_points()).thickness()
  if not (ours >= min_thickness) {
    fail Fault { subject: :shared, reason: :nearly_coplanar(ours) }
  }

  // The fossil may have been flattened, but landmarks that are low in life can't fix the stretch.
  theirs = Spread.of(overlap.reference_points()).thickness()
  if not (theirs >= min_reference_thickness) {
    fail Fault { subject: :shared, reason: :nearly_coplanar(theirs), is_low_in_reference: true }
  }
}

fn check_comparison(comparison: Comparison) fails Refusal {
  claim if fails Refusal(reason) { is_true_of_comparison(reason, comparison) }
  claim if succeeds {
    every reason: Refusal { not is_true_of_comparison(reason, comparison) }
  }

  if not (comparison.difference <= max_difference) {
    fail :too_different(Difference { fraction: comparison.difference, worst: comparison.worst })
  }

  evenness = comparison.stretch.evenness()
  if not (evenness >= min_evenness) { fail :too_uneven(evenness) }
}
