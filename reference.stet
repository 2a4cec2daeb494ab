// Decides whether a reference can lend a fossil its proportions, and says whose fault it is if not.

import ./landmarks { Counts, Landmark, Point }
import ./overlap { Overlap }
import ./proportions { Comparison }
import ./refusals {
  Difference, Refusal, check_stretched, max_difference, min_evenness, min_thickness, trusted_warp,
}
import ./rules { has_enough }
import ./spread { Spread }
import ./stretch { Sizing, Stretch }
import ./warp { Warp }

// What a refusal is about.
pub type Subject =
  // The mesh or its landmarks, which would be refused without a reference too.
  | fossil
  // The reference, which would be refused alone.
  | reference
  // The two together: their lists don't match, or their shapes are too far apart.
  | both
  // The landmarks that are evidence in both, which are too few or nearly coplanar.
  | shared
  // The stretched result, which is imprecise, flat, or has a surviving half on the wrong side.
  | stretched

pub data Fault { subject: Subject, reason: Refusal }

// What a reference lent to a restoration.
pub data Proportions {
  // This was applied to the symmetric skull.
  stretch: Stretch,
  // The landmarks that it was fitted to, which are evidence in both skulls.
  shared: Counts,
  // The root mean square miss of the least squares map, as a fraction of the radius of the
  // reference's shared points.
  difference: F64,
}

// Returns what the reference calls for, unless it couldn't be trusted. `warp` is the one that makes
// the fossil's landmarks symmetric.
pub fn trusted_proportions(
  warp: Warp,
  landmarks: [Landmark],
  reference: [Landmark],
  sizing: Sizing,
) -> Proportions fails Fault {
  proved require has_enough(landmarks)

  check_lists(landmarks, reference) catch reason { fail Fault { subject: :both, reason } }
  reference_warp = trusted_warp(reference) catch reason {
    fail Fault { subject: :reference, reason }
  }

  overlap = Overlap.of(landmarks, reference).restored(warp, reference_warp)
  check_shared(overlap) catch reason { fail Fault { subject: :shared, reason } }

  comparison = Comparison.of(overlap, warp.shear.plane)
  check_comparison(comparison) catch reason { fail Fault { subject: :both, reason } }

  stretch = comparison.stretch.sized(sizing)
  check_stretched(warp.with_stretch(stretch), landmarks) catch reason {
    fail Fault { subject: :stretched, reason }
  }

  Proportions { stretch, shared: overlap.counts, difference: comparison.difference }
}

fn check_lists(landmarks: [Landmark], reference: [Landmark]) fails Refusal {
  var at = 0
  while at < min(landmarks.size, reference.size)
      and (landmarks[at] is :pair(_)) == (reference[at] is :pair(_)) {
    at += 1
  }

  if landmarks.size != reference.size { fail :lengths_differ(at) }
  if at < landmarks.size { fail :kinds_differ(at) }
}

fn check_shared(overlap: Overlap) fails Refusal {
  if not overlap.counts.is_enough() { fail :too_few(overlap.counts) }
  check_thickness(overlap.fossil_points())
  check_thickness(overlap.reference_points())
}

fn check_thickness(points: [Point]) fails Refusal {
  thickness = Spread.of(points).thickness()
  if not (thickness >= min_thickness) { fail :nearly_coplanar(thickness) }
}

fn check_comparison(comparison: Comparison) fails Refusal {
  if not (comparison.difference <= max_difference) {
    fail :too_different(Difference { fraction: comparison.difference, worst: comparison.worst })
  }

  evenness = comparison.stretch.evenness()
  if not (evenness >= min_evenness) { fail :too_uneven(evenness) }
}

Fault is Shown {
  fn text(self) -> Text {
    match @subject {
      :fossil | :both => "{@reason}"
      :reference => "the reference is refused: {@reason}"
      :shared => "the landmarks that the two skulls share are refused: {@reason}"
      :stretched => "the stretched result is refused: {@reason}"
    }
  }
}
