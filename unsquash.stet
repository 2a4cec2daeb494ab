// Restores the symmetry of a distorted skull from its landmarks, and its proportions from a
// reference's. Several markings of a skull can be averaged first. A claim that's about one of
// the rules in NOTES.md gives its number.

import ./checks/markings { check_markings }
import ./checks/reference { Proportions, trusted_proportions }
import ./checks/skull { check_mesh, trusted_warp }
import ./estimates { is_carried, restored_landmark }
import ./landmarks { Counts, Evidence, Landmark, Point }
import ./mean { Average, Side, mean_mark }
import ./mesh { find_fold, is_warped, warp_mesh }
import ./refusals { Fault, Refusal }
import ./stretch { Sizing }
import ./symmetry { Plane }
import ./terms/averaging {
  can_be_averaged, has_true_scatter, is_among, is_like, is_true_of_markings, mark_at, marked_places,
  names_the_worst, stays_put,
}
import ./terms/marks {
  are_enough, has_enough, is_estimated_by_mirroring, is_finite, is_finite_landmark,
  is_labeled_honestly, is_on_wrong_side, is_seen_midline, is_symmetric, is_whole_pair,
  shared_midline, shared_pairs,
}
import ./terms/restoring {
  all_restored, has_swapped, is_thick_enough, is_true_of, is_usable, radius_of, warp_of,
}
import ./terms/stretching {
  comparison_of, has_depth, has_overlap, is_comparable, is_true_with, overlap_of, stretch_of,
}
import ./warp { Warp, stretch_comes_last }

// What a restoration found. Lengths are in the mesh's own units.
pub data Fit {
  // The restored skull is symmetric about this.
  plane: Plane,
  // How far the pairs were from square to the plane, overall.
  shear_degrees: F64,
  // The root mean square of how far the spline moved the evidence, once the shear was undone.
  bend: F64,
  // Roughly what the skull's volume was multiplied by. Well under 1 calls for more landmarks.
  volume_ratio: F64,
  // The landmarks that the fit rests on.
  evidence: Counts,
}

// Moves each vertex to its restored position, and writes how far it went at the same index of
// `moved`. The landmarks move with the mesh, and a pair that has only one observed side gets the
// other as `mirrored`. If it refuses, it changes nothing.
export fn restore(edit vertices: [Point], edit moved: [F64], edit landmarks: [Landmark]) -> Fit
    fails Refusal {
  // Every call ends in a restoration or a refusal, so a mesh is never left half written.
  claim never panics
  claim terminates

  // Rule 1: a refusal changes nothing.
  claim if fails {
    identical(vertices, old vertices)
      and identical(moved, old moved)
      and identical(landmarks, old landmarks)
  }

  // Rule 2: too few landmarks are refused, and so are ones that are nearly coplanar, either before
  // or after restoration.
  claim if not has_enough(old landmarks) { fails }
  claim if succeeds { is_thick_enough(old landmarks) }
  claim if succeeds { is_thick_enough(landmarks) }

  // A swapped pair is refused, however the vote on which to name comes out.
  claim if has_swapped(old landmarks) { fails }

  // It refuses only for a reason that's true, and whenever there is one.
  claim if fails Refusal(refusal) { is_true_of(refusal, old vertices, old moved, old landmarks) }
  claim if succeeds {
    every refusal: Refusal {
      not is_true_of(refusal, old vertices, old moved, old landmarks)
    }
  }

  // Rule 3: every estimate is labeled as one.
  claim if succeeds {
    every i in 0..landmarks.size { is_labeled_honestly((old landmarks)[i], landmarks[i]) }
  }

  // Rules 4 and 5: the fit comes from the evidence alone. Each vertex is warped by it in its own
  // place, and the distance beside it is how far it went.
  claim if succeeds {
    warp = warp_of(old landmarks)
    identical(result, Fit.of(warp, Evidence.of(old landmarks)))
      and every i in 0..vertices.size { is_warped(warp, (old vertices)[i], vertices[i], moved[i]) }
  }

  // Rule 8: that warp turns the bone inside out at none of the vertices.
  claim if succeeds {
    warp = warp_of(old landmarks)
    every vertex in old vertices { warp.volume_ratio_at(vertex) > 0.0 }
  }

  // The figures that it reports are that warp's.
  claim if succeeds { is_report_of(result, warp_of(old landmarks), old landmarks) }

  // Rule 9: observed landmarks move by that warp too, and each estimate mirrors its restored
  // partner.
  claim if succeeds {
    warp = warp_of(old landmarks)
    every i in 0..landmarks.size { is_carried(warp, (old landmarks)[i], landmarks[i]) }
  }

  claim if succeeds {
    every landmark in landmarks { is_estimated_by_mirroring(landmark, result.plane) }
  }

  // The claims that mirror in the reported plane only mean that if its normal has length 1.
  claim if succeeds { (result.plane.normal.length_squared() - 1.0).abs() <= 1e-12 }

  // Rule 6: the landmarks end up symmetric, to within a ten-thousandth of their radius.
  claim if succeeds {
    radius = radius_of(old landmarks)
    every landmark in landmarks { is_symmetric(landmark, result.plane, radius * 1e-4) }
  }

  // Rule 9: no estimate mirrors a point that's on the wrong side by over 1% of that radius.
  claim if succeeds {
    radius = radius_of(old landmarks)
    every landmark in landmarks { not is_on_wrong_side(landmark, result.plane, radius * 0.01) }
  }

  // Rule 7: no position that it writes is a NaN or an infinity.
  claim if succeeds {
    every vertex in vertices { is_finite(vertex) }
  }

  claim if succeeds {
    every landmark in landmarks { is_finite_landmark(landmark) }
  }

  warp = checked_warp(vertices, moved, landmarks)
  fit = Fit.of(warp, Evidence.of(landmarks))
  warp_skull(warp, edit vertices, edit moved, edit landmarks)
  fit
}

// What a restoration with a reference found. `fit` is just what it would be without one.
pub data ReferenceFit { fit: Fit, proportions: Proportions }

// Restores the skull as `restore` does, and then stretches it to the proportions of `reference`,
// which has the same anatomical point at each position as `landmarks`. Each distance is from where
// its vertex began to where it ends. If it refuses, it changes nothing.
export fn restore_with_reference(
  edit vertices: [Point],
  edit moved: [F64],
  edit landmarks: [Landmark],
  reference: [Landmark],
  sizing: Sizing,
) -> ReferenceFit fails Fault {
  claim never panics
  claim terminates

  // Rule 1: a refusal changes nothing.
  claim if fails {
    identical(vertices, old vertices)
      and identical(moved, old moved)
      and identical(landmarks, old landmarks)
  }

  // It refuses only for a reason that's true of its subject, and whenever there is one. The
  // fossil's own faults come first.
  claim if fails Fault(fault) {
    if fault.subject is :fossil {
      is_true_of(fault.reason, old vertices, old moved, old landmarks)
    } else {
      is_true_with(fault, old landmarks, reference, sizing)
    }
  }

  claim if not (fails Fault { subject: :fossil, .. }) {
    every refusal: Refusal {
      not is_true_of(refusal, old vertices, old moved, old landmarks)
    }
  }

  claim if succeeds {
    every fault: Fault { not is_true_with(fault, old landmarks, reference, sizing) }
  }

  // Rule 2: no stretch rests on too few landmarks, in either skull or between them.
  claim if succeeds {
    has_enough(old landmarks)
      and has_enough(reference)
      and are_enough(result.proportions.shared.pairs, result.proportions.shared.midline)
  }

  // Rule 2: nor does one rest on shared landmarks that are too low.
  claim if succeeds {
    has_overlap(old landmarks, reference) and has_depth(overlap_of(old landmarks, reference))
  }

  // Rule 4: `fit` is what `restore` reports, and the rest comes from the shared evidence.
  claim if succeeds {
    identical(result.fit, Fit.of(warp_of(old landmarks), Evidence.of(old landmarks)))
  }

  claim if succeeds {
    Proportions { stretch, shared, difference } = result.proportions
    is_comparable(old landmarks, reference)
      and identical(stretch, stretch_of(old landmarks, reference, sizing))
      and identical(difference, comparison_of(old landmarks, reference).difference)
      and shared.pairs == shared_pairs(old landmarks, reference, reference.size)
      and shared.midline == shared_midline(old landmarks, reference, reference.size)
  }

  // Rules 5 and 10: each vertex is where the reported stretch takes the point that `restore` would
  // have written, and its distance is from where it began.
  claim if succeeds {
    warp = warp_of(old landmarks)
    every i in 0..vertices.size {
      identical(vertices[i], result.proportions.stretch.apply(warp.apply((old vertices)[i])))
        and identical(moved[i], (vertices[i] - (old vertices)[i]).length())
    }
  }

  // Rule 10: that stretch is about the plane's point, and its first direction is the normal.
  claim if succeeds {
    result.proportions.stretch.is_about(result.fit.plane)
      and (result.fit.plane.normal.length_squared() - 1.0).abs() <= 1e-12
  }

  // Rule 8: neither the warp nor the stretch turns the bone inside out at a vertex.
  claim if succeeds {
    warp = warp_of(old landmarks)
    every vertex in old vertices { warp.volume_ratio_at(vertex) > 0.0 }
  }

  claim if succeeds {
    stretch = result.proportions.stretch
    stretch.across.factor > 0.0 and stretch.greater.factor > 0.0 and stretch.lesser.factor > 0.0
  }

  // Rules 3 and 9: the landmarks move as the mesh does, and each estimate is labeled and mirrors
  // its partner's final position.
  claim if succeeds {
    warp = warp_of(old landmarks).with_stretch(result.proportions.stretch)
    every i in 0..landmarks.size {
      is_carried(warp, (old landmarks)[i], landmarks[i])
        and is_labeled_honestly((old landmarks)[i], landmarks[i])
        and is_estimated_by_mirroring(landmarks[i], result.fit.plane)
    }
  }

  // Rules 2, 6 and 9: the final landmarks meet the limits of `restore`, by the same radius.
  claim if succeeds { is_thick_enough(landmarks) }
  claim if succeeds {
    radius = radius_of(old landmarks)
    every landmark in landmarks {
      is_symmetric(landmark, result.fit.plane, radius * 1e-4)
        and not is_on_wrong_side(landmark, result.fit.plane, radius * 0.01)
    }
  }

  // Rule 7: no position that it writes is a NaN or an infinity.
  claim if succeeds {
    every vertex in vertices { is_finite(vertex) }
  }

  claim if succeeds {
    every landmark in landmarks { is_finite_landmark(landmark) }
  }

  warp = checked_warp(vertices, moved, landmarks) catch reason {
    fail Fault { subject: :fossil, reason }
  }

  proportions = trusted_proportions(warp, landmarks, reference, sizing)
  fit = Fit.of(warp, Evidence.of(landmarks))
  warp_skull(warp.with_stretch(proportions.stretch), edit vertices, edit moved, edit landmarks)
  prove every i in 0..vertices.size {
    identical(vertices[i], proportions.stretch.apply(warp.apply((old vertices)[i])))
  } by {
    stretch_comes_last(warp, proportions.stretch, (old vertices)[i])
  }

  ReferenceFit { fit, proportions }
}

// Returns the warp that makes the skull symmetric, unless the mesh or the landmarks are refused.
fn checked_warp(vertices: [Point], moved: [F64], landmarks: [Landmark]) -> Warp fails Refusal {
  check_mesh(vertices, moved)
  warp = trusted_warp(landmarks)
  if find_fold(warp, vertices) is some(index) { fail :fold(index) }
  warp
}

fn warp_skull(warp: Warp, edit vertices: [Point], edit moved: [F64], edit landmarks: [Landmark]) {
  proved require moved.size == vertices.size and warp.is_bounded()
  proved require every vertex in vertices { is_usable(vertex) }

  claim identical(landmarks, all_restored(warp, old landmarks))
  claim every i in 0..vertices.size { is_warped(warp, (old vertices)[i], vertices[i], moved[i]) }
  claim every vertex in vertices { is_finite(vertex) }

  warp_mesh(warp, edit vertices, edit moved)
  for edit landmark in landmarks { landmark = restored_landmark(landmark, warp) }
}

spec fn is_report_of(fit: Fit, warp: Warp, landmarks: [Landmark]) -> Bool {
  identical(fit.plane, warp.shear.plane)
    and identical(fit.shear_degrees, warp.shear.degrees())
    and identical(fit.bend, warp.bend())
    and identical(fit.volume_ratio, warp.spline.volume_ratio())
    and fit.evidence.pairs == landmarks.count(is_whole_pair)
    and fit.evidence.midline == landmarks.count(is_seen_midline)
}

// Returns the mean of several markings of one skull, which have the same anatomical point at each
// position. Only what's `observed` counts as marked, and nothing is aligned first.
export fn average(markings: [List<Landmark>]) -> Average fails Fault {
  claim never panics
  claim terminates

  // It refuses just when there's a fault, and names the first.
  claim succeeds == can_be_averaged(markings)
  claim if fails Fault(fault) {
    fault.subject is :markings and is_true_of_markings(fault.reason, markings)
  }

  // The mean has its pairs where the markings do, and no coordinate that restoring would refuse.
  claim if succeeds { is_like(result.landmarks, markings[0]) }

  // Rule 13: a pair is whole in the mean only if some marking observed both its sides.
  claim if succeeds {
    every at in 0..result.landmarks.size {
      if is_whole_pair(result.landmarks[at]) {
        any marking in markings { is_whole_pair(marking[at]) }
      }
    }
  }

  // Rules 4 and 12: each point comes from the places where it was observed, and from nothing else.
  // It never strays outside them, and if they're all the same, it's exactly there.
  claim if succeeds {
    every at in 0..result.landmarks.size {
      every side: Side {
        (mark, places) = (mark_at(result.landmarks, at, side), marked_places(markings, at, side))
        identical(mark, mean_mark(places)) and is_among(mark, places) and stays_put(mark, places)
      }
    }
  }

  // Rule 4: the scatter is the greatest distance from one of those places to its mean.
  claim if succeeds {
    has_true_scatter(result, markings) and names_the_worst(result, markings)
  }

  check_markings(markings) catch reason { fail Fault { subject: :markings, reason } }
  Average.of(markings)
}

// Explains a refusal in English.
export fn explain(refusal: Refusal) -> Text { "{refusal}" }

// The same, for a restoration with a reference, or an average.
export fn explain_fault(fault: Fault) -> Text { "{fault}" }

fn Fit.of(warp: Warp, evidence: Evidence) -> Fit {
  Fit {
    plane: warp.shear.plane,
    shear_degrees: warp.shear.degrees(),
    bend: warp.bend(),
    volume_ratio: warp.spline.volume_ratio(),
    evidence: evidence.counts(),
  }
}
