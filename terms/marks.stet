// What the claims mean by evidence, a label, symmetry and so on. These terms are written from
// NOTES.md and README.md, and call none of the code.

import ../landmarks { Landmark, Mark, Pair, Point }
import ../symmetry { Plane }

pub spec fn is_whole_pair(landmark: Landmark) -> Bool {
  landmark is :pair(Pair { left: :observed(_), right: :observed(_) })
}

pub spec fn is_seen_midline(landmark: Landmark) -> Bool { landmark is :midline(:observed(_)) }

pub spec fn is_evidence(landmark: Landmark) -> Bool {
  is_whole_pair(landmark) or is_seen_midline(landmark)
}

pub spec fn is_same_kind(one: Landmark, other: Landmark) -> Bool {
  (one, other) is (:pair(_), :pair(_)) | (:midline(_), :midline(_))
}

// A landmark's points, if it counts as evidence.
pub spec fn points_of(landmark: Landmark) -> [Point] {
  match landmark {
    :pair(Pair { left: :observed(left), right: :observed(right) }) => [left, right]
    :midline(:observed(point)) => [point]
    else => []
  }
}

// Both sides of each whole pair, and then the observed midline points.
pub spec fn evidence_points(landmarks: [Landmark]) -> [Point] {
  landmarks.filter(is_whole_pair).flat_map(points_of)
    + landmarks.filter(is_seen_midline).flat_map(points_of)
}

// It's the same limit for a fossil, a reference, and what they share.
pub spec fn are_enough(pairs: Int, midline: Int) -> Bool { pairs >= 2 and pairs + midline >= 5 }

pub spec fn has_enough(landmarks: [Landmark]) -> Bool {
  are_enough(landmarks.count(is_whole_pair), landmarks.count(is_seen_midline))
}

// How many of the first `count` positions have a whole pair in both lists.
pub spec fn shared_pairs(fossil: [Landmark], reference: [Landmark], count: Int) -> Int {
  require 0 <= count <= min(fossil.size, reference.size)

  range_list(0, count).count(at => is_whole_pair(fossil[at]) and is_whole_pair(reference[at]))
}

pub spec fn shared_midline(fossil: [Landmark], reference: [Landmark], count: Int) -> Int {
  require 0 <= count <= min(fossil.size, reference.size)

  range_list(0, count).count(at => is_seen_midline(fossil[at]) and is_seen_midline(reference[at]))
}

// A mark is observed afterward exactly if it was before. Otherwise it's mirrored if its partner was
// observed, and lost if not.
pub spec fn is_labeled_honestly(before: Landmark, after: Landmark) -> Bool {
  match (before, after) {
    (:pair(was), :pair(now)) => has_right_label(now.left, was.left, was.right)
      and has_right_label(now.right, was.right, was.left)
    (:midline(was), :midline(now)) => has_right_label(now, was, :lost)
    else => false
  }
}

spec fn has_right_label(now: Mark, was: Mark, partner: Mark) -> Bool {
  match now {
    :observed(_) => was is :observed(_)
    :mirrored(_) => was is not :observed(_) and partner is :observed(_)
    :lost => was is not :observed(_) and partner is not :observed(_)
  }
}

spec fn height_above(plane: Plane, point: Point) -> F64 { (point - plane.point).dot(plane.normal) }

// If either side is an estimate, it's exactly the mirror image of the other.
pub spec fn is_estimated_by_mirroring(landmark: Landmark, plane: Plane) -> Bool {
  match landmark {
    :pair(Pair { left: :mirrored(estimate), right: :observed(partner) })
      | :pair(Pair { left: :observed(partner), right: :mirrored(estimate) }) =>
        identical(estimate, partner - plane.normal * (2.0 * height_above(plane, partner)))
    else => true
  }
}

// A whole pair's sides are mirror images, and an observed midline point is on the plane.
pub spec fn is_symmetric(landmark: Landmark, plane: Plane, tolerance: F64) -> Bool {
  opaque

  match landmark {
    :pair(Pair { left: :observed(left), right: :observed(right) }) =>
      (right - left + plane.normal * (2.0 * height_above(plane, left))).length() <= tolerance
    :midline(:observed(point)) => height_above(plane, point).abs() <= tolerance
    else => true
  }
}

// A pair has only one observed side, which is more than `margin` into the other half of the skull.
pub spec fn is_on_wrong_side(landmark: Landmark, plane: Plane, margin: F64) -> Bool {
  opaque

  landmark is :pair(pair)
    and not is_whole_pair(landmark)
    and ((pair.left is :observed(left) and height_above(plane, left) > margin)
      or (pair.right is :observed(right) and height_above(plane, right) < -margin))
}

pub spec fn is_finite(point: Point) -> Bool {
  point.x.is_finite() and point.y.is_finite() and point.z.is_finite()
}

pub spec fn is_finite_landmark(landmark: Landmark) -> Bool {
  match landmark {
    :pair(pair) => is_finite_mark(pair.left) and is_finite_mark(pair.right)
    :midline(mark) => is_finite_mark(mark)
  }
}

pub spec fn is_finite_mark(mark: Mark) -> Bool {
  match mark {
    :observed(point) | :mirrored(point) => is_finite(point)
    :lost => true
  }
}
