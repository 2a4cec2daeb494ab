// The terms that the library's claims use. They're written from NOTES.md, and call none of the
// code.

import ./landmarks { Landmark, Mark, Pair }

pub spec fn is_whole_pair(landmark: Landmark) -> Bool {
  landmark is :pair(Pair { left: :observed(_), right: :observed(_) })
}

pub spec fn is_seen_midline(landmark: Landmark) -> Bool { landmark is :midline(:observed(_)) }

pub spec fn is_evidence(landmark: Landmark) -> Bool {
  is_whole_pair(landmark) or is_seen_midline(landmark)
}

pub spec fn has_enough(landmarks: [Landmark]) -> Bool {
  pairs = landmarks.count(is_whole_pair)
  pairs >= 2 and pairs + landmarks.count(is_seen_midline) >= 4
}

// A mark is observed afterward exactly if it was before. Otherwise it's mirrored if its partner was
// observed, and lost if not.
pub spec fn is_labeled_honestly(before: Landmark, after: Landmark) -> Bool {
  match (before, after) {
    (:pair(was), :pair(now)) => has_right_label(now.left, was.left, was.right)
      and has_right_label(now.right, was.right, was.left)
    (:midline(was), :midline(now)) => has_right_label(now, was, :lost)
    else => false
  }
}

spec fn has_right_label(now: Mark, was: Mark, partner: Mark) -> Bool {
  match now {
    :observed(_) => was is :observed(_)
    :mirrored(_) => was is not :observed(_) and partner is :observed(_)
    :lost => was is not :observed(_) and partner is not :observed(_)
  }
}
