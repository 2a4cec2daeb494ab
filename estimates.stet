// Moves landmarks along with the mesh, and estimates those that are lost on one side.

import ./landmarks { Landmark, Mark, Pair }
import ./terms/marks {
  is_estimated_by_mirroring, is_finite_landmark, is_finite_mark, is_labeled_honestly,
  is_seen_midline, is_whole_pair,
}
import ./terms/restoring { is_usable_landmark, is_usable_mark }
import ./warp { Warp }

// Each point that was observed is now exactly where the warp takes a vertex that was there.
pub spec fn is_carried(warp: Warp, before: Landmark, after: Landmark) -> Bool {
  match (before, after) {
    (:pair(was), :pair(now)) =>
      is_mark_carried(warp, was.left, now.left) and is_mark_carried(warp, was.right, now.right)
    (:midline(was), :midline(now)) => is_mark_carried(warp, was, now)
    else => false
  }
}

spec fn is_mark_carried(warp: Warp, was: Mark, now: Mark) -> Bool {
  :observed(from) = was else return true
  now is :observed(to) and identical(to, warp.apply(from))
}

pub fn restored_landmark(landmark: Landmark, warp: Warp) -> Landmark {
  claim is_labeled_honestly(landmark, result)
  claim is_carried(warp, landmark, result)
  claim is_estimated_by_mirroring(result, warp.shear.plane)
  claim if warp.is_bounded() and is_usable_landmark(landmark) { is_finite_landmark(result) }

  match landmark {
    :pair(Pair { left, right }) => :pair(Pair {
      left: restored_mark(left, right, warp),
      right: restored_mark(right, left, warp),
    })
    :midline(mark) => :midline(restored_mark(mark, :lost, warp))
  }
}

pub proof fn restoring_keeps_counts(landmarks: [Landmark], warp: Warp) {
  spec restored = landmarks.map(landmark => restored_landmark(landmark, warp))

  claim restored.count(is_whole_pair) == landmarks.count(is_whole_pair)
  claim restored.count(is_seen_midline) == landmarks.count(is_seen_midline)

  if landmarks.size > 0 {
    restoring_keeps_counts(landmarks[..landmarks.size - 1], warp)
  }
}

// An earlier estimate is never read. It's made again from its partner, or else it becomes lost.
// The partner is warped first, since it's only the restored skull that's symmetric.
fn restored_mark(mark: Mark, partner: Mark, warp: Warp) -> Mark {
  claim if warp.is_bounded() and is_usable_mark(mark) and is_usable_mark(partner) {
    is_finite_mark(result)
  }

  match (mark, partner) {
    (:observed(point), _) => :observed(warp.apply(point))
    (_, :observed(point)) => :mirrored(warp.shear.plane.mirror(warp.apply(point)))
    else => :lost
  }
}
