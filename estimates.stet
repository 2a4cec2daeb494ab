// Moves landmarks along with the mesh, and estimates those that are lost on one side.

import ./landmarks { Landmark, Mark, Pair }
import ./warp { Warp }

// Each point that was observed is now exactly where the warp takes a vertex that was there.
pub spec fn is_carried(warp: Warp, before: Landmark, after: Landmark) -> Bool {
  match (before, after) {
    (:pair(was), :pair(now)) =>
      is_mark_carried(warp, was.left, now.left) and is_mark_carried(warp, was.right, now.right)
    (:midline(was), :midline(now)) => is_mark_carried(warp, was, now)
    else => false
  }
}

spec fn is_mark_carried(warp: Warp, was: Mark, now: Mark) -> Bool {
  :observed(from) = was else return true
  now is :observed(to) and identical(to, warp.apply(from))
}

pub fn restored_landmark(landmark: Landmark, warp: Warp) -> Landmark {
  match landmark {
    :pair(Pair { left, right }) => :pair(Pair {
      left: restored_mark(left, right, warp),
      right: restored_mark(right, left, warp),
    })
    :midline(mark) => :midline(restored_mark(mark, :lost, warp))
  }
}

// An earlier estimate is never read. It's made again from its partner, or else it becomes lost.
// The partner is warped first, since it's only the restored skull that's symmetric.
fn restored_mark(mark: Mark, partner: Mark, warp: Warp) -> Mark {
  match (mark, partner) {
    (:observed(point), _) => :observed(warp.apply(point))
    (_, :observed(point)) => :mirrored(warp.shear.plane.mirror(warp.apply(point)))
    else => :lost
  }
}
