// Moves landmarks along with the mesh, and estimates those that are lost on one side.

import ./landmarks { Landmark, Mark, Pair }
import ./warp { Warp }

pub fn restored_landmark(landmark: Landmark, warp: Warp) -> Landmark {
  match landmark {
    :pair(Pair { left, right }) => :pair(Pair {
      left: restored_mark(left, right, warp),
      right: restored_mark(right, left, warp),
    })
    :midline(mark) => :midline(restored_mark(mark, :lost, warp))
  }
}

// An earlier estimate is never read. It's made again from its partner, or else it becomes lost.
// The partner is warped first, since it's only the restored skull that's symmetric.
fn restored_mark(mark: Mark, partner: Mark, warp: Warp) -> Mark {
  match (mark, partner) {
    (:observed(point), _) => :observed(warp.apply(point))
    (_, :observed(point)) => :mirrored(warp.shear.plane.mirror(warp.apply(point)))
    else => :lost
  }
}
