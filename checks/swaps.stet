// Finds a pair whose left and right were entered backward, and lets the pairs vote on which to
// name.

import ../landmarks { Landmark }
import ../refusals { Clash, Refusal }
import ../symmetry { Plane }
import ../terms/restoring {
  is_disputed, is_first_swapped, is_first_vote, is_outvoted, is_swapped, is_tie_between,
}

// Finds a pair that doesn't run from left to right. If there's no plane, none of them does.
pub fn find_swapped(landmarks: [Landmark], plane: Plane?, gap: F64) -> Size? {
  claim if result is some(at) { is_first_swapped(landmarks, at, plane, gap) }
  claim if result is none {
    every landmark in landmarks { not is_swapped(landmark, plane, gap) }
  }

  landmarks.find_where(landmark => {
    pair = landmark.observed_pair() else return false
    not (plane is some(found) and found.width(pair) > gap)
  })
}

// Gives each pair one vote on which side of the plane is the right, and names the first that isn't
// with the winners, or the first of each side if it's a tie. It's none if they all agree.
pub fn outvoted(landmarks: [Landmark], plane: Plane?, gap: F64) -> Refusal? {
  claim (result is not none) == (plane is some(found) and is_disputed(landmarks, found, gap))
  claim if result is some(refusal) and plane is some(found) {
    match refusal {
      :sides_swapped(at) => is_outvoted(landmarks, at, found, gap)
      :either_swapped(clash) => is_tie_between(landmarks, clash.first, clash.second, found, gap)
      else => false
    }
  }

  one_way = try plane
  other_way = one_way.reversed()
  ayes = landmarks.count(landmark => runs_right(landmark, one_way, gap))
  noes = landmarks.count(landmark => runs_right(landmark, other_way, gap))
  if ayes != noes {
    winner = if ayes > noes { one_way } else { other_way }
    return :sides_swapped(try find_swapped(landmarks, winner, gap))
  }

  aye = try landmarks.find_where(landmark => runs_right(landmark, one_way, gap))
  no = try landmarks.find_where(landmark => runs_right(landmark, other_way, gap))
  prove is_first_vote(landmarks, aye, one_way, gap) and is_first_vote(landmarks, no, other_way, gap)
  :either_swapped(Clash { first: min(aye, no), second: max(aye, no) })
}

fn runs_right(landmark: Landmark, plane: Plane, gap: F64) -> Bool {
  landmark.observed_pair() is some(pair) and plane.width(pair) > gap
}
