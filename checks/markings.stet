// Decides whether several markings of one skull can be averaged, and says where if they can't.

import ../landmarks { Landmark, Pair, is_in_range }
import ../refusals { Entry, Refusal }
import ../terms/averaging { are_alike, can_be_averaged, is_split, is_true_of_markings }

// Refuses a marking that has a fault, or else the first pair that only averaging would make whole.
pub fn check_markings(markings: [List<Landmark>]) fails Refusal {
  claim succeeds == can_be_averaged(markings)
  claim if fails Refusal(reason) { is_true_of_markings(reason, markings) }

  check_alike(markings)
  for at in 0..markings[0].size {
    if has_halves_apart(markings, at) { fail :split_pair(at) }
  }
}

// Refuses the first marking that has a fault, for the first fault in it.
fn check_alike(markings: [List<Landmark>]) fails Refusal {
  claim succeeds == are_alike(markings)
  claim if fails Refusal(reason) { is_true_of_markings(reason, markings) }

  if markings.is_empty() { fail :no_markings }

  first = markings[0]
  for index, marking in markings {
    for at in 0..max(first.size, marking.size) {
      entry = Entry { marking: index, landmark: at }
      if at >= min(first.size, marking.size) { fail :marking_length(entry) }
      if (marking[at] is :pair(_)) != (first[at] is :pair(_)) { fail :marking_kind(entry) }
      if not marking[at].observed_points().all(is_in_range) { fail :marking_coordinate(entry) }
    }
  }
}

fn has_halves_apart(markings: [List<Landmark>], at: Size) -> Bool {
  proved require every marking in markings { at < marking.size }

  claim result == is_split(markings, at)

  not markings.any(marking => marking[at].observed_pair() is not none)
    and markings.any(marking => marking[at] is :pair(Pair { left: :observed(_), .. }))
    and markings.any(marking => marking[at] is :pair(Pair { right: :observed(_), .. }))
}
