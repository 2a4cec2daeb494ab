// Decides whether several markings of one skull can be averaged, and says where if they can't.

import ./averaging { can_be_averaged, is_true_of_markings }
import ./landmarks { Landmark }
import ./refusals { Entry, Refusal, is_in_range }

// Refuses the first marking that has a fault, for the first fault in it.
pub fn check_markings(markings: [List<Landmark>]) fails Refusal {
  claim succeeds == can_be_averaged(markings)
  claim if fails Refusal(reason) { is_true_of_markings(reason, markings) }

  if markings.is_empty() { fail :no_markings }

  first = markings[0]
  for index, marking in markings {
    for at in 0..max(first.size, marking.size) {
      entry = Entry { marking: index, landmark: at }
      if at >= min(first.size, marking.size) { fail :marking_length(entry) }
      if (marking[at] is :pair(_)) != (first[at] is :pair(_)) { fail :marking_kind(entry) }
      if not marking[at].observed_points().all(is_in_range) { fail :marking_coordinate(entry) }
    }
  }
}
