// The terms of the claims about averaging. They're written from NOTES.md and README.md, and call
// none of the code but `distance`, which is only tested.

import ../landmarks { Landmark, Mark, Point }
import ../mean { Average, Side, distance }
import ../refusals { Entry, Refusal }
import ./marks { is_same_kind }
import ./restoring { is_usable_landmark }

pub spec fn can_be_averaged(markings: [List<Landmark>]) -> Bool {
  are_alike(markings) and every at in 0..markings[0].size { not is_split(markings, at) }
}

// There's a marking, and none has a fault of its own.
pub spec fn are_alike(markings: [List<Landmark>]) -> Bool {
  markings.size > 0 and every marking in markings { is_like(marking, markings[0]) }
}

pub spec fn is_like(marking: [Landmark], first: [Landmark]) -> Bool {
  marking.size == first.size and every at in 0..first.size { is_sound_at(marking, first, at) }
}

pub spec fn is_sound_at(marking: [Landmark], first: [Landmark], at: Int) -> Bool {
  0 <= at < min(marking.size, first.size)
    and is_same_kind(marking[at], first[at])
    and is_usable_landmark(marking[at])
}

// Each side is observed in some marking, but no marking has both.
pub spec fn is_split(markings: [List<Landmark>], at: Int) -> Bool {
  (any marking in markings { is_seen(marking, at, :left) })
    and (any marking in markings { is_seen(marking, at, :right) })
    and not any marking in markings { is_seen(marking, at, :left) and is_seen(marking, at, :right) }
}

spec fn is_seen(marking: [Landmark], at: Int, side: Side) -> Bool {
  mark_at(marking, at, side) is :observed(_)
}

// Whether the fault that a refusal names is there, and is the first.
pub spec fn is_true_of_markings(reason: Refusal, markings: [List<Landmark>]) -> Bool {
  match reason {
    :no_markings => markings.size == 0
    :marking_length(entry) => is_sound_before(markings, entry)
      and markings[entry.marking].size != markings[0].size
      and entry.landmark == min(markings[entry.marking].size, markings[0].size)
    :marking_kind(entry) => is_sound_before(markings, entry)
      and entry.landmark < min(markings[entry.marking].size, markings[0].size)
      and not is_same_kind(markings[entry.marking][entry.landmark], markings[0][entry.landmark])
    :marking_coordinate(entry) => is_sound_before(markings, entry)
      and entry.landmark < markings[entry.marking].size
      and not is_usable_landmark(markings[entry.marking][entry.landmark])
    :split_pair(at) => are_alike(markings)
      and is_split(markings, at)
      and every before in 0..at { not is_split(markings, before) }
    else => false
  }
}

spec fn is_sound_before(markings: [List<Landmark>], entry: Entry) -> Bool {
  entry.marking < markings.size
    and (every before in 0..entry.marking { is_like(markings[before], markings[0]) })
    and every at in 0..entry.landmark { is_sound_at(markings[entry.marking], markings[0], at) }
}

// What a list has for one point. It's lost if the list has no such point.
pub spec fn mark_at(landmarks: [Landmark], at: Int, side: Side) -> Mark {
  if not (0 <= at < landmarks.size) { return :lost }
  mark_on(landmarks[at], side)
}

pub spec fn mark_on(landmark: Landmark, side: Side) -> Mark {
  match (landmark, side) {
    (:pair(pair), :left) => pair.left
    (:pair(pair), :right) => pair.right
    (:midline(mark), :midline) => mark
    else => :lost
  }
}

// Where one point was observed, once for each marking that has it.
pub spec fn marked_places(markings: [List<Landmark>], at: Int, side: Side) -> [Point] {
  markings.filter_map(marking => if mark_at(marking, at, side) is :observed(place) {
    place
  } else {
    none
  })
}

// It's lost if there are no places, and otherwise it's observed, in the box that just holds them.
pub spec fn is_among(mark: Mark, places: [Point]) -> Bool {
  match mark {
    :lost => places.size == 0
    :mirrored(_) => false
    :observed(point) => is_between(point.x, places.map(place => place.x))
      and is_between(point.y, places.map(place => place.y))
      and is_between(point.z, places.map(place => place.z))
  }
}

pub spec fn is_between(value: F64, values: [F64]) -> Bool {
  (any low in values { low <= value }) and any high in values { value <= high }
}

// If the places are all the same, the mark is observed there, to the bit.
pub spec fn stays_put(mark: Mark, places: [Point]) -> Bool {
  if places.size > 0 and every place in places { identical(place, places[0]) } {
    mark is :observed(point) and identical(point, places[0])
  } else {
    true
  }
}

// Whether a place that's marked at this position is at least `limit` from the same side of `mean`.
pub spec fn strays(markings: [List<Landmark>], at: Int, mean: Landmark, limit: F64) -> Bool {
  any side: Side {
    mark_on(mean, side) is :observed(center)
      and any place in marked_places(markings, at, side) { distance(place, center) >= limit }
  }
}

// Some place is as far from its mean as the scatter, unless that's 0, and none is further.
pub spec fn has_true_scatter(found: Average, markings: [List<Landmark>]) -> Bool {
  found.scatter >= 0.0 and every limit: F64 {
    if limit > 0.0 {
      (found.scatter >= limit)
        == any at in 0..found.landmarks.size { strays(markings, at, found.landmarks[at], limit) }
    }
  }
}

// It names the first landmark that's within a millionth of the scatter, or none if that's 0.
// `tied` doesn't round to 0 even for the least float, as a test shows, but the prover can't tell.
pub spec fn names_the_worst(found: Average, markings: [List<Landmark>]) -> Bool {
  worst = found.worst else return found.scatter == 0.0
  tied = found.scatter * (1.0 - 1e-6)
  found.scatter > 0.0
    and worst < found.landmarks.size
    and (tied <= 0.0 or strays(markings, worst, found.landmarks[worst], tied))
    and every at in 0..worst { not strays(markings, at, found.landmarks[at], tied) }
}
