// The ways in which any of the library's calls can refuse. checks/ decides on them, and
// messages.stet puts them into English. A viewer sees each case's position as its number, so a new
// one goes at the end.

import ./landmarks { Counts }
import ./messages { fault_message, refusal_message }

// Two positions in the list of landmarks, in order. They're equal if a pair's own two sides
// coincide.
pub data Clash { first: Size, second: Size }

// How far a reference is from any stretch of the fossil, as a fraction of its radius, and the
// position of the landmark that's missed by the most.
pub data Difference { fraction: F64, worst: Size }

// One of several markings, and a position in it.
pub data Entry { marking: Size, landmark: Size }

// A position in one of the caller's lists counts from 0.
pub type Refusal =
  // The list of distances isn't as long as the list of vertices.
  | sizes_differ
  // The vertex at this position has a coordinate that's NaN or beyond `max_coordinate`.
  | bad_vertex(Size)
  // The landmark at this position has an observed coordinate that's NaN or beyond `max_coordinate`.
  | bad_landmark(Size)
  | too_few(Counts)
  | coincident(Clash)
  // The landmarks' spread in their thinnest direction is only this fraction of that in their
  // longest.
  | nearly_coplanar(F64)
  // The pair at this position is the first that doesn't run the way that most of them do.
  | sides_swapped(Size)
  // The landmarks owe most of their depth to the distortion, so that undoing it would leave only
  // this fraction of the skull's volume.
  | would_flatten(F64)
  // Rounding has spoiled the fit, as it does if the skull is tiny beside its distance from the
  // origin.
  | imprecise
  // As many pairs run one way as the other, and these are the first of each. One is swapped.
  | either_swapped(Clash)
  // The landmarks would be nearly coplanar after restoration, with only this thickness.
  | flat_once_restored(F64)
  // The pair at this position is the first whose only observed side would end up across the plane.
  | wrong_side(Size)
  // The vertex at this position is the first at which the bone would be turned inside out.
  | fold(Size)
  // The reference's list isn't as long as the fossil's. They match only up to this position.
  | lengths_differ(Size)
  // This is the first position at which one list has a pair and the other a midline point.
  | kinds_differ(Size)
  // The two skulls differ by more than their proportions.
  | too_different(Difference)
  // The stretch's least factor would be only this fraction of its greatest.
  | too_uneven(F64)
  // There's nothing to average.
  | no_markings
  // This marking isn't as long as the first, and the shorter of them ends at this position.
  | marking_length(Entry)
  // This marking has a pair where the first has a midline point, or the other way around.
  | marking_kind(Entry)
  // This marking has an observed coordinate that's NaN or beyond `max_coordinate`.
  | marking_coordinate(Entry)
  // The pair at this position is the first that's observed on the left in one marking and on the
  // right in another, but on both sides in none. Those may be one point, entered on the wrong side.
  | split_pair(Size)

Refusal is Shown {
  fn text(self) -> Text { refusal_message(self) }
}

// What a refusal is about.
pub type Subject =
  // The mesh or its landmarks, which would be refused without a reference too.
  | fossil
  // The reference, which would be refused alone.
  | reference
  // The two together: their lists don't match, or their shapes are too far apart.
  | both
  // The landmarks that are evidence in both, which are too few or nearly coplanar.
  | shared
  // The stretched result, which is imprecise, flat, or has a surviving half on the wrong side.
  | stretched
  // The markings that were to be averaged.
  | markings

// A refusal from a call that's given more than one list of landmarks.
pub data Fault {
  subject: Subject,
  reason: Refusal,
  // The shared landmarks are `nearly_coplanar` in the reference, which has a stricter limit than
  // the fossil.
  is_low_in_reference: Bool = false,
}

Fault is Shown {
  fn text(self) -> Text { fault_message(self) }
}
