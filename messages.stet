// Says in English why a call was refused.

import ./checks/reference { max_difference, min_evenness, min_reference_thickness }
import ./checks/skull { min_thickness }
import ./landmarks { min_landmarks, min_pairs }
import ./refusals { Fault, Refusal }

pub fn refusal_message(refusal: Refusal) -> Text {
  match refusal {
    :sizes_differ => "there has to be room for exactly one distance for each vertex"
    :bad_vertex(index) => "vertex {index} has a coordinate that's too large, or isn't a number"
    :bad_landmark(index) => "landmark {index} has a coordinate that's too large, or isn't a number"
    :too_few(counts) =>
      "too few landmarks: {counts.pairs.with_noun("whole pair", "whole pairs")} and "
        + "{counts.midline.with_noun("midline point", "midline points")} were observed, and it "
        + "takes {min_pairs} pairs and {min_landmarks} landmarks in all"
    :coincident(clash) if clash.first == clash.second =>
      "both sides of landmark {clash.first} are at the same point"
    :coincident(clash) => "landmarks {clash.first} and {clash.second} are at the same point"
    :nearly_coplanar(thickness) => thickness_message(thickness, min_thickness)
    :sides_swapped(index) => "landmark {index} seems to have its left and right swapped"
    :would_flatten(ratio) =>
      "the landmarks have too little depth apart from the distortion: undoing it would leave "
        + "{percent(ratio)} of the skull's volume"
    :imprecise => "rounding has spoiled the fit: try moving the scan closer to the origin"
    :either_swapped(clash) =>
      "landmarks {clash.first} and {clash.second} run opposite ways, and the pairs are evenly "
        + "split: one or the other has its left and right swapped"
    :flat_once_restored(thickness) =>
      "the landmarks are nearly coplanar: after restoration they're {percent(thickness)} as "
        + "thick as they're long, and it takes {percent(min_thickness)}"
    :wrong_side(index) =>
      "the only observed side of landmark {index} would end up on the wrong side of the skull: "
        + "check its label, or add a midline point near it"
    :fold(index) =>
      "the restoration would fold the bone inside out at vertex {index}: look for mismatched pairs"
    :lengths_differ(index) =>
      "the fossil's and the reference's lists of landmarks differ in length, and stop matching "
        + "at landmark {index}"
    :kinds_differ(index) =>
      "landmark {index} is a pair in one skull and a midline point in the other"
    :too_different(difference) =>
      "the skulls differ by more than a stretch can explain: the difference is "
        + "{percent_rounded_up(difference.fraction)} of the reference's radius, which is over "
        + "{percent(max_difference)}, and it's greatest at landmark {difference.worst}"
    :too_uneven(evenness) =>
      "the stretch would be too uneven: its least factor is {percent(evenness)} of its greatest, "
        + "and it takes {percent(min_evenness)}"
    :no_markings => "there are no markings to average"
    :marking_length(entry) =>
      "marking {entry.marking} differs in length from marking 0, and stops matching it at "
        + "landmark {entry.landmark}"
    :marking_kind(entry) =>
      "landmark {entry.landmark} is a pair in one of markings 0 and {entry.marking}, and a "
        + "midline point in the other"
    :marking_coordinate(entry) =>
      "landmark {entry.landmark} of marking {entry.marking} has a coordinate that's too large, "
        + "or isn't a number"
    :split_pair(index) =>
      "landmark {index} is observed on the left in one marking and on the right in another, but "
        + "on both sides in none: check its labels, or mark both sides in one marking"
  }
}

pub fn fault_message(fault: Fault) -> Text {
  match fault.subject {
    :fossil | :both | :markings => refusal_message(fault.reason)
    :reference => "the reference is refused: {refusal_message(fault.reason)}"
    :shared => {
      why = if fault.is_low_in_reference and fault.reason is :nearly_coplanar(thickness) {
        "{thickness_message(thickness, min_reference_thickness)} in the reference"
      } else {
        refusal_message(fault.reason)
      }

      "the landmarks that the two skulls share are refused: {why}"
    }
    :stretched => "the stretched result is refused: {refusal_message(fault.reason)}"
  }
}

fn thickness_message(thickness: F64, limit: F64) -> Text {
  "the landmarks are nearly coplanar: they're {percent(thickness)} as thick as they're long, and it "
    + "takes {percent(limit)}"
}

// It rounds down, so that a figure that's too low never looks as if it reached its limit. A skull
// that would be flat or inside out has no volume left.
fn percent(fraction: F64) -> Text {
  tenths = (max(fraction, 0.0) * 1000.0).floor()
  "{(tenths / 10.0).to_fixed(1)}%"
}

// This is for a figure that's too high.
fn percent_rounded_up(fraction: F64) -> Text {
  tenths = (fraction * 1000.0).ceil()
  "{(tenths / 10.0).to_fixed(1)}%"
}
