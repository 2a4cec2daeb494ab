import vectors { vec3 }
import ../landmarks { max_coordinate }
import ../samples { base, base_with, lost_pair, on_midline, pair_of }

fn refusal(markings: [List<Landmark>]) -> Refusal? {
  check_markings(markings) catch reason { return reason }
  none
}

fn entry(marking: Size, landmark: Size) -> Entry { Entry { marking, landmark } }

// ---- Each fault ----

test "no markings at all are refused" { expect refusal([]) == :no_markings }

test "a marking of another length is refused where the shorter one ends" {
  expect refusal([base(), base(), base()[..4]]) == :marking_length(entry(2, 4))
  expect refusal([base(), base() + [lost_pair]]) == :marking_length(entry(1, 5))
  expect refusal([[], base()]) == :marking_length(entry(1, 0))
}

test "a midline point is refused where the first marking has a pair, even if it's lost" {
  midline = each(on_midline(300.0, 0.0), Landmark.midline(:lost))
  expect refusal([base(), base_with(2, midline)]) == :marking_kind(entry(1, 2))
  expect refusal([base_with(2, midline), base(), base()]) == :marking_kind(entry(1, 2))
}

test "a coordinate is refused just if restoring would refuse it" {
  wild = vec3(0.0, 0.0, each(F64.nan(), F64.infinity(), -1.000001e18))
  for bad in [pair_of(:observed(wild), :lost), pair_of(:lost, :observed(wild))] {
    expect refusal([base_with(1, bad)]) == :marking_coordinate(entry(0, 1))
  }

  expect refusal([base(), base_with(1, pair_of(:mirrored(wild), :lost))]) is none
  expect refusal([base(), base_with(3, on_midline(max_coordinate, -max_coordinate))]) is none
}

const left_half = pair_of(:observed(vec3(-9.0, 0.0, 0.0)), :lost)
const right_half = pair_of(:lost, :observed(vec3(9.0, 0.0, 0.0)))

test "the first pair that's split is named, and halves on the same side aren't split" {
  expect refusal([
    [left_half, right_half, left_half, left_half],
    [left_half, right_half, lost_pair, right_half],
    [lost_pair, right_half, right_half, lost_pair],
  ]) == :split_pair(2)
}

// ---- Which fault is named ----

test "the first marking at fault is named, whatever is wrong with a later one" {
  holed = base_with(3, on_midline(F64.nan(), 0.0))
  expect refusal([base(), holed, base()[..4]]) == :marking_coordinate(entry(1, 3))
  expect refusal([base(), base()[..4], holed]) == :marking_length(entry(1, 4))
  expect refusal([holed, []]) == :marking_coordinate(entry(0, 3))
}

test "the first faulty position is named, whatever is wrong at a later one" {
  holed = base_with(3, on_midline(F64.nan(), 0.0))
  expect refusal([base(), holed[..4]]) == :marking_coordinate(entry(1, 3))
  expect refusal([base_with(4, lost_pair), holed]) == :marking_coordinate(entry(1, 3))
  expect refusal([base(), holed[1..]]) == :marking_kind(entry(1, 2))
  expect refusal([base()[..3], holed]) == :marking_length(entry(1, 3))
}

test "any other fault comes before a split pair, even in a later marking or position" {
  (one, other) = ([left_half] + base(), [right_half] + base())
  holed = [lost_pair] + base_with(3, on_midline(F64.nan(), 0.0))
  expect refusal([one, other, one[..5]]) == :marking_length(entry(2, 5))
  expect refusal([one, other[..5] + [lost_pair]]) == :marking_kind(entry(1, 5))
  expect refusal([one, other, holed]) == :marking_coordinate(entry(2, 4))
}
