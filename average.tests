// Tests the export `average`.

import random
import vectors { vec3 }
import ./landmarks { Counts, Evidence, Landmark, Mark, Point }
import ./mean { Average }
import ./refusals { Entry, Fault }
import ./samples {
  any_bone, any_point, base, base_with, bent_fossil, distorted, flipped, is_near, lost_pair, marked,
  on_midline, pair_of, small_skull,
}
import ./scans { one_vertex }
import ./unsquash { average, explain, explain_fault }

fn shifted_base(shift: Point) -> List<Landmark> {
  marked(distorted(small_skull(), point => point + shift))
}

// ---- The mean ----

test "nothing is aligned, and the first landmark is named on a tie" {
  found = average([base(), shifted_base(vec3(2.0, 4.0, 4.0))])
  expect found.landmarks == shifted_base(vec3(1.0, 2.0, 2.0))
  expect found.scatter.is_near(3.0, 1e-12) and found.worst == 0
}

test "one odd point moves its own side, wherever its marking comes" {
  left = Mark.observed(vec3(-200.0, -300.0, -60.0))
  var markings: List<List<Landmark>> = [base(), base()]
  markings.insert(each(0..3), base_with(1, pair_of(left, :observed(vec3(200.0, -270.0, -60.0)))))
  found = average(markings)
  expect found.landmarks == base_with(1, pair_of(left, :observed(vec3(200.0, -290.0, -60.0))))
  expect found.scatter.is_near(20.0, 1e-12) and found.worst == 1
}

test "a marking that's repeated comes back exactly, with no scatter" {
  marking = base_with(3, on_midline(500.0, 0.1))
  expect average(List.filled(each(1, 3), marking))
    == Average { landmarks: marking, scatter: 0.0, worst: none }
}

test "markings that are too few alone make up for each other" {
  var one = base_with(3, :midline(:lost)) + [lost_pair]
  var other = base_with(4, :midline(:lost)) + [lost_pair]
  other[2] = pair_of(:observed(vec3(-50.0, 300.0, 0.0)), :lost)
  for marking in [one, other] {
    var alone = one_vertex(marking)
    expect alone.restore() fails :too_few(_)
  }

  found = average([one, other])
  expect found == Average { landmarks: base() + [lost_pair], scatter: 0.0, worst: none }
  var scan = one_vertex(found.landmarks)
  expect scan.restore().evidence == Counts { pairs: 3, midline: 2 }

  // But not for a pair that neither has whole.
  one[2] = pair_of(:lost, :observed(vec3(50.0, 300.0, 0.0)))
  expect average([one, other]) fails Fault { subject: :markings, reason: :split_pair(2), .. }
}

test "markings with nothing in them have a mean with nothing in it" {
  marking: List<Landmark> = if each(false, true) { [lost_pair, :midline(:lost)] } else { [] }
  expect average([marking, marking]) == Average { landmarks: marking, scatter: 0.0, worst: none }
}

// A point that's marked up to 3 off along each axis, unless it's lost or estimated.
fn any_mark(point: Point, edit rng: random.Rng) -> Mark {
  match rng.below(5) {
    0 => :lost
    1 => :mirrored(any_bone(edit rng))
    else => :observed(point + any_point(edit rng) * 3.0)
  }
}

fn any_marking(skull: Evidence, edit rng: random.Rng) -> List<Landmark> {
  skull.pairs.map(pair => pair_of(any_mark(pair.left, edit rng), any_mark(pair.right, edit rng)))
    + skull.midline.map(point => Landmark.midline(any_mark(point, edit rng)))
}

// Each mark of a list, with its landmark's position.
fn all_marks(landmarks: [Landmark]) -> List<(Int, Mark)> {
  var marks = List<(Int, Mark)>()
  for at, landmark in landmarks {
    match landmark {
      :pair(pair) => marks.extend([(at, pair.left), (at, pair.right)])
      :midline(mark) => marks.push((at, mark))
    }
  }

  marks
}

test "the mean and the scatter are those that are worked out by hand, in any order" (seed: u32) {
  var rng = random.new(seed)
  skull = bent_fossil(seed)
  var markings = List.filled_by(rng.between(1, 6), _ => any_marking(skull, edit rng))

  // Each pair that's split is refused in turn, until one of the markings is given both its sides.
  for at in 0..skull.pairs.size {
    sides = markings.map(marking => all_marks([marking[at]]).map(mark => mark.1 is :observed(_)))
    if sides.has([true, false]) and sides.has([false, true]) and not sides.has([true, true]) {
      expect average(markings) fails fault and fault.reason == :split_pair(at)
      markings[rng.below(markings.size)][at] = marked(skull)[at]
    }
  }

  found = average(markings)
  means = all_marks(found.landmarks)
  expect means.map(mean => mean.0) == all_marks(markings[0]).map(mark => mark.0)

  var scatter = 0.0, worst: Int? = none
  for i, (at, mean) in means {
    var total = Point.zero(), seen = List<Point>()
    for marking in markings {
      if all_marks(marking)[i].1 is :observed(point) {
        total += point
        seen.push(point)
      }
    }

    if seen.is_empty() { expect mean is :lost }
    for point in seen {
      by_hand = total / F64(seen.size)
      expect mean is :observed(center) and is_near(center, by_hand)
      if (point - by_hand).length() > scatter * 1.000001 { worst = at }
      scatter = max(scatter, (point - by_hand).length())
    }
  }

  expect found.scatter.is_near(scatter, 1e-9) and found.worst == worst
  rng.shuffle(edit markings)
  expect average(markings) == found
}

// ---- The scatter ----

test "rounding doesn't decide which landmark is named, but a real difference does" (seed: u32) {
  var rng = random.new(seed)
  shift = any_point(edit rng)
  var second = shifted_base(shift)
  expect average([base(), second]).worst == 0
  second[3] = :midline(:observed(vec3(0.0, 500.0, 0.0) + shift * 1.00001))
  expect average([base(), second]).worst == 3
}

test "no scatter is too large, and none is so small that it passes for 0" {
  reach = each(1e18, 1e-200, 5e-324)
  found = average([base_with(4, on_midline(reach, 0.0)), base_with(4, on_midline(-reach, 0.0))])
  expect found
    == Average { landmarks: base_with(4, on_midline(0.0, 0.0)), scatter: reach, worst: 4 }
}

// ---- Refusals ----

test "a refusal is about the markings" {
  expect average([]) fails Fault { subject: :markings, reason: :no_markings, .. }
  expect average([base(), base(), base()[..4]]) fails fault
    and fault.reason == :marking_length(Entry { marking: 2, landmark: 4 })
    and explain_fault(fault) == explain(fault.reason)
}

test "a left from one marking and a right from another don't make a pair" {
  right = vec3(50.0, 300.0, 0.0)
  unseen = each(Mark.lost, Mark.mirrored(right))
  halves = [
    base_with(2, pair_of(unseen, :observed(right))),
    base_with(2, pair_of(:observed(flipped(right)), unseen)),
  ]

  var markings = if each(false, true) { halves.reversed() } else { copy halves[..] }
  expect average(markings) fails Fault { subject: :markings, reason: :split_pair(2), .. }

  markings.insert(each(0..3), base())
  expect average(markings) == Average { landmarks: base(), scatter: 0.0, worst: none }
}
