// Finds the mean of the places where each anatomical point was marked, and how far they
// scatter about it.

import math { exact_sum }
import vectors { vec3 }
import ./landmarks { Landmark, Mark, Pair, Point }
import ./terms/averaging {
  are_alike, has_true_scatter, is_among, is_between, is_like, mark_at, mark_on, marked_places,
  names_the_worst, stays_put, strays,
}
import ./terms/restoring { is_usable, is_usable_landmark, is_usable_mark }
import ./ties { first_largest }

// One of a landmark's points. A pair has the first two, and a midline point has the last.
pub type Side = left | right | midline

// The mean of several markings of one skull.
pub data Average {
  // Each point is observed at the mean of the places where it was marked, or else it's lost.
  landmarks: List<Landmark>,
  // The greatest distance from a marked place to its mean.
  scatter: F64,
  // The position of the first landmark that has that scatter, unless it's 0.
  worst: Size?,
}

pub fn Average.of(markings: [List<Landmark>]) -> Average {
  proved require are_alike(markings)

  claim is_like(result.landmarks, markings[0])
  claim every at in 0..result.landmarks.size {
    every side: Side {
      identical(mark_at(result.landmarks, at, side), mean_mark(marked_places(markings, at, side)))
    }
  }

  claim has_true_scatter(result, markings) and names_the_worst(result, markings)

  landmarks = List.filled_by(markings[0].size, at => mean_landmark(markings, at))
  scatters = List.filled_by(landmarks.size, at => scatter_about(landmarks[at], markings, at))
  scatter = greatest_distance(scatters)
  if scatter == 0.0 { return Average { landmarks, scatter, worst: none } }

  worst = first_largest(scatters)

  // `worst` is the first whose own scatter reaches `tied`, so it's the first with such a place.
  spec tied = scatter * (1.0 - 1e-6)
  prove every own in scatters { 0.0 <= own <= scatter }
  prove scatters[worst] >= tied and every at in 0..worst { scatters[at] < tied }
  prove every at in 0..scatters.size {
    if tied > 0.0 {
      (scatters[at] >= tied) == strays(markings, at, landmarks[at], tied)
    }
  }

  Average { landmarks, scatter, worst }
}

fn mean_landmark(markings: [List<Landmark>], at: Size) -> Landmark {
  proved require are_alike(markings) and at < markings[0].size

  claim is_usable_landmark(result) and (result is :pair(_)) == (markings[0][at] is :pair(_))
  claim every side: Side {
    identical(mark_on(result, side), mean_mark(marked_places(markings, at, side)))
  }

  match markings[0][at] {
    :pair(_) => :pair(Pair {
      left: mean_mark(places(markings, at, :left)),
      right: mean_mark(places(markings, at, :right)),
    })
    :midline(_) => :midline(mean_mark(places(markings, at, :midline)))
  }
}

// Where one point was marked, in the markings that have it.
fn places(markings: [List<Landmark>], at: Size, side: Side) -> List<Point> {
  proved require every marking in markings { at < marking.size }

  claim identical(result, marked_places(markings, at, side))
  claim if are_alike(markings) {
    every place in result { is_usable(place) }
  }

  markings.filter_map(marking => place_of(marking[at], side))
}

// An estimate wasn't marked by anyone, so it has no place.
fn place_of(landmark: Landmark, side: Side) -> Point? {
  match (landmark, side) {
    (:pair(Pair { left: :observed(point), .. }), :left) => point
    (:pair(Pair { right: :observed(point), .. }), :right) => point
    (:midline(:observed(point)), :midline) => point
    else => none
  }
}

pub fn mean_mark(points: [Point]) -> Mark {
  claim stays_put(result, points)
  claim if every point in points { is_usable(point) } {
    is_among(result, points) and is_usable_mark(result)
  }

  if points.is_empty() { return :lost }
  :observed(
    vec3(
      mean_of(points.map(point => point.x)),
      mean_of(points.map(point => point.y)),
      mean_of(points.map(point => point.z)),
    )
  )
}

// The sum is exact until it's rounded, so its order doesn't matter. That rounding can still take
// the quotient just outside the values, as it does for three of 0.1, so it's brought back.
fn mean_of(values: [F64]) -> F64 {
  proved require not values.is_empty()

  claim if every value in values { not value.is_nan() } { is_between(result, values) }
  claim if every value in values { identical(value, values[0]) } { identical(result, values[0]) }

  var least = values[0], greatest = values[0]
  for value in values {
    if value < least { least = value }
    if value > greatest { greatest = value }
  }

  mean = exact_sum(values) / F64(values.size)
  if mean >= greatest { greatest } else if mean > least { mean } else { least }
}

// The greatest distance from a place that's marked at this position to the same side of `mean`.
fn scatter_about(mean: Landmark, markings: [List<Landmark>], at: Size) -> F64 {
  proved require every marking in markings { at < marking.size }

  claim result >= 0.0
  claim every limit: F64 {
    if limit > 0.0 { (result >= limit) == strays(markings, at, mean, limit) }
  }

  greatest_distance(Side.all.map(side => {
    center = place_of(mean, side) else return 0.0
    greatest_distance(places(markings, at, side).map(place => distance(place, center)))
  }))
}

fn greatest_distance(distances: [F64]) -> F64 {
  claim result >= 0.0 and every distance in distances { not (distance > result) }
  claim result == 0.0 or any distance in distances { distance == result }

  var greatest = 0.0
  for distance in distances {
    if distance > greatest { greatest = distance }
  }

  greatest
}

// The square of a tiny offset would underflow, and pass for no scatter at all.
pub fn distance(from: Point, to: Point) -> F64 {
  offset = to - from
  offset.x.hypot(offset.y).hypot(offset.z)
}
