// Finds the mean of the places where each anatomical point was marked, and how far they
// scatter about it.

import math { exact_sum }
import vectors { vec3 }
import ./landmarks { Landmark, Mark, Pair, Point }
import ./ties { first_largest }

// One of a landmark's points. A pair has the first two, and a midline point has the last.
pub type Side = left | right | midline

// The mean of several markings of one skull.
pub data Average {
  // Each point is observed at the mean of the places where it was marked, or else it's lost.
  landmarks: List<Landmark>,
  // The greatest distance from a marked place to its mean.
  scatter: F64,
  // The position of the first landmark that has that scatter, unless it's 0.
  worst: Size?,
}

// The markings have to match in their length, and in where they have pairs.
pub fn Average.of(markings: [List<Landmark>]) -> Average {
  landmarks = List.filled_by(markings[0].size, at => mean_landmark(markings, at))
  scatters = List.filled_by(landmarks.size, at => scatter_about(landmarks[at], markings, at))
  scatter = greatest_distance(scatters)
  Average { landmarks, scatter, worst: if scatter > 0.0 { first_largest(scatters) } else { none } }
}

fn mean_landmark(markings: [List<Landmark>], at: Size) -> Landmark {
  match markings[0][at] {
    :pair(_) => :pair(Pair {
      left: mean_mark(places(markings, at, :left)),
      right: mean_mark(places(markings, at, :right)),
    })
    :midline(_) => :midline(mean_mark(places(markings, at, :midline)))
  }
}

// Where one point was marked, in the markings that have it.
fn places(markings: [List<Landmark>], at: Size, side: Side) -> List<Point> {
  markings.filter_map(marking => place_of(marking[at], side))
}

// An estimate wasn't marked by anyone, so it has no place.
fn place_of(landmark: Landmark, side: Side) -> Point? {
  match (landmark, side) {
    (:pair(Pair { left: :observed(point), .. }), :left) => point
    (:pair(Pair { right: :observed(point), .. }), :right) => point
    (:midline(:observed(point)), :midline) => point
    else => none
  }
}

fn mean_mark(points: [Point]) -> Mark {
  if points.is_empty() { return :lost }
  :observed(
    vec3(
      mean_of(points.map(point => point.x)),
      mean_of(points.map(point => point.y)),
      mean_of(points.map(point => point.z)),
    )
  )
}

// The sum is exact until it's rounded, so its order doesn't matter. That rounding can still take
// the quotient just outside the values, as it does for three of 0.1, so it's brought back.
fn mean_of(values: [F64]) -> F64 {
  var least = values[0], greatest = values[0]
  for value in values {
    if value < least { least = value }
    if value > greatest { greatest = value }
  }

  mean = exact_sum(values) / F64(values.size)
  if mean >= greatest { greatest } else if mean > least { mean } else { least }
}

// The greatest distance from a place that's marked at this position to the same side of `mean`.
fn scatter_about(mean: Landmark, markings: [List<Landmark>], at: Size) -> F64 {
  greatest_distance(Side.all.map(side => {
    center = place_of(mean, side) else return 0.0
    greatest_distance(places(markings, at, side).map(place => distance(place, center)))
  }))
}

fn greatest_distance(distances: [F64]) -> F64 {
  var greatest = 0.0
  for distance in distances { greatest = max(greatest, distance) }
  greatest
}

// The square of a tiny offset would underflow, and pass for no scatter at all.
fn distance(from: Point, to: Point) -> F64 {
  offset = to - from
  offset.x.hypot(offset.y).hypot(offset.z)
}
