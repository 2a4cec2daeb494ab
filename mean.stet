// Finds the mean of the places where each anatomical point was marked.

import math { exact_sum }
import vectors { vec3 }
import ./landmarks { Landmark, Mark, Pair, Point }

// One of a landmark's points. A pair has the first two, and a midline point has the last.
pub type Side = left | right | midline

// The mean of the landmarks at one position, which all have to be of the same kind.
pub fn mean_landmark(markings: [List<Landmark>], at: Size) -> Landmark {
  match markings[0][at] {
    :pair(_) => :pair(Pair {
      left: mean_mark(places(markings, at, :left)),
      right: mean_mark(places(markings, at, :right)),
    })
    :midline(_) => :midline(mean_mark(places(markings, at, :midline)))
  }
}

// Where one point was marked, in the markings that have it.
fn places(markings: [List<Landmark>], at: Size, side: Side) -> List<Point> {
  markings.filter_map(marking => place_of(marking[at], side))
}

// An estimate wasn't marked by anyone, so it has no place.
fn place_of(landmark: Landmark, side: Side) -> Point? {
  match (landmark, side) {
    (:pair(Pair { left: :observed(point), .. }), :left) => point
    (:pair(Pair { right: :observed(point), .. }), :right) => point
    (:midline(:observed(point)), :midline) => point
    else => none
  }
}

fn mean_mark(points: [Point]) -> Mark {
  if points.is_empty() { return :lost }
  :observed(
    vec3(
      mean_of(points.map(point => point.x)),
      mean_of(points.map(point => point.y)),
      mean_of(points.map(point => point.z)),
    )
  )
}

// The sum is exact until it's rounded, so its order doesn't matter. That rounding can still take
// the quotient just outside the values, as it does for three of 0.1, so it's brought back.
fn mean_of(values: [F64]) -> F64 {
  var least = values[0], greatest = values[0]
  for value in values {
    if value < least { least = value }
    if value > greatest { greatest = value }
  }

  mean = exact_sum(values) / F64(values.size)
  if mean >= greatest { greatest } else if mean > least { mean } else { least }
}
