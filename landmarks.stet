// The landmarks that a researcher marks on a skull, and which of them count as evidence.

import vectors { Vec3 }
import ./terms/marks { evidence_points, is_evidence, is_seen_midline, is_whole_pair, points_of }

pub type Point = Vec3<F64>

// Whether no coordinate is further than `limit` from 0. A NaN isn't within any limit.
pub fn is_within(point: Point, limit: F64) -> Bool {
  point.x.abs() <= limit and point.y.abs() <= limit and point.z.abs() <= limit
}

// This is far beyond any scan in any unit, and low enough that nothing overflows.
export const max_coordinate = 1e18

pub fn is_in_range(point: Point) -> Bool { is_within(point, max_coordinate) }

// What's known of one anatomical point. It's `observed` if someone found it on the fossil, and
// `mirrored` if it was estimated from the other side. `lost` comes first so that a mark which C++
// has only zeroed isn't taken for an observation at the origin.
pub type Mark = lost | observed(Point) | mirrored(Point)

// The same anatomical point on each side of the skull.
pub data Pair { left: Mark, right: Mark }

pub type Landmark = pair(Pair) | midline(Mark)

// Two observed points that were mirror images in life.
pub data Match { left: Point, right: Point }

// The fit is given only this, so it can't depend on anything that was estimated.
pub data Evidence { pairs: List<Match>, midline: List<Point> }

// The points that were found on the fossil, whether or not they have a partner.
pub fn Landmark.observed_points(self) -> List<Point> {
  match self {
    :pair(pair) => [pair.left, pair.right].filter_map(mark => mark.observed_point())
    :midline(mark) => [mark].filter_map(only => only.observed_point())
  }
}

fn Mark.observed_point(self) -> Point? {
  if self is :observed(point) { point } else { none }
}

pub fn Landmark.observed_pair(self) -> Match? {
  :pair(Pair { left: :observed(left), right: :observed(right) }) = self else return none
  Match { left, right }
}

fn Landmark.observed_midline(self) -> Point? {
  :midline(:observed(point)) = self else return none
  point
}

// Both sides of a whole pair, or an observed midline point, or else nothing.
pub fn Landmark.evidence_points(self) -> List<Point> {
  claim identical(result, points_of(self))

  if @observed_pair() is some(pair) { return [pair.left, pair.right] }
  if @observed_midline() is some(point) { [point] } else { [] }
}

// The surviving half of a pair is left out, since alone it says nothing about symmetry.
pub fn Evidence.of(landmarks: [Landmark]) -> Evidence {
  claim result.pairs.size == landmarks.count(is_whole_pair)
  claim result.midline.size == landmarks.count(is_seen_midline)
  claim identical(
    result.pairs.flat_map(pair => [pair.left, pair.right]) + result.midline,
    evidence_points(landmarks),
  ) by {
    points_are_kept(landmarks)
  }

  Evidence {
    pairs: landmarks.filter_map(landmark => landmark.observed_pair()),
    midline: landmarks.filter_map(landmark => landmark.observed_midline()),
  }
}

proof fn points_are_kept(landmarks: [Landmark]) {
  claim identical(
    landmarks
      .filter_map(landmark => landmark.observed_pair())
      .flat_map(pair => [pair.left, pair.right]),
    landmarks.filter(is_whole_pair).flat_map(points_of),
  )
  claim identical(
    landmarks.filter_map(landmark => landmark.observed_midline()),
    landmarks.filter(is_seen_midline).flat_map(points_of),
  )

  if landmarks.size > 0 { points_are_kept(landmarks[..landmarks.size - 1]) }
}

// Adding, removing or moving an estimate, or its partner, leaves the evidence as it was.
pub proof fn estimates_are_not_evidence(some_marks: [Landmark], other_marks: [Landmark]) {
  require identical(some_marks.filter(is_evidence), other_marks.filter(is_evidence))

  claim identical(Evidence.of(some_marks), Evidence.of(other_marks))

  filtering_keeps_evidence(some_marks)
  filtering_keeps_evidence(other_marks)
}

proof fn filtering_keeps_evidence(landmarks: [Landmark]) {
  spec kept = landmarks.filter(is_evidence)

  claim identical(
    kept.filter_map(landmark => landmark.observed_pair()),
    landmarks.filter_map(landmark => landmark.observed_pair()),
  )
  claim identical(
    kept.filter_map(landmark => landmark.observed_midline()),
    landmarks.filter_map(landmark => landmark.observed_midline()),
  )

  if landmarks.size > 0 { filtering_keeps_evidence(landmarks[..landmarks.size - 1]) }
}

// How many pairs have both sides observed, and how many midline points are observed.
pub data Counts { pairs: Size, midline: Size }

pub fn Evidence.counts(self) -> Counts { Counts { pairs: @pairs.size, midline: @midline.size } }

// One pair fixes the shear, and a second checks it. Three landmarks fix the plane, but with only
// four, a bend can pass for a steep shear about another plane, and undoing that crushes the skull.
pub const min_pairs = 2
pub const min_landmarks = 5

pub fn Counts.is_enough(self) -> Bool { @pairs >= min_pairs and @pairs + @midline >= min_landmarks }

pub fn Evidence.is_enough(self) -> Bool { @counts().is_enough() }

// Both sides of each pair, and then the midline points.
pub fn Evidence.points(self) -> List<Point> {
  @pairs.flat_map(pair => [pair.left, pair.right]) + @midline
}
