// What a fossil's landmarks have in common with a reference's.

import ./landmarks { Counts, Landmark, Point }
import ./terms/marks { is_evidence, points_of, shared_midline, shared_pairs }
import ./warp { Warp }

// The same anatomical point in each skull. `landmark` is its position in both lists.
pub data Twin { landmark: Size, fossil: Point, reference: Point }

// The landmarks that are evidence in both skulls, in order. The stretch is fitted to only these, so
// it can't depend on anything that was estimated.
pub data Overlap { counts: Counts, twins: List<Twin> }

pub fn Overlap.of(fossil: [Landmark], reference: [Landmark]) -> Overlap {
  proved require fossil.size == reference.size

  claim result.counts.pairs == shared_pairs(fossil, reference, fossil.size)
  claim result.counts.midline == shared_midline(fossil, reference, fossil.size)
  claim result.twins.size == 2 * result.counts.pairs + result.counts.midline
  claim identical(result.twins, twins_before(fossil, reference, fossil.size))

  var pairs = 0, midline = 0, twins = List<Twin>()
  for at in 0..fossil.size {
    // The counts and the twins are those of the landmarks before `at`.
    invariant pairs == shared_pairs(fossil, reference, at)
    invariant midline == shared_midline(fossil, reference, at)
    invariant identical(twins, twins_before(fossil, reference, at))

    if fossil[at].observed_pair() is some(ours) and reference[at].observed_pair() is some(theirs) {
      pairs += 1
      twins.push(Twin { landmark: at, fossil: ours.left, reference: theirs.left })
      twins.push(Twin { landmark: at, fossil: ours.right, reference: theirs.right })
    } else if (fossil[at], reference[at])
        is (:midline(:observed(ours)), :midline(:observed(theirs))) {
      midline += 1
      twins.push(Twin { landmark: at, fossil: ours, reference: theirs })
    }
  }

  Overlap { counts: Counts { pairs, midline }, twins }
}

// The points of evidence that both lists have before position `end`, left with left and right with
// right.
spec fn twins_before(fossil: [Landmark], reference: [Landmark], end: Size) -> [Twin] {
  require end <= min(fossil.size, reference.size)

  if end == 0 { return [] }
  at = end - 1
  earlier = twins_before(fossil, reference, at)
  (ours, theirs) = (points_of(fossil[at]), points_of(reference[at]))
  if ours.is_empty() or ours.size != theirs.size { return earlier }
  first = Twin { landmark: at, fossil: ours[0], reference: theirs[0] }
  if ours.size == 1 { return earlier + [first] }
  earlier + [first, Twin { landmark: at, fossil: ours[1], reference: theirs[1] }]
}

// The lists differ only in landmarks that aren't evidence.
spec fn have_same_evidence(one: [Landmark], other: [Landmark]) -> Bool {
  one.size == other.size and every at in 0..one.size {
    if is_evidence(one[at]) or is_evidence(other[at]) { identical(one[at], other[at]) }
  }
}

// Adding, removing or moving an estimate or its partner, in either skull, changes nothing shared.
pub proof fn estimates_are_not_shared(
  fossil: [Landmark],
  reference: [Landmark],
  other_fossil: [Landmark],
  other_reference: [Landmark],
) {
  require fossil.size == reference.size
  require have_same_evidence(fossil, other_fossil), have_same_evidence(reference, other_reference)

  claim identical(Overlap.of(fossil, reference), Overlap.of(other_fossil, other_reference))

  same_is_shared_before(fossil, reference, other_fossil, other_reference, fossil.size)
}

proof fn same_is_shared_before(
  fossil: [Landmark],
  reference: [Landmark],
  other_fossil: [Landmark],
  other_reference: [Landmark],
  end: Size,
) {
  require end <= fossil.size == reference.size
  require have_same_evidence(fossil, other_fossil), have_same_evidence(reference, other_reference)

  claim shared_pairs(fossil, reference, end) == shared_pairs(other_fossil, other_reference, end)
  claim shared_midline(fossil, reference, end) == shared_midline(other_fossil, other_reference, end)
  claim identical(
    twins_before(fossil, reference, end),
    twins_before(other_fossil, other_reference, end),
  )

  if end > 0 {
    same_is_shared_before(fossil, reference, other_fossil, other_reference, end - 1)
  }
}

// The same points, once each skull has been made symmetric by its own warp.
pub fn Overlap.restored(self, fossil: Warp, reference: Warp) -> Overlap {
  claim result.counts == @counts and result.twins.size == @twins.size
  claim every i, twin in result.twins {
    twin.landmark == @twins[i].landmark
      and identical(twin.fossil, fossil.apply(@twins[i].fossil))
      and identical(twin.reference, reference.apply(@twins[i].reference))
  }

  twins = @twins.map(twin => Twin {
    landmark: twin.landmark,
    fossil: fossil.apply(twin.fossil),
    reference: reference.apply(twin.reference),
  })

  Overlap { counts: @counts, twins }
}

pub fn Overlap.fossil_points(self) -> List<Point> { @twins.map(twin => twin.fossil) }

pub fn Overlap.reference_points(self) -> List<Point> { @twins.map(twin => twin.reference) }
