// What a fossil's landmarks have in common with a reference's.

import ./landmarks { Counts, Landmark, Point }
import ./warp { Warp }

// The same anatomical point in each skull. `landmark` is its position in both lists.
pub data Twin { landmark: Size, fossil: Point, reference: Point }

// The landmarks that are evidence in both skulls, in order. The stretch is fitted to only these, so
// it can't depend on anything that was estimated.
pub data Overlap { counts: Counts, twins: List<Twin> }

pub fn Overlap.of(fossil: [Landmark], reference: [Landmark]) -> Overlap {
  proved require fossil.size == reference.size

  var pairs = 0, midline = 0, twins = List<Twin>()
  for at in 0..fossil.size {
    if fossil[at].observed_pair() is some(ours) and reference[at].observed_pair() is some(theirs) {
      pairs += 1
      twins.push(Twin { landmark: at, fossil: ours.left, reference: theirs.left })
      twins.push(Twin { landmark: at, fossil: ours.right, reference: theirs.right })
    } else if (fossil[at], reference[at])
        is (:midline(:observed(ours)), :midline(:observed(theirs))) {
      midline += 1
      twins.push(Twin { landmark: at, fossil: ours, reference: theirs })
    }
  }

  Overlap { counts: Counts { pairs, midline }, twins }
}

// The same points, once each skull has been made symmetric by its own warp.
pub fn Overlap.restored(self, fossil: Warp, reference: Warp) -> Overlap {
  twins = @twins.map(twin => Twin {
    landmark: twin.landmark,
    fossil: fossil.apply(twin.fossil),
    reference: reference.apply(twin.reference),
  })

  Overlap { counts: @counts, twins }
}

pub fn Overlap.fossil_points(self) -> List<Point> { @twins.map(twin => twin.fossil) }

pub fn Overlap.reference_points(self) -> List<Point> { @twins.map(twin => twin.reference) }
