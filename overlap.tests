import vectors { vec3 }
import ./landmarks { Mark }
import ./samples { distorted, is_near, living_skull, marked, pair_of, sheared }

test "a landmark is shared only if every side of it is observed in both skulls" {
  marks = [Mark.lost, Mark.mirrored(vec3(9.0, 9.0, 9.0)), Mark.observed(vec3(1.0, 2.0, 3.0))]
  sides = List.filled_by(4, _ => marks[each(0..3)])
  overlap = Overlap.of(
    [:midline(sides[0]), pair_of(sides[0], sides[1])],
    [:midline(sides[2]), pair_of(sides[2], sides[3])],
  )

  pairs = if sides.all(mark => mark is :observed(_)) { 1 } else { 0 }
  midline = if sides[0] is :observed(_) and sides[2] is :observed(_) { 1 } else { 0 }
  expect overlap.counts == Counts { pairs, midline }
  expect overlap.twins.map(twin => twin.landmark)
    == List.filled(midline, Size(0)) + List.filled(2 * pairs, Size(1))
}

test "each point is matched with its own, and restored with its own skull" (seed: u32) {
  skull = living_skull(seed)
  fossil = distorted(skull, sheared)
  reference = distorted(skull, point => sheared(sheared(point * 2.0)))
  overlap = Overlap.of(marked(fossil), marked(reference))
  expect overlap.fossil_points() == fossil.points()
  expect overlap.reference_points() == reference.points()

  restored = overlap.restored(Warp.of(fossil), Warp.of(reference))
  expect restored.counts == skull.counts()
  for i, point in skull.points() {
    expect is_near(restored.twins[i].fossil, point)
    expect is_near(restored.twins[i].reference, point * 2.0)
  }
}
