import vectors { vec3 }
import ./samples { pair_of }

const a: Point = vec3(-1.0, 0.0, 0.0)
const b: Point = vec3(1.0, 0.0, 0.0)
const c: Point = vec3(0.0, 2.0, 1.0)

test "observed pairs and midline points are evidence" {
  evidence = Evidence.of([:midline(:observed(c)), pair_of(:observed(a), :observed(b))])
  expect evidence == Evidence { pairs: [Match { left: a, right: b }], midline: [c] }
  expect evidence.points() == [a, b, c]
}

test "nothing that's mirrored or lost is evidence, and nor is its partner" {
  unseen = each(Mark.mirrored(b), Mark.lost)
  partner = each(Mark.observed(a), Mark.mirrored(a), Mark.lost)
  evidence = Evidence.of([pair_of(unseen, partner), pair_of(partner, unseen), :midline(unseen)])
  expect evidence.points().is_empty()
}

fn is_enough(pairs: Size, midline: Size) -> Bool {
  Evidence {
    pairs: List.filled(pairs, Match { left: a, right: b }),
    midline: List.filled(midline, c),
  }.is_enough()
}

test "it takes two pairs, and five landmarks in all" {
  expect is_enough(2, 3) and is_enough(3, 2) and is_enough(4, 1) and is_enough(5, 0)
  expect not is_enough(0, 0) and not is_enough(1, 9)
  expect not is_enough(2, 2) and not is_enough(3, 1) and not is_enough(4, 0)
  expect not is_enough(2, 1) and not is_enough(3, 0)
}
