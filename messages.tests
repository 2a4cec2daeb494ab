import random
import ./landmarks { Counts }
import ./refusals { Clash, Difference, Entry }
import ./unsquash { explain }

expect "{Refusal.wrong_side(5)}"
  == "the only observed side of landmark 5 would end up on the wrong side of the skull: check its "
    + "label, or add a midline point near it"

expect "{Refusal.too_few(Counts { pairs: 1, midline: 3 })}"
  == "too few landmarks: 1 whole pair and 3 midline points were observed, and it takes 2 pairs and "
    + "5 landmarks in all"

expect "{Refusal.nearly_coplanar(0.0123)}"
  == "the landmarks are nearly coplanar: they're 1.2% as thick as they're long, and it takes 2.0%"

expect "{Refusal.sizes_differ}" == "there has to be room for exactly one distance for each vertex"

expect explain(:bad_vertex(7)) == "vertex 7 has a coordinate that's too large, or isn't a number"

expect explain(:fold(135))
  == "the restoration would fold the bone inside out at vertex 135: look for mismatched pairs"

expect "{Refusal.bad_landmark(3)}"
  == "landmark 3 has a coordinate that's too large, or isn't a number"

expect "{Refusal.coincident(Clash { first: 2, second: 5 })}"
  == "landmarks 2 and 5 are at the same point"

expect "{Refusal.coincident(Clash { first: 4, second: 4 })}"
  == "both sides of landmark 4 are at the same point"

expect "{Refusal.sides_swapped(6)}" == "landmark 6 seems to have its left and right swapped"

expect "{Refusal.either_swapped(Clash { first: 0, second: 3 })}"
  == "landmarks 0 and 3 run opposite ways, and the pairs are evenly split: one or the other has "
    + "its left and right swapped"

expect "{Refusal.would_flatten(0.314)}"
  == "the landmarks have too little depth apart from the distortion: undoing it would leave 31.4% "
    + "of the skull's volume"

expect "{Refusal.imprecise}"
  == "rounding has spoiled the fit: try moving the scan closer to the origin"

expect "{Fault { subject: :both, reason: :lengths_differ(5) }}"
  == "the fossil's and the reference's lists of landmarks differ in length, and stop matching at "
    + "landmark 5"

test "each refusal of markings is explained" {
  expect "{Refusal.split_pair(5)}"
    == "landmark 5 is observed on the left in one marking and on the right in another, but on both "
      + "sides in none: check its labels, or mark both sides in one marking"
  expect "{Refusal.no_markings}" == "there are no markings to average"
  expect "{Refusal.marking_length(Entry { marking: 2, landmark: 4 })}"
    == "marking 2 differs in length from marking 0, and stops matching it at landmark 4"
  expect "{Refusal.marking_kind(Entry { marking: 1, landmark: 2 })}"
    == "landmark 2 is a pair in one of markings 0 and 1, and a midline point in the other"
  expect "{Refusal.marking_coordinate(Entry { marking: 1, landmark: 3 })}"
    == "landmark 3 of marking 1 has a coordinate that's too large, or isn't a number"
}

test "a reference that's just short of its limit isn't shown as reaching it" {
  reason = Refusal.nearly_coplanar(F64.from_bits(F64(0.1).bits() - 1))
  expect "{Fault { subject: :shared, reason, is_low_in_reference: true }}"
    == "the landmarks that the two skulls share are refused: the landmarks are nearly coplanar: "
      + "they're 9.9% as thick as they're long, and it takes 10.0% in the reference"
}

test "a figure that's just short of its limit isn't shown as reaching it" {
  thickness = each(0.01999, F64.from_bits(F64(0.02).bits() - 1))
  expect "{Refusal.nearly_coplanar(thickness)}".contains("they're 1.9% as thick")
  expect "{Refusal.flat_once_restored(thickness)}".contains("they're 1.9% as thick")
  ratio = each(0.4999, F64.from_bits(F64(0.5).bits() - 1))
  expect "{Refusal.would_flatten(ratio)}".contains("would leave 49.9%")
}

// The first percentage in a refusal's message.
fn figure_in(refusal: Refusal) -> F64 {
  words = "{refusal}".cut('%').0.words().map(word => word.to_float())
  words[words.size - 1] else panic("there's no percentage")
}

test "a refused figure is shown on the refused side of its limit, to within a tenth" (seed: u32) {
  var rng = random.new(seed)
  for share in [0.0, rng.float() * F64(10).powi(-rng.between(1, 16))] {
    under = [0.02, 0.3, 0.5].map(limit => F64.from_bits(limit.bits() - 1) * (1.0 - share))
    over = F64.from_bits(F64(0.15).bits() + 1) * (1.0 + share)
    for (refusal, fraction, limit) in [
      (Refusal.nearly_coplanar(under[0]), under[0], 2.0),
      (Refusal.flat_once_restored(under[0]), under[0], 2.0),
      (Refusal.too_uneven(under[1]), under[1], 30.0),
      (Refusal.would_flatten(under[2]), under[2], 50.0),
      (Refusal.too_different(Difference { fraction: over, worst: 0 }), over, 15.0),
    ] {
      shown = figure_in(refusal)
      expect shown.is_near(100.0 * fraction, 0.100001)
      expect if refusal is :too_different(_) { shown > limit } else { shown < limit }
    }
  }
}

expect "{Refusal.would_flatten(-1e-17)}".contains("would leave 0.0%")
