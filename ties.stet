// Picks the largest of several distances, in a way that rounding doesn't decide.

// Distances within this fraction of the largest are tied with it. Otherwise rounding would break a
// tie, and differently for each pose of a skull.
const tie_margin = 1e-6

pub fn first_largest(distances: [F64]) -> Size {
  proved require not distances.is_empty()

  claim result < distances.size
  claim if every distance in distances { distance >= 0.0 } {
    any largest in distances {
      (every distance in distances { distance <= largest })
        and distances[result] >= largest * (1.0 - 1e-6)
        and every before in 0..result { distances[before] < largest * (1.0 - 1e-6) }
    }
  }

  largest = distances.find_max_by(distance => distance) else panic("the list isn't empty")
  least_tied = distances[largest] * (1.0 - tie_margin)
  distances[..largest].find_where(distance => distance >= least_tied) else largest
}
