import random
import ./samples { any_point, is_near }

test "it recovers the unknowns, even with zeros on the diagonal" (seed: u32) {
  var rng = random.new(seed)
  unknowns = List.filled_by(rng.between(2, 12), _ => any_point(edit rng))
  equations = List.filled_by(unknowns.size, row => {
    // One large entry beside the diagonal keeps the system far from singular.
    var coefficients = List.filled_by(unknowns.size, _ => rng.float())
    coefficients[row] = 0.0
    coefficients[(row + 1) % unknowns.size] = -20.0

    var value = Point.zero()
    for i, unknown in unknowns { value += unknown * coefficients[i] }
    Equation { coefficients, value }
  })

  solution = solve(equations)
  expect solution.size == unknowns.size
  for i, found in solution { expect is_near(found, unknowns[i]) }
}
