// Solves dense systems of linear equations.

import ./landmarks { Point }

// Says that the sum of each coefficient times its unknown is `value`. The unknowns are points, so
// one solution serves for all three coordinates.
pub data Equation { coefficients: List<F64>, value: Point }

pub spec fn have_width(equations: [Equation], width: Int) -> Bool {
  every equation in equations { equation.coefficients.size == width }
}

// Gaussian elimination with partial pivoting. If the system has no single solution, the answer is
// meaningless, and may not be finite. Rounding can hide that from any test here, so the caller has
// to check what it gets.
pub fn solve(take equations: List<Equation>) -> List<Point> {
  proved require have_width(equations, equations.size)

  claim never panics
  claim result.size == equations.size

  count = equations.size
  for column in 0..count {
    invariant equations.size == count and have_width(equations, count)

    largest = equations[column..].find_max_by(equation => equation.coefficients[column].abs())
    equations.swap(column, column + (largest else panic("there's a row for each column")))
    eliminate_in_parallel(column, equations[column], edit equations[column + 1..])
  }

  var unknowns = List.filled(count, Point.zero())
  for row, equation in reverse equations {
    var rest = equation.value
    for column in row + 1..count { rest -= unknowns[column] * equation.coefficients[column] }
    unknowns[row] = rest / equation.coefficients[row]
  }

  unknowns
}

// A thread takes this many equations at a time.
const batch_size = 64

fn eliminate_in_parallel(column: Size, pivot: Equation, edit others: [Equation]) {
  proved require column < pivot.coefficients.size and have_width(others, pivot.coefficients.size)

  claim never panics
  claim have_width(others, pivot.coefficients.size)

  others.parallel_chunks(batch_size, (_, edit batch) => eliminate(column, pivot, edit batch))
}

// Takes the unknown at `column` out of the other equations. Their coefficients up to that column
// are never read again, so they aren't set to zero.
simd fn eliminate(column: Size, pivot: Equation, edit others: [Equation]) {
  proved require column < pivot.coefficients.size and have_width(others, pivot.coefficients.size)

  claim never panics
  claim have_width(others, pivot.coefficients.size)

  lead = pivot.coefficients[column]
  for edit other in others {
    factor = other.coefficients[column] / lead
    subtract(edit other.coefficients[column + 1..], pivot.coefficients[column + 1..], factor)
    other.value -= pivot.value * factor
  }
}

inline fn subtract(edit row: [F64], pivot_row: [F64], factor: F64) {
  require row.size == pivot_row.size

  for i in 0..row.size { row[i] -= pivot_row[i] * factor }
}
