import random
import ./equations { Equation }
import ./landmarks { Evidence }
import ./samples { Pose, any_bone, axes, distorted, is_near, living_skull, marked, relative, slab }
import ./spread { determinant }

// Compares two skulls that are symmetric already.
fn compared(fossil: Evidence, reference: Evidence) -> Comparison {
  plane = Plane.of(fossil) else panic("no plane")
  Comparison.of(Overlap.of(marked(fossil), marked(reference)), plane)
}

// The least squares map between two lists of points, and its stretch, worked out slowly and with no
// use of the symmetry. It solves the normal equations for the map and its shift together, and finds
// the turning by Newton's method. Each matrix is a list of its columns.
data PlainFit { stretch: List<Point>, misses: List<F64> }

fn PlainFit.of(from: [Point], to: [Point]) -> PlainFit {
  terms = from.map(point => [point.x, point.y, point.z, 1.0])
  system = List.filled_by(4, row => {
    var equation = Equation { coefficients: List.filled(4, 0.0), value: Point.zero() }
    for i, term in terms {
      for column in 0..4 { equation.coefficients[column] += term[row] * term[column] }
      equation.value += to[i] * term[row]
    }

    equation
  })

  map = equations.solve(system)
  var turn = copy map[..3]
  for _ in 0..50 {
    volume = determinant(turn[0], turn[1], turn[2])
    turn = List.filled_by(3, i => {
      (turn[i] + turn[(i + 1) % 3].cross(turn[(i + 2) % 3]) / volume) / 2.0
    })
  }

  PlainFit {
    stretch: map[..3].map(
      image => vec3(turn[0].dot(image), turn[1].dot(image), turn[2].dot(image))
    ),
    misses: List.filled_by(from.size, i => {
      (map[0] * from[i].x + map[1] * from[i].y + map[2] * from[i].z + map[3] - to[i]).length()
    }),
  }
}

fn mean(points: [Point]) -> Point {
  var sum = Point.zero()
  for point in points { sum += point }
  sum / F64(points.size)
}

test "the stretch, the difference and the worst landmark are the plain fit's" (seed: u32) {
  var rng = random.new(seed)
  (pose, other_pose) = (Pose.new(seed), Pose.new(seed +% 1))
  hand = vec3(1.0, if rng.below(2) == 0 { 1.0 } else { -1.0 }, 1.0)
  skull = living_skull(seed)
  fossil = distorted(skull, point => pose.place(point))
  reference = distorted(relative(skull, edit rng), point => other_pose.place(point * hand))
  Comparison { stretch, difference, worst } = compared(fossil, reference)
  plain = PlainFit.of(fossil.points(), reference.points())

  center = mean(fossil.points())
  for i, axis in axes {
    expect is_near(stretch.apply(center + axis), center + plain.stretch[i])
  }

  middle = mean(reference.points())
  squares = reference.points().sum(point => (point - middle).length_squared())
  expect difference.is_near((plain.misses.sum(miss => miss * miss) / squares).sqrt(), 1e-9)

  point = plain.misses.find_max_by(miss => miss) else panic("no misses")
  expect worst == if point < 2 * skull.pairs.size { point / 2 } else { point - skull.pairs.size }

  (across, greater, lesser) = (stretch.across, stretch.greater, stretch.lesser)
  expect greater.factor >= lesser.factor and is_near(across.direction, pose.x)
  expect determinant(across.direction, greater.direction, lesser.direction)
    .abs()
    .is_near(1.0, 1e-12)
  for direction in [greater.direction, lesser.direction] {
    expect direction.length().is_near(1.0, 1e-12)
    expect axes.any(axis => direction.dot(axis) == direction.max_abs_component())
  }
}

test "where the factors are equal, the directions are still perpendicular" (seed: u32) {
  var rng = random.new(seed)
  pose = Pose.new(seed)
  skull = distorted(living_skull(seed), point => pose.place(point))
  stretch = compared(skull, distorted(living_skull(seed), point => point * 2.0)).stretch
  offset = any_bone(edit rng)
  expect is_near(stretch.apply(stretch.center + offset), stretch.center + offset * 2.0, 1e-8)
  expect stretch.greater.factor >= stretch.lesser.factor
}

test "of landmarks that are missed alike, the first is the worst" (seed: u32) {
  // No linear map can follow a box that's made a wedge, and it misses every corner by 30.
  box = slab(200.0, has_center: false)
  pose = Pose.new(seed)
  wedge = distorted(box, point => pose.place(point * vec3(1.0, 1.0, 1.0 + 0.3 * point.y / 500.0)))
  expect compared(box, wedge).worst == 0
}
