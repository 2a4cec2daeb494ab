// Shapes and comparisons that several modules' tests share.

import math { pi }
import random
import vectors { vec3 }
import ./landmarks { Evidence, Landmark, Mark, Match, Pair, Point }
import ./stretch { Scaling, Stretch }
import ./warp { Warp }

pub fn is_near(a: Point, b: Point, tolerance: F64 = 1e-9) -> Bool { (a - b).length() <= tolerance }

pub const axes: List<Point> = [vec3(1.0, 0.0, 0.0), vec3(0.0, 1.0, 0.0), vec3(0.0, 0.0, 1.0)]

// A point in the cube from -1 to 1.
pub fn any_point(edit rng: random.Rng) -> Point {
  vec3(rng.float(), rng.float(), rng.float()) * 2.0 - 1.0
}

// A rotation and a shift, such as a scanner's choice of axes.
pub data Pose { x: Point, y: Point, z: Point, origin: Point }

pub fn Pose.new(seed: u32) -> Pose {
  var rng = random.new(seed)
  x = any_point(edit rng).normalize() else panic("a random point is seldom zero")
  y = x.cross(any_point(edit rng)).normalize() else panic("or parallel to another")
  Pose { x, y, z: x.cross(y), origin: any_point(edit rng) * 500.0 }
}

pub fn Pose.turn(self, vector: Point) -> Point { @x * vector.x + @y * vector.y + @z * vector.z }

pub fn Pose.place(self, point: Point) -> Point { @origin + @turn(point) }

// Multiplies lengths along the pose's axes by these factors.
pub fn posed_stretch(pose: Pose, factors: Point) -> Stretch {
  Stretch {
    center: pose.origin,
    across: Scaling { factor: factors.x, direction: pose.x },
    greater: Scaling { factor: factors.y, direction: pose.y },
    lesser: Scaling { factor: factors.z, direction: pose.z },
  }
}

pub fn symmetric_match(right: Point) -> Match { Match { left: flipped(right), right } }

// The skull that has these right sides, and their mirror images in x = 0 as its left.
pub fn symmetric_skull(rights: [Point], midline: [Point] = []) -> Evidence {
  Evidence { pairs: rights.map(symmetric_match), midline }
}

// The landmarks of a skull as it was in life, in millimeters. It's symmetric about x = 0, long in y
// and low in z. The first few are fixed, so that no seed gives a flat one.
pub fn living_skull(seed: u32) -> Evidence {
  var rng = random.new(seed)
  var rights: List<Point> = [
    vec3(40.0, 450.0, -20.0),
    vec3(190.0, -250.0, -90.0),
    vec3(120.0, -300.0, 110.0),
    vec3(90.0, 50.0, 60.0),
  ]
  var midline: List<Point> = [vec3(0.0, 500.0, 0.0), vec3(0.0, -450.0, 40.0)]
  for _ in 0..rng.below(10) {
    rights.push(any_point(edit rng) * vec3(80.0, 450.0, 120.0) + vec3(120.0, 0.0, 0.0))
  }

  for _ in 0..rng.below(4) { midline.push(any_point(edit rng) * vec3(0.0, 450.0, 120.0)) }
  symmetric_skull(rights, midline)
}

// Another species, which is as symmetric as this skull. It's wider or narrower, it's stretched at a
// slant along the plane, and each landmark is up to 15 off along each axis besides.
pub fn relative(skull: Evidence, edit rng: random.Rng) -> Evidence {
  (scale, slant) = (any_point(edit rng) * 0.25 + 1.0, any_point(edit rng) * 0.2)
  stretched =
    distorted(skull, point => point * scale + vec3(0.0, slant.y * point.z, slant.z * point.y))
  rights = stretched.pairs.map(pair => pair.right + any_point(edit rng) * 15.0)
  midline = stretched.midline.map(point => point + any_point(edit rng) * vec3(0.0, 15.0, 15.0))
  symmetric_skull(rights, midline)
}

// Three pairs, of which the second is wider than the others together. Its radius is 384.3.
pub fn small_skull() -> Evidence {
  rights = [vec3(60.0, -400.0, 100.0), vec3(200.0, -300.0, -60.0), vec3(50.0, 300.0, 0.0)]
  symmetric_skull(rights, [vec3(0.0, 500.0, 0.0), vec3(0.0, -450.0, 40.0)])
}

// The corners of a box that's 400 wide and 1,000 long, with its two ends tilted opposite ways by
// `tilt` at each side. Its center makes a fifth landmark, which leaves its thickness as it was.
pub fn slab(height: F64, tilt: F64 = 0.0, has_center: Bool = true) -> Evidence {
  rights = [(500.0, 0.5), (500.0, -0.5), (-500.0, 0.5), (-500.0, -0.5)].map(
    ((y, z)) => vec3(200.0, y, z * height)
  )
  box = symmetric_skull(rights, List.filled(if has_center { 1 } else { 0 }, Point.zero()))
  distorted(box, point => point + vec3(0.0, 0.0, tilt * point.x * point.y / 100_000.0))
}

// A skull with each coordinate multiplied by its own factor.
pub fn scaled(skull: Evidence, x: F64, y: F64, z: F64) -> Evidence {
  distorted(skull, point => point * vec3(x, y, z))
}

// A point somewhere in a living skull.
pub fn any_bone(edit rng: random.Rng) -> Point { any_point(edit rng) * vec3(200.0, 450.0, 100.0) }

pub fn bones(seed: u32, count: Size) -> List<Point> {
  var rng = random.new(seed)
  List.filled_by(count, _ => any_bone(edit rng))
}

// A point on the surface of a skull that narrows to its snout, as a whale's does. It's `angle`
// above the middle of the right side.
pub fn whale_bone(y: F64, angle: F64) -> Point {
  vec3((130.0 - 0.2 * y) * angle.cos(), y, (85.0 - 0.11 * y) * angle.sin())
}

// Landmarks along that skull, which reach only this fraction of its height.
pub fn whale_skull(seed: u32, height: F64) -> Evidence {
  var rng = random.new(seed)
  count = rng.between(6, 12)
  rights = List.filled_by(count, i => {
    y = 960.0 * (F64(i) + rng.float()) / F64(count) - 480.0
    whale_bone(y, (0.3 + 0.9 * rng.float()) * (if i % 2 == 0 { 1.0 } else { -1.0 }))
  })

  midline = [(-450.0, 1.0), (-200.0, -1.0), (150.0, 1.0), (480.0, -1.0)].map(
    ((y, side)) => whale_bone(y, side * pi / 2.0)
  )
  scaled(symmetric_skull(rights, midline), 1.0, 1.0, height)
}

pub fn flipped(point: Point) -> Point { vec3(-point.x, point.y, point.z) }

pub fn distorted(skull: Evidence, distort: fn(Point) -> Point) -> Evidence {
  Evidence {
    pairs: skull.pairs.map(pair => Match { left: distort(pair.left), right: distort(pair.right) }),
    midline: skull.midline.map(point => distort(point)),
  }
}

// The skull with the pairs at these positions entered backward.
pub fn swapped(take skull: Evidence, positions: [Int]) -> Evidence {
  for at in positions { swap(edit skull.pairs[at].left, edit skull.pairs[at].right) }
  skull
}

// The skull with the right sides of two of its pairs exchanged.
pub fn mismatched(take skull: Evidence, one: Int, other: Int) -> Evidence {
  (skull.pairs[one].right, skull.pairs[other].right) =
    (skull.pairs[other].right, skull.pairs[one].right)
  skull
}

// Slides the right side forward and up, by an angle whose tangent is 0.5.
pub fn sheared(point: Point) -> Point { point + vec3(0.0, 0.4, 0.3) * point.x }

// Curves the snout to the right, and twists it.
pub fn bent(point: Point) -> Point {
  along = point.y / 500.0
  point + vec3(40.0 * along * along - 0.1 * along * point.z, 0.0, 0.1 * along * point.x)
}

pub fn bent_fossil(seed: u32) -> Evidence {
  distorted(living_skull(seed), point => sheared(bent(point)))
}

// Turns the tip of the snout one way about the skull's length, and the back of the skull the other.
pub fn twisted(point: Point, degrees: F64) -> Point {
  angle = degrees.to_radians() * point.y / 500.0
  (cos, sin) = (angle.cos(), angle.sin())
  vec3(point.x * cos - point.z * sin, point.y, point.x * sin + point.z * cos)
}

// What the rock did to a skull. None of it turns the plane of symmetry as a whole.
pub data Burial { twist_degrees: F64, snout_shift: F64, slide: Point, pose: Pose }

pub fn Burial.new(edit rng: random.Rng) -> Burial {
  amounts = any_point(edit rng)
  Burial {
    twist_degrees: 20.0 * amounts.x,
    snout_shift: 80.0 * amounts.y,
    slide: any_point(edit rng) * vec3(0.0, 0.3, 0.3),
    pose: Pose.new(u32(rng.below(1_000_000))),
  }
}

pub fn Burial.apply(self, point: Point) -> Point {
  curved = twisted(point, @twist_degrees) + vec3(@snout_shift * (point.y / 500.0).powi(2), 0.0, 0.0)
  @pose.place(curved + @slide * curved.x)
}

// The landmarks of a buried whale, each marked to within a millimeter along each axis.
pub fn Burial.landmarks(self, seed: u32, height: F64) -> List<Landmark> {
  var rng = random.new(seed)
  marked(distorted(whale_skull(seed, height), point => @apply(point) + any_point(edit rng)))
}

pub fn pair_of(left: Mark, right: Mark) -> Landmark { :pair(Pair { left, right }) }

// A pair that's observed on both sides of x = 0.
pub fn whole_pair(right: Point) -> Landmark { pair_of(:observed(flipped(right)), :observed(right)) }

// The pairs, and then the midline points, all marked as observed.
pub fn marked(skull: Evidence) -> List<Landmark> {
  skull.pairs.map(pair => pair_of(:observed(pair.left), :observed(pair.right)))
    + skull.midline.map(point => Landmark.midline(:observed(point)))
}

// The small skull's landmarks, multiplied by these factors.
pub fn base(x: F64 = 1.0, y: F64 = 1.0, z: F64 = 1.0) -> List<Landmark> {
  marked(scaled(small_skull(), x, y, z))
}

pub fn base_with(at: Size, take landmark: Landmark) -> List<Landmark> {
  var landmarks = base()
  landmarks[at] = landmark
  landmarks
}

pub fn on_midline(y: F64, z: F64) -> Landmark { :midline(:observed(vec3(0.0, y, z))) }

pub const lost_pair = pair_of(:lost, :lost)

// The root mean square error in the distances between points, which no change of pose affects.
pub fn shape_error(points: [Point], living: [Point]) -> F64 {
  var squares = List<F64>()
  for i in 0..points.size {
    for j in 0..i {
      squares.push(((points[i] - points[j]).length() - (living[i] - living[j]).length()).powi(2))
    }
  }

  (squares.sum() / F64(squares.size)).sqrt()
}

// A slow measure of thickness that shares nothing with Spread's. It needs no center and solves no
// cubic. It turns the lines between all the points, about one axis after another, until the cloud
// lies square to the axes (Jacobi's method).
pub fn plain_thickness(points: [Point]) -> F64 {
  var lines = List<Point>()
  for i, point in points {
    for other in points[..i] { lines.push(point - other) }
  }

  for _ in 0..18 {
    lean = lines.sum(line => line.x * line.y)
    excess = lines.sum(line => line.x * line.x - line.y * line.y)
    angle = if lean == 0.0 { 0.0 } else { (2.0 * lean / excess).atan() / 2.0 }
    (cos, sin) = (angle.cos(), angle.sin())
    for edit line in lines {
      line = vec3(line.y * cos - line.x * sin, line.z, line.x * cos + line.y * sin)
    }
  }

  x = lines.sum(line => line.x * line.x)
  y = lines.sum(line => line.y * line.y)
  z = lines.sum(line => line.z * line.z)
  (min(x, min(y, z)) / max(x, max(y, z))).sqrt()
}

// What becomes of the volume of a tiny octahedron around the point. It only calls `apply`.
pub fn measured_volume_ratio(warp: Warp, point: Point) -> F64 {
  edges =
    axes.map(axis => (warp.apply(point + axis * 1e-3) - warp.apply(point - axis * 1e-3)) / 2e-3)
  edges[0].cross(edges[1]).dot(edges[2])
}
