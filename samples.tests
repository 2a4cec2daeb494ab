// Shapes and comparisons that several modules' tests share.

import random
import vectors { vec3 }
import ./landmarks { Point }

pub fn is_near(a: Point, b: Point, tolerance: F64 = 1e-9) -> Bool { (a - b).length() <= tolerance }

// A point in the cube from -1 to 1.
pub fn any_point(edit rng: random.Rng) -> Point {
  vec3(rng.float(), rng.float(), rng.float()) * 2.0 - 1.0
}

// A rotation and a shift, such as a scanner's choice of axes.
pub data Pose { x: Point, y: Point, z: Point, origin: Point }

pub fn Pose.new(seed: u32) -> Pose {
  var rng = random.new(seed)
  x = any_point(edit rng).normalize() else panic("a random point is seldom zero")
  y = x.cross(any_point(edit rng)).normalize() else panic("or parallel to another")
  Pose { x, y, z: x.cross(y), origin: any_point(edit rng) * 500.0 }
}

pub fn Pose.turn(self, vector: Point) -> Point { @x * vector.x + @y * vector.y + @z * vector.z }

pub fn Pose.place(self, point: Point) -> Point { @origin + @turn(point) }
