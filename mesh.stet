// Warps a whole mesh. A scan has millions of vertices, and each takes a square root for every
// landmark, so this works on several vertices at a time and on every core.

import parallel
import vectors { vec3 }
import ./landmarks { Point }
import ./spline { Knot, pull_on }
import ./warp { Warp }

// A thread takes this many vertices at a time.
const run_size = 4096

// This many vertices go through the knots side by side.
const lanes = 8

// `now` is exactly what the plain warp makes of `was`, and `moved` is the distance between them.
pub spec fn is_warped(warp: Warp, was: Point, now: Point, moved: F64) -> Bool {
  identical(now, warp.apply(was)) and identical(moved, (now - was).length())
}

pub fn warp_mesh(warp: Warp, edit vertices: [Point], edit moved: [F64]) {
  require moved.size == vertices.size

  claim every i in 0..vertices.size { is_warped(warp, (old vertices)[i], vertices[i], moved[i]) }

  parallel.each_index(vertices.size.ceil_div(run_size), run => {
    warp_run(warp, edit vertices.chunk_up_to(run, run_size), edit moved.chunk_up_to(run, run_size))
  })
}

fn warp_run(warp: Warp, edit vertices: [Point], edit moved: [F64]) {
  require moved.size == vertices.size

  claim every i in 0..vertices.size { is_warped(warp, (old vertices)[i], vertices[i], moved[i]) }

  var at = 0
  while at + lanes <= vertices.size {
    // The vertices before `at` are done, and the rest are untouched.
    invariant every i in 0..at { is_warped(warp, (old vertices)[i], vertices[i], moved[i]) }
    invariant every i in at..vertices.size { identical(vertices[i], (old vertices)[i]) }

    var points = [Point.zero(); lanes]
    for k in 0..lanes { points[k] = warp.shear.undo(vertices[at + k]) }

    pulls = pulls_on(points, warp.spline.knots)
    for k in 0..lanes {
      move(edit vertices[at + k], edit moved[at + k], warp.spline.apply_with(points[k], pulls[k]))
    }

    at += lanes
  }

  for i in at..vertices.size {
    move(edit vertices[i], edit moved[i], warp.apply(vertices[i]))
  }
}

fn move(edit vertex: Point, edit moved: F64, to: Point) {
  moved = (to - vertex).length()
  vertex = to
}

simd fn pulls_on(points: [Point; lanes], knots: [Knot]) -> [Point; lanes] {
  claim every k in 0..lanes { identical(result[k], pull_on(points[k], knots)) }

  var xs = [0.0; lanes], ys = [0.0; lanes], zs = [0.0; lanes]
  for k in 0..lanes {
    (xs[k], ys[k], zs[k]) = (points[k].x, points[k].y, points[k].z)
  }

  var pull_x = [0.0; lanes], pull_y = [0.0; lanes], pull_z = [0.0; lanes]
  for done, knot in knots {
    invariant every k in 0..lanes {
      identical(
        vec3(pull_x[k], pull_y[k], pull_z[k]),
        pull_on.given(points[k], knots).after(done).pull,
      )
    }

    for k in 0..lanes {
      distance = (vec3(xs[k], ys[k], zs[k]) - knot.at).length()
      pull_x[k] += knot.weight.x * distance
      pull_y[k] += knot.weight.y * distance
      pull_z[k] += knot.weight.z * distance
    }
  }

  var pulls = [Point.zero(); lanes]
  for k in 0..lanes { pulls[k] = vec3(pull_x[k], pull_y[k], pull_z[k]) }
  pulls
}
