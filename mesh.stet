// Warps a whole mesh, and searches one for a fold. A scan has millions of vertices, and each takes
// a square root for every landmark, so this works on several vertices at a time and on every core.

import parallel
import vectors { vec3 }
import ./landmarks { Point }
import ./spline { Knot, Slopes, pull_on, slopes_at }
import ./warp { Warp }

// A thread takes this many vertices at a time.
const run_size = 4096

// This many vertices go through the knots side by side.
const lanes = 8

// `now` is exactly what the plain warp makes of `was`, and `moved` is the distance between them.
pub spec fn is_warped(warp: Warp, was: Point, now: Point, moved: F64) -> Bool {
  identical(now, warp.apply(was)) and identical(moved, (now - was).length())
}

pub fn warp_mesh(warp: Warp, edit vertices: [Point], edit moved: [F64]) {
  require moved.size == vertices.size

  claim every i in 0..vertices.size { is_warped(warp, (old vertices)[i], vertices[i], moved[i]) }

  parallel.each_index(vertices.size.ceil_div(run_size), run => {
    warp_run(warp, edit vertices.chunk_up_to(run, run_size), edit moved.chunk_up_to(run, run_size))
  })
}

fn warp_run(warp: Warp, edit vertices: [Point], edit moved: [F64]) {
  require moved.size == vertices.size

  claim every i in 0..vertices.size { is_warped(warp, (old vertices)[i], vertices[i], moved[i]) }

  var at = 0
  while at + lanes <= vertices.size {
    // The vertices before `at` are done, and the rest are untouched.
    invariant every i in 0..at { is_warped(warp, (old vertices)[i], vertices[i], moved[i]) }
    invariant every i in at..vertices.size { identical(vertices[i], (old vertices)[i]) }

    var points = [Point.zero(); lanes]
    for k in 0..lanes { points[k] = warp.shear.undo(vertices[at + k]) }

    pulls = pulls_on(points, warp.spline.knots)
    for k in 0..lanes {
      symmetric = warp.spline.apply_with(points[k], pulls[k])
      move(edit vertices[at + k], edit moved[at + k], warp.finish(symmetric))
    }

    at += lanes
  }

  for i in at..vertices.size {
    move(edit vertices[i], edit moved[i], warp.apply(vertices[i]))
  }
}

fn move(edit vertex: Point, edit moved: F64, to: Point) {
  moved = (to - vertex).length()
  vertex = to
}

simd fn pulls_on(points: [Point; lanes], knots: [Knot]) -> [Point; lanes] {
  claim every k in 0..lanes { identical(result[k], pull_on(points[k], knots)) }

  var xs = [0.0; lanes], ys = [0.0; lanes], zs = [0.0; lanes]
  for k in 0..lanes {
    (xs[k], ys[k], zs[k]) = (points[k].x, points[k].y, points[k].z)
  }

  var pull_x = [0.0; lanes], pull_y = [0.0; lanes], pull_z = [0.0; lanes]
  for done, knot in knots {
    invariant every k in 0..lanes {
      identical(
        vec3(pull_x[k], pull_y[k], pull_z[k]),
        pull_on.given(points[k], knots).after(done).pull,
      )
    }

    for k in 0..lanes {
      distance = (vec3(xs[k], ys[k], zs[k]) - knot.at).length()
      pull_x[k] += knot.weight.x * distance
      pull_y[k] += knot.weight.y * distance
      pull_z[k] += knot.weight.z * distance
    }
  }

  var pulls = [Point.zero(); lanes]
  for k in 0..lanes { pulls[k] = vec3(pull_x[k], pull_y[k], pull_z[k]) }
  pulls
}

// The warp turns the bone inside out at this vertex, or leaves it no volume.
pub spec fn is_folded(warp: Warp, vertex: Point) -> Bool {
  not (warp.volume_ratio_at(vertex) > 0.0)
}

pub spec fn is_first_fold(warp: Warp, vertices: [Point], at: Int) -> Bool {
  0 <= at < vertices.size
    and is_folded(warp, vertices[at])
    and every before in 0..at { not is_folded(warp, vertices[before]) }
}

// A search is split into no more than this many parts, so its memory doesn't grow with the mesh.
const max_parts = 256

pub fn find_fold(warp: Warp, vertices: [Point]) -> Size? {
  claim if result is some(at) { is_first_fold(warp, vertices, at) }
  claim if result is none {
    every vertex in vertices { not is_folded(warp, vertex) }
  }

  size = max(vertices.size.ceil_div(max_parts), run_size)
  folds = parallel.filled_by(vertices.size.ceil_div(size), part => {
    find_fold_between(warp, vertices, part * size, min((part + 1) * size, vertices.size))
  })

  for part, fold in folds {
    invariant every i in 0..min(part * size, vertices.size) { not is_folded(warp, vertices[i]) }

    if fold is some(at) { return at }
  }

  none
}

fn find_fold_between(warp: Warp, vertices: [Point], start: Size, end: Size) -> Size? {
  require start <= end <= vertices.size

  claim if result is some(at) { start <= at < end and is_folded(warp, vertices[at]) }
  claim every i in start..(result else end) { not is_folded(warp, vertices[i]) }

  var at = start
  while at + lanes <= end {
    var points = [Point.zero(); lanes]
    for k in 0..lanes { points[k] = warp.shear.undo(vertices[at + k]) }

    slopes = slopes_at_each(points, warp.spline.knots)
    for k in 0..lanes {
      if not (warp.spline.volume_ratio_with(slopes[k]) > 0.0) { return at + k }
    }

    at += lanes
  }

  for i in at..end {
    if not (warp.volume_ratio_at(vertices[i]) > 0.0) { return i }
  }

  none
}

simd fn slopes_at_each(points: [Point; lanes], knots: [Knot]) -> [Slopes; lanes] {
  claim every k in 0..lanes { identical(result[k], slopes_at(points[k], knots)) }

  var xs = [0.0; lanes], ys = [0.0; lanes], zs = [0.0; lanes]
  for k in 0..lanes {
    (xs[k], ys[k], zs[k]) = (points[k].x, points[k].y, points[k].z)
  }

  // A knot's nearness is worked out a pass early, so that the sums don't have to wait for it.
  var nearness = [0.0; lanes]
  if not knots.is_empty() {
    for k in 0..lanes { nearness[k] = knots[0].nearness(vec3(xs[k], ys[k], zs[k])) }
  }

  // These are the slopes along each axis, with a row for each coordinate.
  var x = [[0.0; lanes]; 3], y = [[0.0; lanes]; 3], z = [[0.0; lanes]; 3]
  for done, knot in knots {
    invariant every k in 0..lanes {
      identical(lane(x, k), slopes_at.given(points[k], knots).after(done).x)
        and identical(lane(y, k), slopes_at.given(points[k], knots).after(done).y)
        and identical(lane(z, k), slopes_at.given(points[k], knots).after(done).z)
    }

    invariant if done < knots.size {
      every k in 0..lanes { identical(nearness[k], knots[done].nearness(points[k])) }
    }

    next = knots[min(done + 1, knots.size - 1)]
    for k in 0..lanes {
      point = vec3(xs[k], ys[k], zs[k])
      away = (point - knot.at) * nearness[k]
      nearness[k] = next.nearness(point)
      add_to_lane(edit x, k, knot.weight * away.x)
      add_to_lane(edit y, k, knot.weight * away.y)
      add_to_lane(edit z, k, knot.weight * away.z)
    }
  }

  var slopes = [Slopes { x: Point.zero(), y: Point.zero(), z: Point.zero() }; lanes]
  for k in 0..lanes {
    slopes[k] = Slopes { x: lane(x, k), y: lane(y, k), z: lane(z, k) }
  }

  slopes
}

type Lane = Int where 0 <= it < lanes

inline fn lane(rows: [[F64; lanes]; 3], k: Lane) -> Point {
  vec3(rows[0][k], rows[1][k], rows[2][k])
}

inline fn add_to_lane(edit rows: [[F64; lanes]; 3], k: Lane, amount: Point) {
  rows[0][k] += amount.x
  rows[1][k] += amount.y
  rows[2][k] += amount.z
}
