import vectors { vec3 }
import ./samples {
  Pose, bent_fossil, bones, distorted, living_skull, mismatched, posed_stretch, sheared,
}

fn plain_warp_mesh(warp: Warp, edit vertices: [Point], edit moved: [F64]) {
  for i in 0..vertices.size {
    restored = warp.apply(vertices[i])
    moved[i] = (restored - vertices[i]).length()
    vertices[i] = restored
  }
}

fn matches_plain(seed: u32, count: Size, is_stretched: Bool = false) -> Bool {
  var warp = Warp.of(bent_fossil(seed))
  if is_stretched {
    warp.stretch = posed_stretch(Pose.new(seed), vec3(1.2, 1.7, 1.0))
  }

  var vertices = bones(seed, count), moved = List.filled(count, -1.0)
  var plain_vertices = copy vertices, plain_moved = copy moved
  warp_mesh(warp, edit vertices, edit moved)
  plain_warp_mesh(warp, edit plain_vertices, edit plain_moved)
  vertices == plain_vertices and moved == plain_moved
}

test "it gives exactly the plain loop's answers" (seed: u32, count: u8) {
  expect matches_plain(seed, count)
}

test "it matches the plain loop with a stretch" (seed: u32, count: u8) {
  expect matches_plain(seed, count, true)
}

test "it matches the plain loop where one run ends and the next begins" {
  expect matches_plain(1, each(run_size - 1, run_size, run_size + 1, 2 * run_size + lanes + 3))
}

fn folding_warp() -> Warp {
  Warp.of(mismatched(distorted(living_skull(1), sheared), 1, 3))
}

test "it finds the fold that a plain search does" (seed: u32, count: u8) {
  warp = Warp.of(mismatched(distorted(living_skull(seed), sheared), 1, 3))
  vertices = bones(seed, count)
  expect find_fold(warp, vertices)
    == vertices.find_where(vertex => warp.volume_ratio_at(vertex) <= 0.0)
}

// Two points that are all but the same, of which only the second is folded.
fn edge_of_fold(warp: Warp) -> (Point, Point) {
  points = bones(1, 1000)
  var sound = points.first_where(bone => warp.volume_ratio_at(bone) > 0.0) else panic("all folded")
  var folded = points.first_where(bone => warp.volume_ratio_at(bone) < 0.0) else panic("no fold")
  for _ in 0..60 {
    middle = (sound + folded) / 2.0
    if warp.volume_ratio_at(middle) > 0.0 { sound = middle } else { folded = middle }
  }

  (sound, folded)
}

test "it names the first vertex that's just folded, wherever that is in the mesh" {
  warp = folding_warp()
  (sound, folded) = edge_of_fold(warp)
  count = each(1, lanes, 2 * lanes + 3, run_size + 1, 2 * run_size + lanes + 3)
  var vertices = List.filled(count, sound)
  expect find_fold(warp, vertices) is none

  for at in reverse 0..count {
    if at < 2 * lanes or at >= count - 2 * lanes or (at - run_size).abs() <= 1 {
      vertices[at] = folded
      expect find_fold(warp, vertices) == at
    }
  }
}

test "a vertex that's left with exactly no volume is folded" {
  var warp = Warp.of(living_skull(1))
  warp.spline.knots = []
  (warp.spline.y, warp.spline.z) = (Point.zero(), Point.zero())
  vertices = List.filled(each(1, lanes), Point.zero())

  warp.spline.x = vec3(-1.0, 0.0, 0.0)
  expect find_fold(warp, vertices) == 0
  warp.spline.x.x += F64.epsilon()
  expect find_fold(warp, vertices) is none
}
