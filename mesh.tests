import random
import ./samples { any_bone, bent, distorted, living_skull, sheared }

fn plain_warp_mesh(warp: Warp, edit vertices: [Point], edit moved: [F64]) {
  for i in 0..vertices.size {
    restored = warp.apply(vertices[i])
    moved[i] = (restored - vertices[i]).length()
    vertices[i] = restored
  }
}

fn matches_plain(seed: u32, count: Size) -> Bool {
  var rng = random.new(seed)
  warp = Warp.of(distorted(living_skull(seed), point => sheared(bent(point))))
  var vertices = List.filled_by(count, _ => any_bone(edit rng)), moved = List.filled(count, -1.0)
  var plain_vertices = copy vertices, plain_moved = copy moved
  warp_mesh(warp, edit vertices, edit moved)
  plain_warp_mesh(warp, edit plain_vertices, edit plain_moved)
  vertices == plain_vertices and moved == plain_moved
}

test "it gives exactly the plain loop's answers" (seed: u32, count: u8) {
  expect matches_plain(seed, count)
}

test "it does so where one run ends and the next begins" {
  expect matches_plain(1, each(run_size - 1, run_size, run_size + 1, 2 * run_size + lanes + 3))
}
