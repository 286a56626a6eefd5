// Skipping straight runs should be just like never having been given their marks. So the slow
// geometry judges each mesh against the rings without them, and the rules for bridges and the order
// of ears carry over from the mesh that those rings get.

import earclip { Mesh, Shape }
import random
import ./helpers/calls { mesh_of, shape_of }
import ./helpers/drawing { stretched }
import ./helpers/random_rings { GridSize, grow, grow_shape, scribble }
import ./helpers/slow_geometry { Ring, first_vertices, flaw_in, flaw_in_indexes }
import ./helpers/slow_runs { with_marks, without_marks }
import ./helpers/slow_shapes { flaw_in_shape }

// The same triangles, by the numbers that their points have in `bare`, or -1 if they have none.
fn renumbered(mesh: Mesh, rings: [Ring], bare: [Ring]) -> Mesh {
  firsts = first_vertices(bare)
  numbers = rings.flat_map(ring => ring).map(spot => firsts.get(spot) else -1)
  triangles = mesh.triangles.map(([a, b, c]) => [numbers[a], numbers[b], numbers[c]])
  Mesh { triangles, neighbors: mesh.neighbors }
}

fn check_polygon(rings: [Ring]) {
  _ = mesh_of(rings) catch problem {
    _ = mesh_of(rings, skip_straight_runs: true) catch e {
      expect e == problem
      return
    }

    panic("{rings} is accepted")
  }

  mesh = mesh_of(rings, skip_straight_runs: true)
  expect flaw_in_indexes(mesh, rings) is none

  bare = without_marks(rings)
  bare_mesh = renumbered(mesh, rings, bare)
  expect flaw_in(bare_mesh, bare) is none
  expect bare_mesh == mesh_of(bare)
}

fn check_shape(rings: [Ring]) {
  _ = shape_of(rings) catch problem {
    _ = shape_of(rings, skip_straight_runs: true) catch e {
      expect e == problem
      return
    }

    panic("{rings} is accepted")
  }

  shape = shape_of(rings, skip_straight_runs: true)
  expect flaw_in_indexes(shape.mesh, rings) is none

  bare = without_marks(rings)
  bare_shape = Shape { mesh: renumbered(shape.mesh, rings, bare), parts: shape.parts }
  expect flaw_in_shape(bare_shape, bare) is none
  expect bare_shape == shape_of(bare)
}

test "every ring of five vertices on a 3 by 3 grid loses just its marks, or is refused as before" {
  set_time_limit(120s)
  for code in 0..9.pow(5) {
    check_polygon([List.filled_by(5, i => (code / 9.pow(i) % 3, code / 9.pow(i) / 3 % 3))])
  }
}

test "random polygons lose just their marks, or are refused as before" (seed: u32, grid: GridSize) {
  set_time_limit(120s)
  var rng = random.new(seed)
  _ = grow(seed, grid, 60, rings => check_polygon(with_marks(rings, edit rng)))
}

test "random shapes lose just their marks, or are refused as before" (seed: u32, grid: GridSize) {
  set_time_limit(120s)
  var rng = random.new(seed)
  _ = grow_shape(seed, grid, 40, rings => check_shape(with_marks(rings, edit rng)))
}

test "rings with many faults are refused for the same one either way" (seed: u32) {
  set_time_limit(120s)
  var rng = random.new(seed)
  for _ in 0..100 {
    rings = with_marks(scribble(edit rng), edit rng)
    check_polygon(rings)
    check_shape(rings)
  }
}

test "a run can span the whole range of Int" (seed: u32, grid: GridSize) {
  set_time_limit(120s)
  var rng = random.new(seed)
  rings = with_marks(grow_shape(seed, grid, 30, _ => {}), edit rng)
  shape = shape_of(stretched(rings), skip_straight_runs: true)
  expect flaw_in_indexes(shape.mesh, rings) is none

  bare = without_marks(rings)
  expect flaw_in_shape(Shape { ..shape, mesh: renumbered(shape.mesh, rings, bare) }, bare) is none
}
