// The slow geometry judges `triangulate`'s answers for generated rings.

import random
import ./helpers/calls { mesh_of }
import ./helpers/drawing { stretched }
import ./helpers/random_rings { GridSize, grow, scribble }
import ./helpers/slow_faults { is_true_of }
import ./helpers/slow_geometry { Ring, flaw_in, is_valid }

// Returns what the package gets wrong about a polygon, which may or may not be valid.
fn mistake_on(rings: [Ring]) -> Text? {
  mesh = mesh_of(rings) catch problem {
    if is_valid(rings) { return "{rings} is refused: {problem}" }
    if not is_true_of(problem, rings) { return "in {rings}, it's untrue that {problem}" }
    return none
  }

  if not is_valid(rings) { return "{rings} is accepted" }
  flaw_in(mesh, rings).map(flaw => "in {rings}, {flaw}")
}

test "every ring of five vertices on a 3 by 3 grid is either filled or rightly refused" {
  set_time_limit(120s)
  for code in 0..9.pow(5) {
    ring = List.filled_by(5, i => (code / 9.pow(i) % 3, code / 9.pow(i) / 3 % 3))
    expect mistake_on([ring]) is none
  }
}

test "random polygons with holes are either filled or rightly refused" (seed: u32, grid: GridSize) {
  set_time_limit(120s)
  _ = grow(seed, grid, 80, rings => { expect mistake_on(rings) is none })
}

test "rings with many faults are refused for one that they have" (seed: u32) {
  set_time_limit(120s)
  var rng = random.new(seed)
  for _ in 0..200 { expect mistake_on(scribble(edit rng)) is none }
}

test "coordinates can be anywhere in the range of Int" (seed: u32, grid: GridSize) {
  set_time_limit(120s)
  rings = grow(seed, grid, 40, _ => {})
  mesh = mesh_of(stretched(rings, along_x: each(false, true), along_y: each(false, true)))
  expect flaw_in(mesh, rings) is none
}
