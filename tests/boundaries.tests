// `triangulate`, given a boundary and no holes.

import ./helpers/calls { mesh_of }
import ./helpers/random_rings { GridSize, grow }
import ./helpers/slow_ears { snips_best_ears }
import ./helpers/slow_geometry { Ring, double_area, flaw_in, pieces_of }

const comb: Ring = [(0, 0), (10, 0), (10, 9), (8, 9), (7, 2), (5, 8), (3, 1), (2, 9), (0, 7)]
const notch_on_diagonal: Ring = [(0, 0), (4, 0), (4, 4), (2, 2), (0, 4)]
const runs_on_every_side: Ring = [(0, 0), (1, 0), (2, 0), (3, 0), (2, 1), (1, 2), (0, 3), (0, 1)]
const thin_fan: Ring = [(0, 0), (10, 0), (20, 0), (30, 0), (40, 0), (20, 1)]

test "concave shapes and straight runs are filled, using every vertex" {
  ring = each(comb, notch_on_diagonal, runs_on_every_side, thin_fan)
  mesh = mesh_of([ring])
  expect mesh.triangles.size == ring.size - 2
  expect flaw_in(mesh, [ring]) is none
}

test "a clockwise boundary gives counterclockwise triangles too" {
  ring = comb.reversed()
  expect flaw_in(mesh_of([ring]), [ring]) is none
}

test "of the vertices at one point, only the first is used" {
  mesh = mesh_of([[(0, 0), (4, 0), (4, 0), (0, 4), (0, 0)]])
  expect mesh.triangles.map(triangle => triangle.sorted()) == [[0, 1, 3]]
}

test "a boundary may touch itself" {
  pinched: Ring = [(0, 0), (8, 0), (8, 4), (4, 0), (0, 4)]
  looped_inward: Ring = [(0, 0), (9, 0), (9, 9), (0, 9), (0, 0), (2, 5), (5, 2)]
  hourglass: Ring = [(0, 0), (4, 0), (2, 2), (4, 4), (0, 4), (2, 2)]
  ring = each(looped_inward, looped_inward.reversed(), hourglass, pinched)
  expect flaw_in(mesh_of([ring]), [ring]) is none
}

test "a boundary may pass through itself at a vertex, if all its lobes wind the same way" {
  pinwheel: Ring = [(-4, 0), (0, 0), (4, 0), (2, 4), (0, 0), (-2, -4), (2, -4), (0, 0), (-2, 4)]
  expect flaw_in(mesh_of([pinwheel]), [pinwheel]) is none
}

test "a saw with hundreds of uneven teeth is filled" {
  teeth = List.filled_by(400, i => (400 - i, 1 + (i * i) % 37))
  ring = teeth + [(0, 0), (401, 0)]
  expect flaw_in(mesh_of([ring]), [ring]) is none
}

test "the halves of a square are neighbors across its diagonal, and have no others" {
  mesh = mesh_of([[(0, 0), (1, 0), (1, 1), (0, 1)]])
  for number, triangle in mesh.triangles {
    for side in 0..3 {
      is_diagonal = (triangle[side] - triangle[(side + 1) % 3]).abs() == 2
      expect mesh.neighbors[number][side] == if is_diagonal { some(1 - number) } else { none }
    }
  }
}

test "a long diamond is cut across its waist, wherever its list starts" {
  diamond: Ring = [(0, 0), (10, -1), (20, 0), (10, 1)]
  start = each(0..4)
  ring = diamond[start..] + diamond[..start]
  expect mesh_of([ring]).triangles
    .all(triangle => triangle.count(vertex => ring[vertex].0 == 10) == 2)
}

test "each triangle is the best-shaped ear that's left" {
  expect takes_best_ears(each(comb, notch_on_diagonal, runs_on_every_side, thin_fan))
}

test "in random simple polygons too, the best ear is taken first" (seed: u32, grid: GridSize) {
  set_time_limit(120s)
  ring = grow(seed, grid, 60, _ => {})[0]
  is_simple = Set.of(ring).size == ring.size and pieces_of(ring, ring).size == ring.size
  if is_simple {
    expect takes_best_ears(if double_area(ring) > 0 { ring } else { ring.reversed() })
  }
}

// The ring has to be simple and counterclockwise.
fn takes_best_ears(ring: Ring) -> Bool { snips_best_ears(mesh_of([ring]), ring, [ring]) }
