// `skip_straight_runs`, in both calls.

import earclip
import ./helpers/calls { double_area_of, mesh_of, shape_of, vertices_in }
import ./helpers/drawing { square }
import ./helpers/slow_geometry { Ring }

const with_midpoints: Ring = [(0, 0), (2, 0), (4, 0), (4, 2), (4, 4), (2, 4), (0, 4), (0, 2)]

test "a square's midpoints are left out" {
  mesh = mesh_of([with_midpoints], skip_straight_runs: true)
  expect mesh.triangles.size == 2 and double_area_of(mesh.triangles, [with_midpoints]) == 2 * 16
  expect vertices_in(mesh.triangles) == [0, 2, 4, 6]
  expect mesh.neighbors.map(sides => sides.filter_map(neighbor => neighbor)) == [[1], [0]]
}

test "they're kept unless I ask" {
  mesh = earclip.triangulate(with_midpoints, [], spot => spot)
  expect mesh.triangles.size == 6 and vertices_in(mesh.triangles) == [0, 1, 2, 3, 4, 5, 6, 7]
  expect earclip.triangulate(with_midpoints, [], spot => spot, skip_straight_runs: false) == mesh
}

test "a ring may start on a run, and end by repeating its start" {
  mesh = mesh_of([[(2, 0), (4, 0), (4, 4), (0, 4), (0, 0), (2, 0)]], skip_straight_runs: true)
  expect mesh.triangles.size == 2 and vertices_in(mesh.triangles) == [1, 2, 3, 4]
}

test "a hole's runs are skipped too" {
  rings: List<Ring> = [
    [(0, 0), (5, 0), (10, 0), (10, 10), (0, 10)],
    [(2, 2), (4, 4), (6, 6), (6, 2)],
  ]
  mesh = mesh_of(rings, skip_straight_runs: true)
  expect mesh.triangles.size == 7 and double_area_of(mesh.triangles, rings) == 2 * 92
  expect vertices_in(mesh.triangles) == [0, 2, 3, 4, 5, 7, 8]
}

test "a point that's repeated in a row counts once, on a run or at a turn" {
  mesh = mesh_of([[(0, 0), (3, 0), (3, 0), (6, 0), (6, 0), (0, 6)]], skip_straight_runs: true)
  expect mesh.triangles.size == 1 and vertices_in(mesh.triangles) == [0, 3, 5]
}

test "the slightest bend is a turn" {
  ring: Ring = [(0, 0), (1000000001, 1000000000), (2000000003, 2000000001), (0, 2000000001)]
  mesh = mesh_of([ring], skip_straight_runs: true)
  expect mesh.triangles.size == 2 and vertices_in(mesh.triangles) == [0, 1, 2, 3]
}

test "a point on a run is kept where a hole touches it, and the first vertex there stands for it" {
  boundary: Ring = [(0, 0), (2, 0), (5, 0), (10, 0), (10, 10), (0, 10)]
  mesh = mesh_of([boundary, [(5, 0), (7, 3), (3, 3)]], skip_straight_runs: true)
  expect mesh.triangles.size == 6 and vertices_in(mesh.triangles) == [0, 2, 3, 4, 5, 7, 8]
}

test "a point is kept where a ring comes back to it, even if it goes straight through each time" {
  pinwheel: Ring = [(-4, 0), (0, 0), (4, 0), (2, 4), (0, 0), (-2, -4), (2, -4), (0, 0), (-2, 4)]
  mesh = mesh_of([pinwheel], skip_straight_runs: true)
  expect mesh.triangles.size == 3 and mesh.triangles.all(triangle => triangle.has(1))
}

test "a bridge passes over a nearer vertex that's left out" {
  rings: List<Ring> = [square(0, 20) + [(0, 10)], [(1, 10), (5, 8), (5, 12)]]
  mesh = mesh_of(rings, skip_straight_runs: true)
  expect mesh.triangles.size == 7 and double_area_of(mesh.triangles, rings) == 2 * 392
  expect vertices_in(mesh.triangles) == [0, 1, 2, 3, 5, 6, 7]
}

test "a spike is no run, and a refusal names the edges as they were given" {
  spiked: Ring = [(0, 0), (4, 0), (9, 0), (4, 0), (0, 4)]
  bow_tie: Ring = [(0, 0), (1, 1), (4, 4), (4, 0), (0, 4)]
  expect mesh_of([spiked], skip_straight_runs: true) fails :edges_overlap(1, 2)
  expect mesh_of([bow_tie], skip_straight_runs: true) fails :edges_cross(1, 3)
}

const letter_i: List<Ring> = [
  [(0, 0), (2, 0), (2, 3), (2, 6), (0, 6), (0, 3)],
  [(0, 8), (0, 10), (1, 10), (2, 10), (2, 8)],
]

test "each part of the letter i is two triangles" {
  shape = shape_of(letter_i, skip_straight_runs: true)
  expect shape.parts.map(part => (part.outer_ring, part.start, part.end)) == [(0, 0, 2), (1, 2, 4)]
  expect vertices_in(shape.mesh.triangles[..2]) == [0, 1, 3, 4]
  expect vertices_in(shape.mesh.triangles[2..]) == [6, 7, 9, 10]
}

test "loose rings keep their runs too, unless I ask" {
  shape = earclip.triangulate_shape(letter_i, spot => spot)
  expect shape.mesh.triangles.size == 7 and vertices_in(shape.mesh.triangles).size == 11
  expect earclip.triangulate_shape(letter_i, spot => spot, skip_straight_runs: false) == shape
}

test "an island's runs are skipped, like its lake's and the shore's" {
  rings = [square(4, 6) + [(4, 5)], square(2, 8) + [(2, 5)], square(0, 10) + [(0, 5)]]
  shape = shape_of(rings, skip_straight_runs: true)
  expect shape.parts.map(part => part.end) == [2, 10]
  expect vertices_in(shape.mesh.triangles) == [0, 1, 2, 3, 5, 6, 7, 8, 10, 11, 12, 13]
}

test "a point on a run is a corner of both parts that touch there" {
  shape = shape_of([with_midpoints, [(4, 2), (8, 0), (8, 4)]], skip_straight_runs: true)
  expect shape.parts.map(part => part.end) == [3, 4]
  expect vertices_in(shape.mesh.triangles[..3]) == [0, 2, 3, 4, 6]
  expect vertices_in(shape.mesh.triangles[3..]) == [3, 9, 10]
}
