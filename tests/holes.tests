// `triangulate`, given holes.

import ./helpers/calls { mesh_of, vertices_in }
import ./helpers/drawing { moved, square }
import ./helpers/slow_geometry { Ring, flaw_in }

test "a frame has eight triangles, whichever way its rings wind" {
  boundary = each(square(0, 9), square(0, 9).reversed())
  hole = each(square(3, 6), square(3, 6).reversed())
  mesh = mesh_of([boundary, hole])
  expect mesh.triangles.size == 8
  expect flaw_in(mesh, [boundary, hole]) is none

  // They form a ring, so the two on either side of the bridge are neighbors too.
  expect mesh.neighbors.all(sides => sides.count(neighbor => neighbor is not none) == 2)
}

test "holes that line up in rows and columns are all left open" {
  holes = List.filled_by(64, i => moved(square(1, 2), (i % 8 * 2, i / 8 * 2)))
  rings = [square(0, 17)] + holes
  mesh = mesh_of(rings)
  expect mesh.triangles.size == 4 * 65 + 2 * 64 - 2
  expect flaw_in(mesh, rings) is none
}

test "a hole may touch the boundary" {
  at_a_vertex: Ring = [(0, 0), (5, 2), (2, 5)]
  within_an_edge: Ring = [(5, 0), (7, 3), (3, 3)]
  on_every_side: Ring = [(5, 0), (10, 5), (5, 10), (0, 5)]
  rings = [square(0, 10), each(at_a_vertex, within_an_edge, on_every_side)]
  expect flaw_in(mesh_of(rings), rings) is none
}

test "holes may touch each other, and enclose an island that has a hole" {
  around = [(1, 4), (4, 1), (7, 4), (4, 7)].map(corner => moved(square(0, 3), corner))
  rings = [square(0, 11)] + around + [square(5, 6)]
  expect flaw_in(mesh_of(rings), rings) is none
}

test "several holes may share their leftmost point" {
  blades: List<Ring> = List.filled_by(4, i => [(1, 5), (8, 1 + 2 * i), (8, 2 + 2 * i)])
  rings = [square(0, 10)] + blades
  expect flaw_in(mesh_of(rings), rings) is none
}

test "where rings share a point, the first vertex there stands for them all" {
  // Vertex 4 is at the boundary's vertex 0, and 7 is at the first hole's vertex 5.
  mesh = mesh_of([square(0, 10), [(0, 0), (5, 2), (2, 5)], [(5, 2), (8, 2), (8, 5)]])
  expect vertices_in(mesh.triangles) == [0, 1, 2, 3, 5, 6, 8, 9]
}

test "a square with a triangular hole gets just these triangles, in this order" {
  mesh = mesh_of([square(0, 9), [(3, 3), (6, 3), (4, 6)]])
  expect mesh.triangles
    == [[4, 0, 1], [3, 0, 4], [3, 4, 6], [2, 3, 6], [1, 2, 6], [5, 4, 1], [1, 6, 5]]
  expect mesh.neighbors[0] == [1, none, 5]
}
