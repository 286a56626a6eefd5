// A one-point ring has one or more vertices, all at one point.

import earclip { Part }
import ./helpers/calls { double_area_of, double_areas_of, mesh_of, shape_of, vertices_in }
import ./helpers/drawing { square }
import ./helpers/slow_geometry { Ring }

test "a one-point ring is passed over, but still counts among the rings and vertices" {
  rings: List<Ring> = [square(0, 10), [(20, 20)], square(2, 8)]
  shape = shape_of(rings)
  expect shape.parts == [Part { outer_ring: 0, holes: [2], in_hole: none, start: 0, end: 8 }]
  expect double_area_of(shape.mesh.triangles, rings) == 2 * 64
  expect vertices_in(shape.mesh.triangles) == [0, 1, 2, 3, 5, 6, 7, 8]
}

test "parts, holes and islands keep their own numbers, before and after a one-point ring" {
  rings: List<Ring> = [
    square(14, 16),
    square(0, 20),
    square(2, 8),
    [(5, 5)],
    square(12, 18),
    square(4, 6),
  ]
  shape = shape_of(rings)
  expect shape.parts == [
    Part { outer_ring: 0, holes: [], in_hole: 4, start: 0, end: 2 },
    Part { outer_ring: 1, holes: [2, 4], in_hole: none, start: 2, end: 16 },
    Part { outer_ring: 5, holes: [], in_hole: 2, start: 16, end: 18 },
  ]

  expect double_areas_of(shape, rings) == [2 * 4, 2 * 328, 2 * 4]
  expect vertices_in(shape.mesh.triangles) == List.filled_by(21, i => i).filter(i => i != 12)
}

test "a one-point ring by itself gives no triangles and no parts" {
  shape = shape_of([[(20, 20)]])
  expect shape.mesh.triangles.is_empty() and shape.parts.is_empty()
}

test "a one-point ring is no corner, even if it's on an edge or comes first at a vertex" {
  rings: List<Ring> = [[(0, 0), (0, 0)], [(2, 0)], [(1, 1)], square(0, 4)]
  shape = shape_of(rings, skip_straight_runs: each(false, true))
  expect shape.parts == [Part { outer_ring: 3, holes: [], in_hole: none, start: 0, end: 2 }]
  expect vertices_in(shape.mesh.triangles) == [4, 5, 6, 7]
}

test "a one-point ring doesn't keep a point on a straight run from being skipped" {
  rings: List<Ring> = [[(0, 0), (2, 0), (4, 0), (4, 4), (0, 4)], [(2, 0)]]
  kept = shape_of(rings).mesh.triangles
  expect kept.size == 3 and vertices_in(kept) == [0, 1, 2, 3, 4]

  skipped = shape_of(rings, skip_straight_runs: true).mesh.triangles
  expect skipped.size == 2 and vertices_in(skipped) == [0, 2, 3, 4]
}

test "a ring of two points is refused, even if it ends where it began" {
  expect shape_of([square(0, 4), [(1, 1), (2, 1), (1, 1)]]) fails :flat_ring(1)
}

test "a fault after a one-point ring is refused by its own numbers" {
  stray: Ring = [(3, 3)]
  expect shape_of([stray, [(0, 0), (1, 1), (2, 2)]]) fails :flat_ring(1)
  expect shape_of([stray, []]) fails :flat_ring(1)
  expect shape_of([stray, [(0, 0), (4, 4), (4, 0), (0, 4)]]) fails :edges_cross(1, 3)

  straddling: Ring = [(2, 2), (4, 0), (6, 2), (4, 4)]
  expect shape_of([[(9, 9), (9, 9)], square(0, 4), straddling]) fails :misplaced_ring(3)
}

test "a one-point ring is refused as a boundary or a hole" {
  stray: Ring = [(2, 2)]
  expect mesh_of([square(0, 4), stray]) fails :flat_hole(0)
  expect mesh_of([stray, square(0, 4)]) fails :flat_boundary
}
