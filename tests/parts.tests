// How `triangulate_shape` sorts loose rings into parts, and what it refuses.

import earclip { Part, Shape, ShapeProblem }
import ./helpers/calls { double_areas_of, shape_of, vertices_in }
import ./helpers/drawing { square }
import ./helpers/slow_geometry { Ring }

fn neighbors_of(shape: Shape, triangle: Int) -> List<Int> {
  shape.mesh.neighbors[triangle].filter_map(neighbor => neighbor)
}

fn solid(outer_ring: Int, start: Int, end: Int) -> Part {
  Part { outer_ring, holes: [], in_hole: none, start, end }
}

test "the letter i has two parts, whichever way they wind" {
  rings: List<Ring> = [[(0, 0), (2, 0), (2, 6), (0, 6)], [(0, 8), (0, 10), (2, 10), (2, 8)]]
  shape = shape_of(rings)
  expect shape.parts == [solid(0, 0, 2), solid(1, 2, 4)]
  expect double_areas_of(shape, rings) == [2 * 12, 2 * 4]
  expect vertices_in(shape.mesh.triangles[2..4]) == [4, 5, 6, 7]
  expect neighbors_of(shape, 2) == [3] and neighbors_of(shape, 3) == [2]
}

test "an island in a lake is a part of its own, even if it's given first" {
  rings = [square(4, 6), square(2, 8), square(0, 10)]
  shape = shape_of(rings)
  island = Part { outer_ring: 0, holes: [], in_hole: 1, start: 0, end: 2 }
  shore = Part { outer_ring: 2, holes: [1], in_hole: none, start: 2, end: 10 }
  expect shape.parts == [island, shore]
  expect double_areas_of(shape, rings) == [2 * 4, 2 * 64]
}

test "a vertex in the middle of another part's edge is a corner of both" {
  rings: List<Ring> = [square(0, 4), [(4, 2), (8, 0), (8, 4)]]
  shape = shape_of(rings)
  expect shape.parts == [solid(0, 0, 3), solid(1, 3, 4)]
  expect double_areas_of(shape, rings) == [2 * 16, 2 * 8]
  expect vertices_in(shape.mesh.triangles[0..3]) == [0, 1, 2, 3, 4]
  expect neighbors_of(shape, 3).is_empty()
}

test "a hole that touches every side leaves one part, in pieces that aren't neighbors" {
  rings: List<Ring> = [square(0, 10), [(5, 0), (10, 5), (5, 10), (0, 5)]]
  shape = shape_of(rings, skip_straight_runs: each(false, true))
  expect shape.parts == [Part { outer_ring: 0, holes: [1], in_hole: none, start: 0, end: 4 }]
  expect double_areas_of(shape, rings) == [2 * 50]
  expect shape.mesh.neighbors == [[none, none, none]; 4]
}

const pocketed: Ring = [(0, 0), (12, 0), (12, 12), (0, 12), (0, 0), (4, 8), (8, 8), (8, 4)]

test "a ring in another's pocket is outside it" {
  rings: List<Ring> = [pocketed, [(5, 5), (7, 5), (6, 7)]]
  shape = shape_of(rings)
  expect shape.parts == [solid(0, 0, 6), solid(1, 6, 7)]
  expect double_areas_of(shape, rings) == [2 * 112, 2 * 2]
  expect not vertices_in(shape.mesh.triangles[0..7]).has(4)
}

test "squares may nest deeply" {
  shape = shape_of(List.filled_by(500, i => square(-i - 1, i + 1)))
  expect shape.parts == List.filled_by(250, p => {
    in_hole = if p == 249 { none } else { some(2 * p + 2) }
    Part { outer_ring: 2 * p + 1, holes: [2 * p], in_hole, start: 8 * p, end: 8 * p + 8 }
  })
}

test "a part is cut as it would be alone, however many others are around it" {
  rings = List.filled_by(1_000, i => square(-i - 1, i + 1))
  alone = shape_of(rings[..2]).mesh.triangles
  expect shape_of(rings).mesh.triangles[..8] == alone
}

test "no rings give no triangles and no parts" {
  shape = shape_of([])
  expect shape.mesh.triangles.is_empty() and shape.mesh.neighbors.is_empty()
  expect shape.parts.is_empty()
}

test "the first flat ring is refused before any other fault" {
  crossing: Ring = [(2, 1), (6, 1), (2, 3)]
  expect shape_of([square(0, 4), crossing, [(9, 9), (10, 10), (11, 11)], []]) fails :flat_ring(2)
  expect shape_of([[], square(0, 4)]) fails :flat_ring(0)
  expect shape_of([square(0, 4), crossing]) fails :edges_cross(1, 4)
}

test "a ring that's half in and half out is refused, though no edges cross" {
  expect shape_of([square(0, 4), [(2, 2), (4, 0), (6, 2), (4, 4)]]) fails :misplaced_ring(1)
}

test "a ring that goes around another's pocket is refused" {
  expect shape_of([pocketed, [(0, 0), (10, 2), (10, 10), (2, 10)]]) fails :misplaced_ring(0)
}

test "a bow tie is named by its knot, even if the vertex there is a good ring's" {
  good: Ring = [(2, 2), (3, 5), (1, 5)]
  bow_tie: Ring = [(0, 0), (2, 2), (4, 4), (4, 0), (2, 2), (0, 4)]
  expect shape_of([good, bow_tie]) fails :misplaced_ring(0)
}

test "parts can't share a wall" {
  expect shape_of([square(0, 4), [(4, 0), (8, 0), (8, 4), (4, 4)]]) fails :edges_overlap(1, 7)
}

test "a ring that's given twice is refused" {
  expect shape_of([square(0, 4), square(0, 4)]) fails :edges_overlap(0, 4)
}

test "a flat ring is put into words" {
  expect "{ShapeProblem.flat_ring(2)}" == "ring 2 has no area"
}
