// What `triangulate` refuses, and how it says so.

import earclip { Mesh, Problem }
import ./helpers/calls { mesh_of }
import ./helpers/drawing { square }
import ./helpers/slow_geometry { Ring }

// The square has vertices 0 to 3, so the holes' start at 4.
fn square_with(holes: [Ring]) -> Mesh { mesh_of([square(0, 10)] + holes) }

test "a boundary with no area is refused" {
  ring: Ring = each([], [(1, 1)], [(1, 1), (1, 1), (1, 1)], [(0, 0), (2, 2), (5, 5), (1, 1)])
  expect mesh_of([ring]) fails :flat_boundary
}

test "a bow tie is refused, with the edges that cross" {
  expect mesh_of([[(0, 0), (4, 4), (4, 0), (0, 4)]]) fails :edges_cross(0, 2)
}

test "a bow tie is refused even if it has a vertex at its knot" {
  expect mesh_of([[(0, 0), (2, 2), (4, 4), (4, 0), (2, 2), (0, 4)]]) fails :misplaced_ring(1)
  expect mesh_of([[(0, 0), (2, 2), (4, 4), (4, 0), (0, 4)]]) fails :misplaced_ring(1)
}

test "a crossing is found even if a hole keeps its edges apart until they meet" {
  bow_tie: Ring = [(0, 0), (8, 8), (8, 0), (0, 8)]
  hole: Ring = [(1, 3), (4, 4), (1, 5)]
  expect mesh_of([bow_tie, hole]) fails :edges_cross(0, 2)
}

test "edges that cross are refused even if a vertex at the crossing sorts out their sides" {
  pinwheel: Ring = [(-4, 0), (4, 0), (2, 4), (-2, -4), (2, -4), (0, 0), (-2, 4)]
  expect mesh_of([pinwheel]) fails :edges_cross(0, 2)

  // Here the vertex's own edges lie between the two that cross, all the way from the left.
  turned = pinwheel.map(((x, y)) => (x - y, 2 * x + y))
  expect mesh_of([turned]) fails :edges_cross(0, 2)
}

test "a spike with no width is refused" {
  expect mesh_of([[(0, 0), (4, 0), (9, 0), (4, 0), (0, 4)]]) fails :edges_overlap(1, 2)
}

test "a hole with no area is refused" {
  flat: Ring = each([], [(7, 7)], [(6, 6), (7, 7), (8, 8)])
  expect square_with([[(1, 1), (2, 1), (1, 2)], flat]) fails :flat_hole(1)
}

test "a hole that pokes out, or lies along the boundary, is refused" {
  expect square_with([[(5, 5), (15, 5), (5, 6)]]) fails :edges_cross(1, 4)
  expect square_with([[(2, 0), (6, 0), (4, 4)]]) fails :edges_overlap(0, 4)
}

test "a hole that's outside the boundary, around it or in another hole is refused" {
  expect square_with([[(20, 0), (30, 0), (20, 5)]]) fails :misplaced_ring(4)
  expect square_with([[(-5, -5), (90, -5), (-5, 90)]]) fails :misplaced_ring(4)
  expect square_with([[(1, 1), (9, 1), (1, 9)], [(2, 2), (3, 2), (2, 3)]]) fails :misplaced_ring(7)
}

test "a stray hole is named by its place, even if the vertex there is the boundary's" {
  boundary: Ring = [(0, 0), (2, 0), (4, 0), (4, 4), (0, 4)]
  stray: Ring = [(2, 0), (3, -2), (4, -2)]
  expect mesh_of([boundary, stray]) fails :misplaced_ring(1)
}

test "a hole can't hide a boundary that goes around twice" {
  twice: Ring = [(0, 0), (20, 0), (20, 20), (0, 20), (0, 0), (6, 4), (4, 6)]
  hole: Ring = [(0, 0), (15, 5), (5, 15)]
  expect mesh_of([twice, hole]) fails :misplaced_ring(0)
}

test "a problem is put into words" {
  expect "{Problem.flat_boundary}" == "the boundary has no area"
  expect "{Problem.flat_hole(2)}" == "hole 2 has no area"
  expect "{Problem.edges_cross(1, 4)}" == "the edges that start at vertices 1 and 4 cross"
  expect "{Problem.edges_overlap(0, 4)}" == "the edges that start at vertices 0 and 4 overlap"
  expect "{Problem.misplaced_ring(7)}"
    == "at vertex 7, a ring is on the wrong side of itself or another"
}
