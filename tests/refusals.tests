import earclip { Mesh }
import ./plain { Ring, Spot }

fn mesh_of(ring: [Spot]) -> Mesh { earclip.triangulate(ring, spot => spot) }

test "a boundary with no area is refused" {
  ring: Ring = each([], [(1, 1)], [(1, 1), (1, 1), (1, 1)], [(0, 0), (2, 2), (5, 5), (1, 1)])
  expect mesh_of(ring) fails :flat_boundary
}

test "a bow tie is refused, with the edges that cross" {
  expect mesh_of([(0, 0), (4, 4), (4, 0), (0, 4)]) fails :edges_cross(0, 2)
}

test "a bow tie is refused even if it has a vertex at its knot" {
  expect mesh_of([(0, 0), (2, 2), (4, 4), (4, 0), (2, 2), (0, 4)]) fails :misplaced_ring(1)
  expect mesh_of([(0, 0), (2, 2), (4, 4), (4, 0), (0, 4)]) fails :misplaced_ring(1)
}

test "a spike with no width is refused" {
  expect mesh_of([(0, 0), (4, 0), (9, 0), (4, 0), (0, 4)]) fails :edges_overlap(1, 2)
}
