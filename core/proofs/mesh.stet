// Why the table of neighbors is right. Side s of triangle t is numbered 3 * t + s.

part of mesh

spec fn Side.number(self) -> Int { 3 * @triangle + @side }

spec fn neighbor_at(mesh: Mesh, number: Int) -> Int? {
  (try mesh.neighbors.get(number.floor_div(3)))[number.floor_mod(3)]
}

spec fn is_right_so_far(mesh: Mesh, first_sides: [Side?], sides: [Edge]) -> Bool {
  mesh.neighbors.size == mesh.triangles.size
    and sides.size <= 3 * mesh.triangles.size
    and (every number, edge in sides {
      edge.from == mesh.triangles[number / 3][number % 3]
        and edge.to == mesh.triangles[number / 3][(number % 3 + 1) % 3]
    })
    and (every number in 0..3 * mesh.triangles.size {
      if neighbor_at(mesh, number) is not none {
        number < sides.size and sides[number].cut is not none
      }
    })
    and (every edge in sides {
      if edge.cut is some(cut) { 0 <= cut < first_sides.size and first_sides[cut] is not none }
    })
    and (every cut, first in first_sides {
      if first is some(side) {
        0 <= side.side < 3 and 0 <= side.number() < sides.size and sides[side.number()].cut == cut
      }
    })
    and every a, edge in sides {
      every b, other in sides {
        if a != b and edge.cut is some(cut) and other.cut == cut and count_on(sides, cut) <= 2 {
          neighbor_at(mesh, a) == b / 3
        }
      }
    }
}

// Another edge on the same cut makes at least two.
proof fn counts_both(edges: [Edge], first: Int) {
  require 0 <= first < edges.size
  claim every second, edge in edges {
    if second != first and edge.cut is some(cut) and edges[first].cut == cut {
      count_on(edges, cut) >= 2
    }
  }
}

proof fn table_is_right(mesh: Mesh, first_sides: [Side?], sides: [Edge]) {
  require sides.size == 3 * mesh.triangles.size and is_right_so_far(mesh, first_sides, sides)
  require are_matched(sides)
  claim neighbors_share_sides(mesh) and is_open_only_at(mesh, sides)

  prove every triangle in 0..mesh.triangles.size {
    every side in 0..3 {
      is_shared_back(mesh, triangle, side)
        and (mesh.neighbors[triangle][side] is not none or sides[3 * triangle + side].cut is none)
    }
  } by {
    side_is_right(mesh, first_sides, sides, triangle, side)
  }
}

proof fn side_is_right(mesh: Mesh, first_sides: [Side?], sides: [Edge], triangle: Int, side: Int) {
  require sides.size == 3 * mesh.triangles.size and is_right_so_far(mesh, first_sides, sides)
  require are_matched(sides), 0 <= triangle < mesh.triangles.size, 0 <= side < 3
  claim is_shared_back(mesh, triangle, side)
  claim if mesh.neighbors[triangle][side] is none { sides[3 * triangle + side].cut is none }

  number = 3 * triangle + side
  prove neighbor_at(mesh, number) == mesh.neighbors[triangle][side]
  if sides[number].cut is not none and sides.find(sides[number].reversed()) is some(twin) {
    prove neighbor_at(mesh, number) == twin / 3
    prove neighbor_at(mesh, twin) == triangle
    prove mesh.neighbors[twin / 3][twin % 3] == triangle
  }
}
