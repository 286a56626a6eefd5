// The result of a triangulation, and the bookkeeping that finds which triangles share an edge.

import ./edges { Edge, are_matched, count_on, sides_of }
import ./geometry { Point, double_area, is_along_run }

part proofs/mesh

pub data Mesh {
  // Each triangle is three indexes of vertices, in counterclockwise order if y points up.
  triangles: List<[Int; 3]>,

  // neighbors[t][s] is the triangle that shares side s of triangle t, or none if that side is on
  // the boundary or on a hole. Side s runs from triangles[t][s] to triangles[t][(s + 1) % 3].
  neighbors: List<[Int?; 3]>,
}

// Whether every triangle is three of these points, winds counterclockwise and isn't flat.
pub spec fn winds_counterclockwise(mesh: Mesh, points: [Point]) -> Bool {
  every triangle in mesh.triangles {
    0 <= triangle[0] < points.size
      and 0 <= triangle[1] < points.size
      and 0 <= triangle[2] < points.size
      and double_area(points[triangle[0]], points[triangle[1]], points[triangle[2]]) > 0
  }
}

// Twice the area of all the triangles.
pub spec fn total_area(mesh: Mesh, points: [Point]) -> Int {
  mesh.triangles.sum(triangle => triangle_area(triangle, points))
}

pub spec fn triangle_area(triangle: [Int; 3], points: [Point]) -> Int {
  a = points.get(triangle[0]) else return 0
  b = points.get(triangle[1]) else return 0
  c = points.get(triangle[2]) else return 0
  double_area(a, b, c)
}

// Whether each neighbor in the table has the same side, running the other way, and agrees.
pub spec fn neighbors_share_sides(mesh: Mesh) -> Bool {
  mesh.neighbors.size == mesh.triangles.size and every triangle in 0..mesh.triangles.size {
    every side in 0..3 { is_shared_back(mesh, triangle, side) }
  }
}

spec fn is_shared_back(mesh: Mesh, triangle: Int, side: Int) -> Bool {
  require mesh.neighbors.size == mesh.triangles.size
  require 0 <= triangle < mesh.triangles.size, 0 <= side < 3

  neighbor = mesh.neighbors[triangle][side] else return true
  0 <= neighbor < mesh.triangles.size and any back in 0..3 {
    mesh.triangles[neighbor][back] == mesh.triangles[triangle][(side + 1) % 3]
      and mesh.triangles[neighbor][(back + 1) % 3] == mesh.triangles[triangle][side]
      and mesh.neighbors[neighbor][back] == triangle
  }
}

// Whether each side that has no neighbor lies along an edge of a polygon or, if straight runs are
// skipped, along several that are in line.
pub spec fn is_open_only_along(
  mesh: Mesh,
  points: [Point],
  polygon: [List<Point>],
  skip_straight_runs: Bool,
) -> Bool {
  mesh.neighbors.size == mesh.triangles.size and every triangle, vertices in mesh.triangles {
    every side in 0..3 {
      if mesh.neighbors[triangle][side] is none {
        points.get(vertices[side]) is some(from)
          and points.get(vertices[(side + 1) % 3]) is some(to)
          and is_along_run(polygon, skip_straight_runs, from, to)
      }
    }
  }
}

// Whether each side that has no neighbor is one of these edges.
pub spec fn is_open_only_at(mesh: Mesh, edges: [Edge]) -> Bool {
  mesh.neighbors.size == mesh.triangles.size and every triangle, vertices in mesh.triangles {
    every side in 0..3 {
      if mesh.neighbors[triangle][side] is none {
        edges.has(Edge { from: vertices[side], to: vertices[(side + 1) % 3], cut: none })
      }
    }
  }
}

data Side { triangle: Int, side: Int }

// A cut is a numbered segment inside the polygon, which ends up with a triangle on each side.
// `first_sides` has, for each cut, the one of the two that was added first. `sides` has all those
// that have been added, three for each triangle.
pub type MeshBuilder {
  pub readonly mesh: Mesh,
  first_sides: List<Side?>,
  pub readonly sides: ProofOnly<List<Edge>>,
}
  claim @sides.size == 3 * @mesh.triangles.size
  claim is_right_so_far(@mesh, @first_sides, @sides)

// Starts with some cuts already made, which are numbered from 0.
pub fn MeshBuilder.new(cut_count: Size) -> MeshBuilder {
  MeshBuilder {
    mesh: Mesh { triangles: [], neighbors: [] },
    first_sides: List.filled(cut_count, none),
    sides: proof_only([]),
  }
}

pub spec fn MeshBuilder.cut_count(self) -> Int { @first_sides.size }

pub fn MeshBuilder.new_cut(edit self) -> Int {
  @first_sides.push(none)
  @first_sides.size - 1
}

// Adds a triangle, given the cut that each of its sides lies on, if any.
pub fn MeshBuilder.add(edit self, vertices: [Int; 3], cuts: [Int?; 3]) {
  claim @mesh.triangles == old @mesh.triangles + [vertices]
  claim @cut_count() == (old self).cut_count()
  claim @sides == old @sides + sides_of(vertices, cuts)

  triangle = @mesh.triangles.size
  @mesh.triangles.push(vertices)
  @mesh.neighbors.push([none, none, none])
  for side in 0..3 {
    invariant @mesh.triangles == old @mesh.triangles + [vertices]
    invariant @first_sides.size == old @first_sides.size
    invariant @sides == old @sides + sides_of(vertices, cuts)[..side]
    invariant is_right_so_far(@mesh, @first_sides, @sides)

    @sides = proof_only(@sides + [sides_of(vertices, cuts)[side]])
    cut = cuts[side] else continue
    if @first_sides[cut] is some(other) {
      proof counts_both(@sides[..@sides.size - 1], other.number())
      @mesh.neighbors[triangle][side] = other.triangle
      @mesh.neighbors[other.triangle][other.side] = triangle
    } else {
      @first_sides[cut] = Side { triangle, side }
    }
  }
}

pub fn MeshBuilder.finish(take self) -> Mesh {
  proved require are_matched(@sides)
  claim result == old @mesh and neighbors_share_sides(result)
  claim is_open_only_at(result, old @sides)

  proof table_is_right(@mesh, @first_sides, @sides)
  take @mesh
}
