// The result of a triangulation, and the bookkeeping that finds which triangles share an edge.

import ./geometry { Point, double_area }

pub data Mesh {
  // Each triangle is three indexes of vertices, in counterclockwise order if y points up.
  triangles: List<[Int; 3]>,

  // neighbors[t][s] is the triangle that shares side s of triangle t, or none if that side is on
  // the boundary or on a hole. Side s runs from triangles[t][s] to triangles[t][(s + 1) % 3].
  neighbors: List<[Int?; 3]>,
}

// Whether every triangle is three of these points, winds counterclockwise and isn't flat.
pub spec fn winds_counterclockwise(mesh: Mesh, points: [Point]) -> Bool {
  every triangle in mesh.triangles {
    0 <= triangle[0] < points.size
      and 0 <= triangle[1] < points.size
      and 0 <= triangle[2] < points.size
      and double_area(points[triangle[0]], points[triangle[1]], points[triangle[2]]) > 0
  }
}

// Twice the area of all the triangles.
pub spec fn total_area(mesh: Mesh, points: [Point]) -> Int {
  mesh.triangles.sum(triangle => triangle_area(triangle, points))
}

pub spec fn triangle_area(triangle: [Int; 3], points: [Point]) -> Int {
  a = points.get(triangle[0]) else return 0
  b = points.get(triangle[1]) else return 0
  c = points.get(triangle[2]) else return 0
  double_area(a, b, c)
}

data Side { triangle: Int, side: Int }

// A cut is a numbered segment inside the polygon, which ends up with a triangle on each side.
// `first_sides` has, for each cut, the one of the two that was added first.
pub type MeshBuilder { pub readonly mesh: Mesh, first_sides: List<Side?> }

// Starts with some cuts already made, which are numbered from 0.
pub fn MeshBuilder.new(cut_count: Size) -> MeshBuilder {
  MeshBuilder {
    mesh: Mesh { triangles: [], neighbors: [] },
    first_sides: List.filled(cut_count, none),
  }
}

pub fn MeshBuilder.new_cut(edit self) -> Int {
  @first_sides.push(none)
  @first_sides.size - 1
}

// Adds a triangle, given the cut that each of its sides lies on, if any.
pub fn MeshBuilder.add(edit self, vertices: [Int; 3], cuts: [Int?; 3]) {
  claim @mesh.triangles == old @mesh.triangles + [vertices]

  triangle = @mesh.triangles.size
  @mesh.triangles.push(vertices)
  @mesh.neighbors.push([none, none, none])
  for side in 0..3 {
    cut = cuts[side] else continue
    if @first_sides[cut] is some(other) {
      @mesh.neighbors[triangle][side] = other.triangle
      @mesh.neighbors[other.triangle][other.side] = triangle
    } else {
      @first_sides[cut] = Side { triangle, side }
    }
  }
}

pub fn MeshBuilder.finish(take self) -> Mesh { take @mesh }
