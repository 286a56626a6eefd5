// Short ways to call the package, and to read its answers.

import earclip { Mesh, Shape }
import ./slow_geometry { Ring, double_area }

// The first ring is the boundary, and the others are its holes.
pub fn mesh_of(rings: [Ring], skip_straight_runs: Bool = false) -> Mesh {
  earclip.triangulate(rings[0], rings[1..], spot => spot, skip_straight_runs)
}

pub fn shape_of(rings: [Ring], skip_straight_runs: Bool = false) -> Shape {
  earclip.triangulate_shape(rings, spot => spot, skip_straight_runs)
}

// The vertices that are corners of these triangles, in ascending order.
pub fn vertices_in(triangles: [[Int; 3]]) -> List<Int> {
  Set.of(triangles.flat_map(triangle => triangle)).keys().sorted()
}

// Twice the triangles' area. One that wound clockwise would count against it.
pub fn double_area_of(triangles: [[Int; 3]], rings: [Ring]) -> Int {
  spots = rings.flat_map(ring => ring)
  triangles.sum(triangle => double_area(triangle.map(vertex => spots[vertex])))
}

// Twice the area of each part's triangles.
pub fn double_areas_of(shape: Shape, rings: [Ring]) -> List<Int> {
  shape.parts.map(part => double_area_of(shape.mesh.triangles[part.start..part.end], rings))
}
