// The result of a triangulation.

pub data Mesh {
  // Each triangle is three indexes of vertices, in counterclockwise order if y points up.
  triangles: List<[Int; 3]>,
}
