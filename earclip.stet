// Cuts a polygon into triangles that index the caller's own vertices.

pub module

import ./core/ears
import ./core/geometry { Point }
import ./core/mesh
import ./core/outline { Outline }

pub type Mesh = mesh.Mesh

// Triangulates a simple polygon whose vertices are in counterclockwise order. `position` returns a
// vertex's x and y.
pub fn triangulate<Vertex>(boundary: [Vertex], position: fn(Vertex) -> (Int, Int)) -> Mesh {
  points = boundary.map(vertex => {
    (x, y) = position(vertex)
    Point { x, y }
  })

  ears.clip(Outline.of_ring(points))
}
