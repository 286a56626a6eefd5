// Cuts a polygon into triangles that index the caller's own vertices.

pub module

import ./core/ears
import ./core/geometry { Point }
import ./core/mesh
import ./core/problem
import ./core/rings { Ring }
import ./core/sweep

pub type Mesh = mesh.Mesh
pub type Problem = problem.Problem

// Triangulates a polygon. `position` returns a vertex's x and y.
pub fn triangulate<Vertex>(boundary: [Vertex], position: fn(Vertex) -> (Int, Int)) -> Mesh
    fails Problem {
  points = boundary.map(vertex => {
    (x, y) = position(vertex)
    Point { x, y }
  })

  ring = Ring.boundary(points, 0, points.size)
  ears.clip(sweep.trace(points, [ring]))
}
