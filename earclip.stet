// Cuts a polygon with holes into triangles that index the caller's own vertices.

pub module

import ./core/bridges
import ./core/ears
import ./core/geometry { Point }
import ./core/mesh
import ./core/problem
import ./core/rings
import ./core/sweep

pub type Mesh = mesh.Mesh
pub type Problem = problem.Problem

// Triangulates a polygon. `position` returns a vertex's x and y.
//
// Vertices are numbered from 0 through the boundary, and then on through each hole in turn. Rings
// may wind either way, and may touch at points. Where several vertices are at one point, as when a
// ring ends by repeating its start, the first of them stands for them all.
pub fn triangulate<Vertex>(
  boundary: [Vertex],
  holes: [List<Vertex>],
  position: fn(Vertex) -> (Int, Int),
) -> Mesh fails Problem {
  var points = List<Point>()
  for vertex in boundary { points.push(point_at(position(vertex))) }
  for hole in holes {
    for vertex in hole { points.push(point_at(position(vertex))) }
  }

  triangulate_points(points, [boundary.size] + holes.map(hole => hole.size))
}

fn point_at(position: (Int, Int)) -> Point { Point { x: position.0, y: position.1 } }

fn triangulate_points(take points: List<Point>, ring_sizes: [Int]) -> Mesh fails Problem {
  // No vertex is invented, and every triangle winds the same way.
  claim if succeeds { mesh.winds_counterclockwise(result, old points) }

  ring_list = rings.divide(points, ring_sizes)
  var tracing = sweep.trace(points, ring_list)
  chosen = bridges.choose(tracing.outline, tracing.sight_lines)
  bridges.build(edit tracing.outline, chosen)
  ears.clip(take tracing.outline, chosen.size)
}
