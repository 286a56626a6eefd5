// Cuts a polygon with holes, or a shape of loose rings, into triangles that index the caller's own
// vertices.
//
// Both calls read the points, trace the rings into an outline, audit it, and fill it. What differs
// is what they're told. A polygon says which rings are holes, so the sweep only confirms that, and
// the outline's area can be audited before any cutting. Loose rings first lose any of one point,
// and are then nested by the sweep. Their areas are audited last, since each part has its own.

pub module

import ./core/area
import ./core/audit
import ./core/bridges
import ./core/ears { Clipping }
import ./core/geometry { Point }
import ./core/mesh
import ./core/nesting { Nesting }
import ./core/outline { Bridge, Outline }
import ./core/parts
import ./core/problem
import ./core/rings
import ./core/sweep

pub type Mesh = mesh.Mesh
pub type Problem = problem.Problem
pub type Shape = parts.Shape
pub type Part = parts.Part
pub type ShapeProblem = problem.ShapeProblem

// Triangulates a polygon. `position` returns a vertex's x and y.
//
// Vertices are numbered from 0 through the boundary, and then on through each hole in turn. Rings
// may wind either way, and may touch at points. Where several vertices are at one point, as when a
// ring ends by repeating its start, the first of them stands for them all.
//
// `skip_straight_runs` leaves out each point that only marks a place along a straight run, and
// doesn't change the numbering. It can open a crack beside another shape that uses such a point.
pub fn triangulate<Vertex>(
  boundary: [Vertex],
  holes: [List<Vertex>],
  position: fn(Vertex) -> (Int, Int),
  skip_straight_runs: Bool = false,
) -> Mesh fails Problem {
  spec polygon = points_of([boundary] + holes, position)
  spec numbered = polygon.flat_map(ring => ring)

  // No vertex is invented, and every triangle winds the same way.
  claim if succeeds { mesh.winds_counterclockwise(result, numbered) }

  // The triangles' areas add up exactly to the polygon's.
  claim if succeeds {
    mesh.total_area(result, numbered) == area.of_polygon(polygon)
  }

  // Triangles that the table calls neighbors do share an edge.
  claim if succeeds { mesh.neighbors_share_sides(result) }

  // A side has a neighbor, unless it's on the boundary or a hole.
  claim if succeeds {
    mesh.is_open_only_along(result, numbered, polygon, skip_straight_runs)
  }

  // The boundary is read by itself. To put it in one list with the holes would take a copy of each
  // vertex, which not every type allows.
  var points = boundary.map(vertex => point_at(position(vertex)))
  add_points(edit points, holes, position)
  prove points == numbered
  ring_list = rings.divide(points, [boundary.size] + holes.map(hole => hole.size))
  prove rings.polygon_in(points, ring_list) == polygon by {
    rings.divides_as_joined(polygon, ring_list)
  }

  nesting = Nesting.of_polygon(ring_list.size)
  tracing = sweep.trace(points, ring_list, nesting, skip_straight_runs) catch fault {
    fail fault.in_polygon()
  }

  if not audit.outline_matches_polygon(tracing.outline, ring_list) {
    panic("the outline matches the polygon")
  }

  fill(take tracing.outline, tracing.sight_lines, tracing.nesting).mesh
}

// Triangulates what lies inside an odd number of rings, and says which triangles fill each part.
// `position` returns a vertex's x and y.
//
// The rings may be in any order, wind either way, nest to any depth and touch at points. Vertices
// are numbered from 0 through the rings as given, and of those at one point, the first stands for
// them all. `skip_straight_runs` is as for `triangulate`.
//
// A ring whose vertices are all at one point is passed over, but still counts in the numbering.
pub fn triangulate_shape<Vertex>(
  loose_rings: [List<Vertex>],
  position: fn(Vertex) -> (Int, Int),
  skip_straight_runs: Bool = false,
) -> Shape fails ShapeProblem {
  spec given = points_of(loose_rings, position)
  spec numbered = given.flat_map(ring => ring)

  // No vertex is invented, and every triangle winds the same way.
  claim if succeeds { mesh.winds_counterclockwise(result.mesh, numbered) }

  // Every ring is in a part, unless it's just one point.
  claim if succeeds {
    every number, ring in given {
      rings.is_one_point(ring) or parts.have_ring(result.parts, number)
    }
  }

  // The parts' ranges follow one another through the whole mesh.
  claim if succeeds { parts.ranges_follow(result) }

  // The areas of each part's triangles add up exactly to its outer ring's, less its holes'.
  claim if succeeds {
    every part in result.parts { parts.has_exact_area(part, result.mesh, numbered, given) }
  }

  // Triangles that the table calls neighbors do share an edge.
  claim if succeeds { mesh.neighbors_share_sides(result.mesh) }

  // A side has a neighbor, unless it's on a ring.
  claim if succeeds {
    mesh.is_open_only_along(result.mesh, numbered, given, skip_straight_runs)
  }

  var points = List<Point>()
  add_points(edit points, loose_rings, position)
  ring_list = rings.divide(points, loose_rings.map(ring => ring.size))
  prove rings.polygon_in(points, ring_list) == given by {
    rings.divides_as_joined(given, ring_list)
  }

  kept = rings.without_one_point_rings(points, ring_list)
  proof geometry.more_rings_keep_runs(rings.polygon_in(points, kept), given, skip_straight_runs)
  tracing = sweep.trace(points, kept, Nesting.unknown(kept.size), skip_straight_runs)
  if not audit.has_closed_loops(tracing.outline) { panic("the outline is made of closed loops") }

  clipping = fill(take tracing.outline, tracing.sight_lines, tracing.nesting)
  shape = Shape { parts: parts.list(kept, tracing.nesting, clipping.limits), mesh: clipping.mesh }

  if not audit.parts_match_rings(shape, points, ring_list) { panic("each part matches its rings") }
  shape
}

// Bridges an outline's holes, and then clips its ears.
fn fill(take outline: Outline, sight_lines: [Bridge], nesting: Nesting) -> Clipping {
  proved require outline.is_linked() and outline.has_no_cuts()
  spec whole = old outline
  claim mesh.winds_counterclockwise(result.mesh, whole.points)
  claim mesh.total_area(result.mesh, whole.points) == whole.area()
  claim mesh.neighbors_share_sides(result.mesh)
  claim mesh.is_open_only_at(result.mesh, whole.edges())
  claim result.limits.size == nesting.outer_rings().size + 1 and result.limits[0] == 0
  claim result.limits.last() == result.mesh.triangles.size

  chosen = bridges.choose(outline, sight_lines, parts.corners_by_part(outline, nesting))
  bridges.build(edit outline, chosen)

  // Bridges add corners, so the parts' lists are made again.
  corners_by_part = parts.corners_by_part(outline, nesting)
  ears.clip(outline, chosen.size, corners_by_part)
}

// The points of each ring.
spec fn points_of<Vertex: Exact>(
  given: [List<Vertex>],
  position: fn(Vertex) -> (Int, Int),
) -> List<List<Point>> {
  given.map(ring => ring.map(vertex => Point { x: position(vertex).0, y: position(vertex).1 }))
}

// Adds the points of some rings to those that have been read.
fn add_points<Vertex>(
  edit points: List<Point>,
  given: [List<Vertex>],
  position: fn(Vertex) -> (Int, Int),
) {
  spec polygon = points_of(given, position)
  claim points == old points + polygon.flat_map(ring => ring)

  for ring in given {
    for vertex in ring { points.push(point_at(position(vertex))) }
  }
}

fn point_at(position: (Int, Int)) -> Point { Point { x: position.0, y: position.1 } }
