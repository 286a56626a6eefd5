// Sorts the rings of a shape, and the corners of its outline, into parts.

import ./area
import ./geometry { Point }
import ./mesh { Mesh, triangle_area }
import ./nesting { Nesting }
import ./outline { Outline }

// The parts are in the order of their outer rings.
pub data Shape { mesh: Mesh, parts: List<Part> }

// An outer ring, less its holes. Rings are named by their index in the caller's list.
pub data Part {
  outer_ring: Int,

  // These are in ascending order.
  holes: List<Int>,

  // The hole that the part lies directly in, if it's an island.
  in_hole: Int?,

  // The part is filled by mesh.triangles[start..end]. Each part starts where the one before ends.
  start: Int,
  end: Int,
}

// Whether the areas of a part's triangles add up to its outer ring's, less its holes'.
pub spec fn has_exact_area(part: Part, mesh: Mesh, points: [Point], rings: [List<Point>]) -> Bool {
  0 <= part.start <= part.end <= mesh.triangles.size
    and mesh.triangles[part.start..part.end].sum(triangle => triangle_area(triangle, points))
      == area.of_numbered(rings, part.outer_ring)
        - part.holes.sum(hole => area.of_numbered(rings, hole))
}

// Lists the corners of each part, in ascending order.
pub fn corners_of_each(outline: Outline, nesting: Nesting) -> List<List<Int>> {
  var corners = List.filled(nesting.ring_count(), List<Int>())
  for index, corner in outline.corners { corners[nesting.outer_ring(corner.ring)].push(index) }

  nesting.outer_rings().map(ring => replace(edit corners[ring], []))
}

// Part p gets the triangles from `limits[p]` up to `limits[p + 1]`.
pub fn list(nesting: Nesting, limits: [Int]) -> List<Part> {
  var holes = List.filled(nesting.ring_count(), List<Int>())
  for ring in 0..nesting.ring_count() {
    if nesting.is_hole(ring) { holes[nesting.outer_ring(ring)].push(ring) }
  }

  var parts = List<Part>()
  for number, ring in nesting.outer_rings() {
    parts.push(Part {
      outer_ring: ring,
      holes: replace(edit holes[ring], []),
      in_hole: nesting.parent(ring),
      start: limits[number],
      end: limits[number + 1],
    })
  }

  parts
}
