// Sorts the rings of a shape, and the corners of its outline, into parts.

import ./area
import ./geometry { Point }
import ./mesh { Mesh, triangle_area }
import ./nesting { Nesting }
import ./outline { Outline }
import ./rings { Ring }

// The parts are in the order of their outer rings.
pub data Shape { mesh: Mesh, parts: List<Part> }

// An outer ring, less its holes. Rings are named by their index in the caller's list.
pub data Part {
  outer_ring: Int,

  // These are in ascending order.
  holes: List<Int>,

  // The hole that the part lies directly in, if it's an island.
  in_hole: Int?,

  // The part is filled by mesh.triangles[start..end]. Each part starts where the one before ends.
  start: Int,
  end: Int,
}

// Whether the areas of a part's triangles add up to its outer ring's, less its holes'.
pub spec fn has_exact_area(part: Part, mesh: Mesh, points: [Point], rings: [List<Point>]) -> Bool {
  0 <= part.start <= part.end <= mesh.triangles.size
    and mesh.triangles[part.start..part.end].sum(triangle => triangle_area(triangle, points))
      == area.of_numbered(rings, part.outer_ring)
        - part.holes.sum(hole => area.of_numbered(rings, hole))
}

// Whether the parts' ranges follow one another, from the first triangle to the last.
pub spec fn ranges_follow(shape: Shape) -> Bool {
  (shape.parts.last()?.end else 0) == shape.mesh.triangles.size
    and every number, part in shape.parts {
      part.start == if number == 0 { 0 } else { shape.parts[number - 1].end }
    }
}

// Whether a ring is the outer ring of some part, or one of its holes.
pub spec fn have_ring(parts: [Part], ring: Int) -> Bool {
  any part in parts { part.outer_ring == ring or part.holes.has(ring) }
}

// Lists the corners of each part, in ascending order.
pub fn corners_by_part(outline: Outline, nesting: Nesting) -> List<List<Int>> {
  claim result.size == nesting.outer_rings().size

  // Sorting would make the smallest polygons about a fifth slower.
  if nesting.outer_ring_count() == 1 {
    return [List.filled_by(outline.corners.size, corner => corner)]
  }

  var by_ring = List.filled(nesting.ring_count(), List<Int>())
  for index, corner in outline.corners { by_ring[nesting.outer_ring(corner.ring)].push(index) }

  nesting.outer_rings().map(ring => replace(edit by_ring[ring], []))
}

// `rings` are those that were nested, and the parts name them by the caller's numbers. Part p gets
// the triangles from `limits[p]` up to `limits[p + 1]`.
pub fn list(rings: [Ring], nesting: Nesting, limits: [Int]) -> List<Part> {
  proved require rings.size == nesting.ring_count()
  claim every ring in rings { have_ring(result, ring.number) }
  claim result.size == nesting.outer_rings().size
  claim every number, part in result {
    part.start == limits[number] and part.end == limits[number + 1]
  }

  var holes = List.filled(nesting.ring_count(), List<Int>())
  for ring in 0..nesting.ring_count() {
    invariant every earlier in 0..ring {
      nesting.has_outer_ring(earlier) or any outer, inside in holes {
        nesting.has_outer_ring(outer) and inside.has(rings[earlier].number)
      }
    }

    if nesting.is_hole(ring) { holes[nesting.outer_ring(ring)].push(rings[ring].number) }
  }

  var parts = List<Part>()
  outer_rings = nesting.outer_rings()
  for number, ring in outer_rings {
    invariant parts.size == number

    parts.push(Part {
      outer_ring: rings[ring].number,
      holes: holes[ring],
      in_hole: nesting.parent(ring).map(hole => rings[hole].number),
      start: limits[number],
      end: limits[number + 1],
    })
  }

  parts
}
