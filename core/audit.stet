// Checks, on every call, the work that rests on more geometry than is proved.
//
// The sweep's outline is checked before any cutting, and the proofs about bridges and ears start
// from there. A shape's finished mesh is checked too, since no proof follows the area of each part.

import big
import ./area { Tally }
import ./geometry { Point }
import ./mesh { triangle_area }
import ./outline { Outline }
import ./parts { Part, Shape, has_exact_area }
import ./rings { Ring, polygon_in }

// Whether an outline is made of closed loops that enclose just as much as a boundary does, less
// its holes.
pub fn outline_matches_polygon(outline: Outline, rings: [Ring]) -> Bool {
  spec polygon = polygon_in(outline.points, rings)
  claim result == (outline.is_linked() and outline.area() == area.of_polygon(polygon))

  has_closed_loops(outline)
    and outline_area(outline).compare(polygon_area(outline.points, rings)) == 0
}

pub fn has_closed_loops(outline: Outline) -> Bool {
  claim result == outline.is_linked()

  corners = outline.corners[..]
  for index, corner in corners {
    if not 0 <= corner.vertex < outline.points.size { return false }
    if corners.get(corner.next)?.previous != index { return false }
    if corners.get(corner.previous)?.next != index { return false }
  }

  true
}

fn outline_area(outline: Outline) -> big.Integer {
  proved require outline.is_linked()
  claim result.value() == outline.area()

  var tally = Tally.new()
  for index, corner in outline.corners {
    tally.add_edge(outline.point(index), outline.point(corner.next))
  }

  tally.total()
}

fn polygon_area(points: [Point], rings: [Ring]) -> big.Integer {
  spec polygon = polygon_in(points, rings)
  claim result.value() == area.of_polygon(polygon)

  var total = area.inside(points[rings[0].start..rings[0].end])
  for index, hole in rings[1..] {
    invariant total.value()
      == area.of_ring(polygon[0]).abs()
        - polygon[1..][..index].sum(ring => area.of_ring(ring).abs())

    total = total.sub(area.inside(points[hole.start..hole.end]))
  }

  total
}

// Whether each part's triangles have just as much area as its rings enclose.
pub fn parts_match_rings(shape: Shape, points: [Point], rings: [Ring]) -> Bool {
  spec polygon = polygon_in(points, rings)
  claim result == every part in shape.parts { has_exact_area(part, shape.mesh, points, polygon) }

  for part in shape.parts {
    filled = triangles_area(shape.mesh.triangles[part.start..part.end], points)
    if filled.compare(part_area(part, points, rings)) != 0 { return false }
  }

  true
}

fn triangles_area(triangles: [[Int; 3]], points: [Point]) -> big.Integer {
  claim result.value() == triangles.sum(triangle => triangle_area(triangle, points))

  var tally = Tally.new()
  for [a, b, c] in triangles {
    tally.add_edge(points[a], points[b])
    tally.add_edge(points[b], points[c])
    tally.add_edge(points[c], points[a])
  }

  tally.total()
}

fn part_area(part: Part, points: [Point], rings: [Ring]) -> big.Integer {
  spec polygon = polygon_in(points, rings)
  claim result.value()
    == area.of_numbered(polygon, part.outer_ring)
      - part.holes.sum(hole => area.of_numbered(polygon, hole))

  var total = ring_area(part.outer_ring, points, rings)
  for hole in part.holes { total = total.sub(ring_area(hole, points, rings)) }

  total
}

fn ring_area(number: Int, points: [Point], rings: [Ring]) -> big.Integer {
  claim result.value() == area.of_numbered(polygon_in(points, rings), number)

  area.inside(points[rings[number].start..rings[number].end])
}
