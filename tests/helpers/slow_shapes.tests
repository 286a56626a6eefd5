// Says what loose rings should mean, by the same slow geometry, and without a sweep.

import earclip { Mesh, Shape }
import ./slow_geometry {
  Ring, edges_of, flaw_in_filling, flaw_in_indexes, is_one_point, numbers_of, regions_of, winding,
}

pub fn is_shape(rings: [Ring]) -> Bool { rings_around(rings) is not none }

// Lists, for each ring, all the others that it lies inside. Returns none if there's no such shape.
// A one-point ring is inside none.
pub fn rings_around(rings: [Ring]) -> List<List<Int>>? {
  regions = try regions_of(rings)
  numbers = numbers_of(rings)
  around = numbers.map(ring => {
    if is_one_point(rings[ring]) { return List<Int>() }
    inside = regions.filter(region => region.has(ring))
    numbers.filter(other => other != ring and inside.all(region => region.has(other)))
  })

  // Of two rings that share any area, one has to lie inside the other.
  are_nested = regions.all(region => {
    region.all(a => region.all(b => a == b or around[a].has(b) or around[b].has(a)))
  })

  if are_nested { around } else { none }
}

// The ring directly around one is inside all the others that are around it.
pub fn parent_of(ring: Int, around: [List<Int>]) -> Int? {
  around[ring].max_by(other => around[other].size)
}

// Returns what's wrong with the answer for a valid shape, if anything.
pub fn flaw_in_shape(shape: Shape, rings: [Ring]) -> Text? {
  around = rings_around(rings) else return "the rings make no shape"
  if flaw_in_indexes(shape.mesh, rings) is some(flaw) { return flaw }

  outer_rings =
    numbers_of(rings).filter(ring => not is_one_point(rings[ring]) and around[ring].size % 2 == 0)
  if shape.parts.map(part => part.outer_ring) != outer_rings { return "the outer rings are wrong" }

  var start = 0
  for part in shape.parts {
    holes = numbers_of(rings).filter(ring => parent_of(ring, around) == part.outer_ring)
    if part.holes != holes { return "a part has the wrong holes" }
    if part.in_hole != parent_of(part.outer_ring, around) { return "a part is in the wrong hole" }
    if part.start != start { return "a part doesn't start where the one before it ends" }

    polygon = [rings[part.outer_ring]] + holes.map(hole => rings[hole])
    triangles = shape.mesh.triangles[start..part.end]
    if flaw_in_filling(triangles, polygon, rings) is some(flaw) { return flaw }

    neighbors = shape.mesh.neighbors[start..part.end].flat_map(sides => sides)
    if neighbors.any(side => side is some(other) and not start <= other < part.end) {
      return "a triangle has a neighbor in another part"
    }

    start = part.end
  }

  if start != shape.mesh.triangles.size { return "a triangle is in no part" }
  if not fills_odd_areas(shape.mesh, rings) { return "what's covered isn't what's inside oddly" }
  none
}

// Whether one triangle covers a place that's inside an odd number of rings, and none any other
// place. It knows nothing of parts. It looks beside each side of a triangle and each edge of a
// ring.
fn fills_odd_areas(mesh: Mesh, rings: [Ring]) -> Bool {
  spots = rings.flat_map(ring => ring)
  triangles = mesh.triangles.map(triangle => triangle.map(vertex => spots[vertex]))
  enlarged_rings = rings.map(ring => enlarged(ring))
  enlarged_triangles = triangles.map(triangle => enlarged(triangle))
  (triangles + rings).flat_map(ring => edges_of(ring)).all(((a, b)) => [-1, 1].all(side => {
    x = (a.0 + b.0) * 50_000 + side * (a.1 - b.1)
    y = (a.1 + b.1) * 50_000 + side * (b.0 - a.0)
    enlarged_triangles.count(triangle => winding(triangle, (x, y)) != 0)
      == enlarged_rings.count(ring => winding(ring, (x, y)) != 0) % 2
  }))
}

fn enlarged(ring: Ring) -> Ring { ring.map(((x, y)) => (x * 100_000, y * 100_000)) }
