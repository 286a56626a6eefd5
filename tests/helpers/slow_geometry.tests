// Slow, obvious geometry that judges the package's answers, and shares no code with it. It's for
// small coordinates. A polygon is a list of rings, of which the first is the boundary.

import earclip { Mesh }

pub type Spot = (Int, Int)
pub type Ring = List<Spot>
pub type Segment = (Spot, Spot)

pub fn cross_product(a: Spot, b: Spot, c: Spot) -> Int {
  (b.0 - a.0) * (c.1 - a.1) - (b.1 - a.1) * (c.0 - a.0)
}

pub fn dot_product(a: Spot, b: Spot, c: Spot) -> Int {
  (b.0 - a.0) * (c.0 - a.0) + (b.1 - a.1) * (c.1 - a.1)
}

pub fn edges_of(ring: [Spot]) -> List<Segment> {
  List.filled_by(ring.size, i => (ring[i], ring[(i + 1) % ring.size])).filter(((a, b)) => a != b)
}

pub fn double_area(ring: [Spot]) -> Int {
  edges_of(ring).sum(((a, b)) => cross_product((0, 0), a, b))
}

pub fn is_one_point(ring: [Spot]) -> Bool { Set.of(ring).size == 1 }

// The vertex that stands for each point, which is the first one there. A one-point ring touches
// nothing, so its vertices only take up numbers.
pub fn first_vertices(rings: [Ring]) -> Map<Spot, Int> {
  var firsts = Map<Spot, Int>(), start = 0
  for ring in rings {
    if not is_one_point(ring) {
      for index, spot in ring { _ = firsts.get_or_insert(spot, start + index) }
    }

    start += ring.size
  }

  firsts
}

// Whether a spot is on the segment from a to b, and isn't one of its ends.
pub fn is_within(a: Spot, b: Spot, spot: Spot) -> Bool {
  cross_product(a, b, spot) == 0 and dot_product(spot, a, b) < 0
}

// The edges of a ring, cut at each of the spots that they pass through.
pub fn pieces_of(ring: [Spot], spots: [Spot]) -> List<Segment> {
  var pieces = List<Segment>()
  for (a, b) in edges_of(ring) {
    var stops = spots.filter(spot => is_within(a, b, spot)) + [a, b]
    stops.sort_by(spot => dot_product(a, b, spot))
    stops.dedup()
    for i in 1..stops.size { pieces.push((stops[i - 1], stops[i])) }
  }

  pieces
}

pub fn crosses(first: Segment, second: Segment) -> Bool {
  ((a, b), (c, d)) = (first, second)
  cross_product(a, b, c) * cross_product(a, b, d) < 0
    and cross_product(c, d, a) * cross_product(c, d, b) < 0
}

// Whether rings make a polygon, in which a spot in a hole is in the boundary, and in no other hole.
pub fn is_valid(rings: [Ring]) -> Bool {
  if rings.any(ring => is_one_point(ring)) { return false }
  regions = regions_of(rings) else return false
  regions.all(around => around is [] | [0] | [0, _])
}

// Lists the rings around each region of the plane, in ascending order. Returns none unless edges
// meet only at points where one of them ends, and each ring goes around any spot once or not at
// all. A one-point ring is around no region.
pub fn regions_of(rings: [Ring]) -> List<List<Int>>? {
  if rings.any(ring => double_area(ring) == 0 and not is_one_point(ring)) { return none }
  edges = rings.flat_map(ring => edges_of(ring))
  if edges.any(first => edges.any(second => crosses(first, second))) { return none }

  spots = rings.flat_map(ring => ring)
  pieces = rings.flat_map(ring => pieces_of(ring, spots))
  if Set.of(pieces.map(((a, b)) => (min(a, b), max(a, b)))).size != pieces.size { return none }

  // Every region borders some piece, so it's enough to look just beside the middle of each.
  enlarged = rings.map(ring => ring.map(((x, y)) => (x * 100_000, y * 100_000)))
  directions = rings.map(ring => double_area(ring).sign())
  var regions = List<List<Int>>()
  for (a, b) in pieces {
    for side in [-1, 1] {
      x = (a.0 + b.0) * 50_000 + side * (a.1 - b.1)
      y = (a.1 + b.1) * 50_000 + side * (b.0 - a.0)
      laps = List.filled_by(rings.size, i => winding(enlarged[i], (x, y)) * directions[i])
      if laps.any(count => count is not 0 | 1) { return none }
      regions.push_unique(numbers_of(rings).filter(ring => laps[ring] == 1))
    }
  }

  regions
}

pub fn numbers_of(rings: [Ring]) -> List<Int> { List.filled_by(rings.size, number => number) }

// How many times a ring goes counterclockwise around a spot that isn't on it.
pub fn winding(ring: [Spot], spot: Spot) -> Int {
  var laps = 0
  for index, a in ring {
    b = ring[(index + 1) % ring.size]
    if a.1 <= spot.1 < b.1 and cross_product(a, b, spot) > 0 { laps += 1 }
    if b.1 <= spot.1 < a.1 and cross_product(a, b, spot) < 0 { laps -= 1 }
  }

  laps
}

// Returns what's wrong with a mesh, or none if it's a triangulation of the polygon.
pub fn flaw_in(mesh: Mesh, rings: [Ring]) -> Text? {
  flaw_in_indexes(mesh, rings) else flaw_in_filling(mesh.triangles, rings, rings)
}

pub fn flaw_in_indexes(mesh: Mesh, rings: [Ring]) -> Text? {
  (spots, firsts) = (rings.flat_map(ring => ring), first_vertices(rings))
  if mesh.triangles.any(triangle => triangle.any(vertex => not 0 <= vertex < spots.size)) {
    return "a vertex is invented"
  }

  if mesh.triangles.any(triangle => triangle.any(vertex => firsts.get(spots[vertex]) != vertex)) {
    return "a vertex isn't the first at its point"
  }

  if mesh.neighbors != neighbors_of(mesh.triangles) { return "the neighbors are wrong" }
  none
}

// The indexes count through `given`, which may have other rings than the polygon's. Their points
// count as its own where they touch it.
pub fn flaw_in_filling(indexes: [[Int; 3]], rings: [Ring], given: [Ring]) -> Text? {
  vertices = given.flat_map(ring => ring)
  triangles = indexes.map(triangle => triangle.map(vertex => vertices[vertex]))
  if triangles.any(triangle => double_area(triangle) <= 0) { return "a triangle winds wrongly" }

  area = double_area(rings[0]).abs() - rings[1..].sum(hole => double_area(hole).abs())
  if triangles.sum(triangle => double_area(triangle)) != area { return "the areas differ" }

  spots = first_vertices(given).keys()
  own_spots = rings.flat_map(ring => pieces_of(ring, spots)).map(((start, _)) => start)
  if Set.of(triangles.flat_map(triangle => triangle)) != Set.of(own_spots) {
    return "a point is left out"
  }

  for hole in rings[1..] {
    tripled = hole.map(((x, y)) => (3 * x, 3 * y))
    for triangle in triangles {
      center = (triangle.sum(spot => spot.0), triangle.sum(spot => spot.1))
      if winding(tripled, center) != 0 { return "a triangle is in a hole" }
    }
  }

  if not has_outline(triangles, rings, spots) {
    return "the triangles don't have the polygon's outline"
  }

  none
}

fn neighbors_of(triangles: [[Int; 3]]) -> List<[Int?; 3]> {
  var owners = Map<(Int, Int), Int>()
  for number, triangle in triangles {
    for side in 0..3 { owners[(triangle[side], triangle[(side + 1) % 3])] = number }
  }

  triangles.map(([a, b, c]) => [owners.get((b, a)), owners.get((c, b)), owners.get((a, c))])
}

// Whether the triangles' sides cancel in opposite pairs, leaving just the polygon's edges. The
// number of triangles over any spot is then the number of times that those edges wind around it.
fn has_outline(triangles: [Ring], rings: [Ring], spots: [Spot]) -> Bool {
  var sides = triangles.flat_map(triangle => edges_of(triangle))

  // Add the edges backward, so that everything should cancel.
  for number, ring in rings {
    fills_left = (double_area(ring) > 0) == (number == 0)
    for (a, b) in pieces_of(ring, spots) {
      sides.push(if fills_left { (b, a) } else { (a, b) })
    }
  }

  distinct = Set.of(sides)
  distinct.size == sides.size and sides.all(((a, b)) => distinct.has((b, a)))
}
