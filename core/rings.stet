// The caller's rings, each of which is a range in one list of points.

import ./geometry { Point, turn }
import ./problem { ShapeProblem }

// `number` is the ring's index in the caller's list. A flat ring's winding means nothing.
pub data Ring { number: Int, start: Int, end: Int, is_counterclockwise: Bool }

pub spec fn is_one_point(ring: [Point]) -> Bool {
  not ring.is_empty() and every point in ring { point == ring[0] }
}

// The points of each ring.
pub spec fn polygon_in(points: [Point], rings: [Ring]) -> List<List<Point>> {
  rings.map(ring => {
    if 0 <= ring.start <= ring.end <= points.size { points[ring.start..ring.end] } else { [] }
  })
}

// Divides points into rings of the given sizes.
pub fn divide(points: [Point], sizes: [Int]) -> List<Ring> {
  claim have_sizes(result, sizes)
  claim every number, ring in result {
    ring.number == number and 0 <= ring.start <= ring.end <= points.size
  }

  var rings = List<Ring>(), start = 0
  for number, size in sizes {
    end = start + size
    rings.push(Ring {
      number,
      start,
      end,
      is_counterclockwise: is_counterclockwise(points[start..end]),
    })

    start = end
  }

  rings
}

// Leaves out each ring that has one or more vertices, all at one point.
pub fn without_one_point_rings(points: [Point], rings: [Ring]) -> List<Ring> {
  claim every ring in result { rings.has(ring) }
  claim every ring in rings {
    result.has(ring) != is_one_point(points[ring.start..ring.end])
  }

  rings.filter(ring => {
    own = points[ring.start..ring.end]
    own.is_empty() or own.any(point => point != own[0])
  })
}

// Fails for the first ring that's empty, or all on one line.
pub fn refuse_flat(points: [Point], rings: [Ring]) fails ShapeProblem {
  for ring in rings {
    if is_flat(points[ring.start..ring.end]) { fail :flat_ring(ring.number) }
  }
}

// Whether the rings have these sizes, and each starts where the one before it ends.
pub spec fn have_sizes(rings: [Ring], sizes: [Int]) -> Bool {
  rings.size == sizes.size and every number, ring in rings {
    ring.start == sizes[..number].sum() and ring.end == ring.start + sizes[number]
  }
}

// Dividing a polygon's points gives back its rings.
pub proof fn divides_as_joined(polygon: [List<Point>], rings: [Ring]) {
  require have_sizes(rings, polygon.map(ring => ring.size))
  claim polygon_in(polygon.flat_map(ring => ring), rings) == polygon

  prove every number in 0..rings.size {
    polygon_in(polygon.flat_map(ring => ring), rings)[number] == polygon[number]
  } by {
    finds_ring(polygon, number)
  }
}

proof fn finds_ring(polygon: [List<Point>], number: Int) {
  require 0 <= number < polygon.size

  spec points = polygon.flat_map(ring => ring)
  spec start = polygon.map(ring => ring.size)[..number].sum()
  spec end = start + polygon[number].size
  claim 0 <= start and end <= points.size and points[start..end] == polygon[number]

  earlier = polygon[..number].flat_map(ring => ring)
  prove polygon == polygon[..number] + [polygon[number]] + polygon[number + 1..]
  prove points == earlier + polygon[number] + polygon[number + 1..].flat_map(ring => ring)
  prove earlier.size == start
}

pub fn Ring.after(self, vertex: Int) -> Int {
  if vertex + 1 == @end { @start } else { vertex + 1 }
}

pub fn Ring.before(self, vertex: Int) -> Int {
  if vertex == @start { @end - 1 } else { vertex - 1 }
}

fn is_flat(ring: [Point]) -> Bool {
  first = ring.first() else return true
  second = ring.first_where(point => point != first) else return true
  ring.all(point => turn(first, second, point) == :straight)
}

// A ring is counterclockwise if the lowest edge at its least point leads away from that point. The
// turn there wouldn't do, since a ring may visit the point more than once.
fn is_counterclockwise(ring: [Point]) -> Bool {
  least = ring.min() else return false
  var lowest: Point? = none, leads_away = false
  for index, from in ring {
    to = ring[if index + 1 == ring.size { 0 } else { index + 1 }]
    if (from == least) == (to == least) { continue }
    far_end = if from == least { to } else { from }
    if lowest is some(other) and turn(least, other, far_end) != :right { continue }
    lowest = far_end
    leads_away = from == least
  }

  leads_away
}
