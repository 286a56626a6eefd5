// The caller's rings, each of which is a range in one list of points.

import ./geometry { Point, turn }
import ./problem { ShapeProblem }

// A dot has one or more vertices, all at one point. It only takes up its place in the numbering.
pub data Ring { start: Int, end: Int, is_dot: Bool, is_counterclockwise: Bool }

pub spec fn is_one_point(ring: [Point]) -> Bool {
  not ring.is_empty() and every point in ring { point == ring[0] }
}

// The points of each ring.
pub spec fn polygon_in(points: [Point], rings: [Ring]) -> List<List<Point>> {
  rings.map(ring => {
    if 0 <= ring.start <= ring.end <= points.size { points[ring.start..ring.end] } else { [] }
  })
}

// Divides points into rings of the given sizes. A dot is refused as flat, unless `allow_dots`.
pub fn divide(points: [Point], sizes: [Int], allow_dots: Bool = false) -> List<Ring>
    fails ShapeProblem {
  claim if succeeds { have_sizes(result, sizes) }
  claim if succeeds {
    every ring in result { 0 <= ring.start <= ring.end <= points.size }
  }

  claim if succeeds {
    every ring in result { ring.is_dot == is_one_point(points[ring.start..ring.end]) }
  }

  var rings = List<Ring>(), start = 0
  for number, size in sizes {
    end = start + size
    ring = points[start..end]
    is_dot = size > 0 and ring.all(point => point == ring[0])
    if is_flat(ring) and not (is_dot and allow_dots) { fail :flat_ring(number) }
    rings.push(Ring { start, end, is_dot, is_counterclockwise: is_counterclockwise(ring) })
    start = end
  }

  rings
}

// Whether the rings have these sizes, and each starts where the one before it ends.
pub spec fn have_sizes(rings: [Ring], sizes: [Int]) -> Bool {
  rings.size == sizes.size and every number, ring in rings {
    ring.start == sizes[..number].sum() and ring.end == ring.start + sizes[number]
  }
}

// Dividing a polygon's points gives back its rings.
pub proof fn divides_as_joined(polygon: [List<Point>], rings: [Ring]) {
  require have_sizes(rings, polygon.map(ring => ring.size))
  claim polygon_in(polygon.flat_map(ring => ring), rings) == polygon

  prove every number in 0..rings.size {
    polygon_in(polygon.flat_map(ring => ring), rings)[number] == polygon[number]
  } by {
    finds_ring(polygon, number)
  }
}

proof fn finds_ring(polygon: [List<Point>], number: Int) {
  require 0 <= number < polygon.size

  spec points = polygon.flat_map(ring => ring)
  spec start = polygon.map(ring => ring.size)[..number].sum()
  spec end = start + polygon[number].size
  claim 0 <= start and end <= points.size and points[start..end] == polygon[number]

  earlier = polygon[..number].flat_map(ring => ring)
  prove polygon == polygon[..number] + [polygon[number]] + polygon[number + 1..]
  prove points == earlier + polygon[number] + polygon[number + 1..].flat_map(ring => ring)
  prove earlier.size == start
}

pub fn Ring.after(self, vertex: Int) -> Int {
  if vertex + 1 == @end { @start } else { vertex + 1 }
}

pub fn Ring.before(self, vertex: Int) -> Int {
  if vertex == @start { @end - 1 } else { vertex - 1 }
}

fn is_flat(ring: [Point]) -> Bool {
  first = ring.first() else return true
  second = ring.first_where(point => point != first) else return true
  ring.all(point => turn(first, second, point) == :straight)
}

// A ring is counterclockwise if the lowest edge at its least point leads away from that point. The
// turn there wouldn't do, since a ring may visit the point more than once.
fn is_counterclockwise(ring: [Point]) -> Bool {
  least = ring.min() else panic("an empty ring is refused")
  var lowest: Point? = none, leads_away = false
  for index, from in ring {
    to = ring[if index + 1 == ring.size { 0 } else { index + 1 }]
    if (from == least) == (to == least) { continue }
    far_end = if from == least { to } else { from }
    if lowest is some(other) and turn(least, other, far_end) != :right { continue }
    lowest = far_end
    leads_away = from == least
  }

  leads_away
}
