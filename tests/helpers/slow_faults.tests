// Judges whether what a refusal names is really at fault, by the same slow geometry.

import earclip { Problem, ShapeProblem }
import ./slow_geometry {
  Ring, Segment, Spot, cross_product, crosses, edges_of, first_vertices, is_one_point, is_within,
  numbers_of, winding,
}

pub fn is_true_of(problem: Problem, rings: [Ring]) -> Bool {
  has_flat_ring = rings.any(ring => is_flat(ring))
  edges = numbered_edges(rings)
  match problem {
    :flat_boundary => is_flat(rings[0])
    :flat_hole(hole) => is_flat(rings[1..][hole])
    :edges_cross(a, b) => not has_flat_ring and a < b and crosses(edges[a], edges[b])
    :edges_overlap(a, b) => not has_flat_ring and a < b and overlaps(edges[a], edges[b])
    :misplaced_ring(vertex) => {
      spots = rings.flat_map(ring => ring)
      spot = spots[vertex]
      not has_flat_ring and spots.find(spot) == vertex and is_misplaced_at(spot, rings)
    }
  }
}

pub fn is_true_of_shape(problem: ShapeProblem, rings: [Ring]) -> Bool {
  first_flat = rings.find_where(ring => is_flat(ring) and not is_one_point(ring))
  edges = numbered_edges(rings)
  match problem {
    :flat_ring(ring) => first_flat == ring
    :edges_cross(a, b) => first_flat is none and a < b and crosses(edges[a], edges[b])
    :edges_overlap(a, b) => first_flat is none and a < b and overlaps(edges[a], edges[b])
    :misplaced_ring(vertex) => {
      spot = rings.flat_map(ring => ring)[vertex]
      first_flat is none
        and first_vertices(rings).get(spot) == vertex
        and has_misplaced_ring_at(spot, rings)
    }
  }
}

fn numbered_edges(rings: [Ring]) -> List<Segment> {
  rings.flat_map(ring => List.filled_by(ring.size, i => (ring[i], ring[(i + 1) % ring.size])))
}

fn is_flat(ring: [Spot]) -> Bool {
  ring.all(a => ring.all(b => ring.all(c => cross_product(a, b, c) == 0)))
}

// Two segments share more than a point if two different ends are each on both of them.
fn overlaps(first: Segment, second: Segment) -> Bool {
  ends = [first.0, first.1, second.0, second.1]
  Set.of(ends.filter(end => holds(first, end) and holds(second, end))).size > 1
}

fn holds(segment: Segment, spot: Spot) -> Bool {
  spot == segment.0 or spot == segment.1 or is_within(segment.0, segment.1, spot)
}

const zoom = 100_000

// Whether the rings wind wrongly around some place that's right beside a vertex.
fn is_misplaced_at(spot: Spot, rings: [Ring]) -> Bool {
  laps_beside([spot], rings).any(laps => {
    laps.any(count => count is not 0 | 1) or laps[1..].sum() > laps[0]
  })
}

// Whether a ring through a spot winds wrongly beside it, or is partly inside another ring and
// partly outside it.
fn has_misplaced_ring_at(spot: Spot, rings: [Ring]) -> Bool {
  here = laps_beside([spot], rings)
  anywhere = laps_beside(Set.of(rings.flat_map(ring => ring)).keys(), rings)
  numbers_of(rings).any(ring => {
    straddles = numbers_of(rings).any(other => {
      sides = Set.of(anywhere.map(laps => (laps[ring] != 0, laps[other] != 0)))
      sides.has((true, true)) and sides.has((true, false)) and sides.has((false, true))
    })

    edges_of(rings[ring]).any(edge => holds(edge, spot))
      and (straddles or here.any(laps => laps[ring] is not 0 | 1))
  })
}

// How many times each ring goes around each place that's right beside one of some spots. A ring
// that passes through itself may wind either way, so it's taken to wind as it does just above its
// lowest edge at its least point.
fn laps_beside(spots: [Spot], rings: [Ring]) -> List<List<Int>> {
  enlarged = rings.map(ring => ring.map(((x, y)) => (x * zoom, y * zoom)))
  directions = List.filled_by(rings.size, i => {
    least = rings[i].min() else panic("a ring that isn't flat has points")
    windings = places_around(least, [rings[i]]).map(place => winding(enlarged[i], place))
    (windings.first_where(laps => laps != 0) else 0).sign()
  })

  spots.flat_map(spot => places_around(spot, rings)).map(place => {
    List.filled_by(rings.size, i => winding(enlarged[i], place) * directions[i])
  })
}

// A place in each wedge between the edges that reach a spot, counterclockwise from straight down.
// They're zoomed in, so as to be nearer to the spot than any other edge is.
fn places_around(spot: Spot, rings: [Ring]) -> List<Spot> {
  // The axes keep each wedge narrow enough that the sum of its sides points into it.
  var rays: List<Spot> = [(0, -1), (1, 0), (0, 1), (-1, 0)]
  for edge in rings.flat_map(ring => edges_of(ring)).filter(edge => holds(edge, spot)) {
    for end in [edge.0, edge.1].filter(end => end != spot) {
      (x, y) = (end.0 - spot.0, end.1 - spot.1)
      rays.push((x / x.gcd(y), y / x.gcd(y)))
    }
  }

  rays.sort_by(((x, y)) => (x < 0, F64(x).atan2(F64(-y))))
  rays.dedup()
  edges_of(rays).map(((a, b)) => (spot.0 * zoom + a.0 + b.0, spot.1 * zoom + a.1 + b.1))
}
