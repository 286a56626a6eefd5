// Says which points merely mark a place along a straight run, by slow geometry and without a
// sweep.

import random
import ./slow_geometry { Ring, Spot, edges_of, is_one_point, is_within }

// The rings as they'd be if those points had never been given.
pub fn without_marks(rings: [Ring]) -> List<Ring> {
  edges = rings.flat_map(ring => edges_of(ring))
  rings.map(ring => ring.filter(spot => {
    reaching = edges.filter(((a, b)) => a == spot or b == spot or is_within(a, b, spot))
    far_ends = reaching.flat_map(((a, b)) => [a, b]).filter(end => end != spot)
    is_one_point(ring) or not (far_ends is [before, after] and is_within(before, after, spot))
  }))
}

// The same rings with more vertices along their edges, some repeated, and each begun anywhere.
pub fn with_marks(rings: [Ring], edit rng: random.Rng) -> List<Ring> {
  rings.map(ring => {
    var marked = List<Spot>()
    for index, (x, y) in ring {
      marked.push((x, y))
      (end_x, end_y) = ring[(index + 1) % ring.size]
      steps = (end_x - x).gcd(end_y - y)
      for step in 0..steps {
        spot = (x + (end_x - x) / steps * step, y + (end_y - y) / steps * step)
        while rng.below(4) == 0 { marked.push(spot) }
      }
    }

    start = rng.below(marked.size)
    marked[start..] + marked[..start]
  })
}
