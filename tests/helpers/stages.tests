// Runs the first stages of a call, for the tests in core/ that begin partway through.

import ./slow_geometry { Ring }
import ../../core/geometry { Point }
import ../../core/nesting { Nesting }
import ../../core/rings
import ../../core/sweep { Tracing }

pub fn points_in(given: [Ring]) -> List<Point> {
  given.flat_map(ring => ring.map(((x, y)) => Point { x, y }))
}

pub fn divided(given: [Ring]) -> List<rings.Ring> {
  rings.divide(points_in(given), given.map(ring => ring.size))
}

// The first ring is the boundary, and the others are its holes.
pub fn trace_polygon(given: [Ring]) -> Tracing {
  sweep.trace(points_in(given), divided(given), Nesting.of_polygon(given.size))
}

// The tracing's rings are numbered as if no one-point ring had been given.
pub fn trace_shape(given: [Ring], skip_straight_runs: Bool = false) -> Tracing {
  points = points_in(given)
  kept = rings.without_one_point_rings(points, divided(given))
  sweep.trace(points, kept, Nesting.unknown(kept.size), skip_straight_runs)
}
