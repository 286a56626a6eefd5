// Runs the first stages of a call, for the tests in core/ that begin partway through.

import ./slow_geometry { Ring }
import ../../core/geometry { Point }
import ../../core/nesting { Nesting }
import ../../core/rings
import ../../core/sweep { Tracing }

pub fn points_in(given: [Ring]) -> List<Point> {
  given.flat_map(ring => ring.map(((x, y)) => Point { x, y }))
}

pub fn divided(given: [Ring]) -> List<rings.Ring> {
  rings.divide(points_in(given), given.map(ring => ring.size), allow_dots: true)
}

// The first ring is the boundary, and the others are its holes.
pub fn trace_polygon(given: [Ring]) -> Tracing {
  sweep.trace(points_in(given), divided(given), Nesting.of_polygon(given.size))
}

pub fn trace_shape(given: [Ring], skip_straight_runs: Bool = false) -> Tracing {
  sweep.trace(points_in(given), divided(given), Nesting.unknown(given.size), skip_straight_runs)
}
