import earclip
import ./bridges
import ./rings
import ./sweep
import ../tests/plain { Ring }
import ../tests/polygons { GridSize, grow }
import ../tests/replay { snips_best_ears }

// The loops that clipping starts from, which run over and back along each bridge.
fn bridged_loops(polygon: [Ring]) -> List<Ring> {
  points = polygon.flat_map(ring => ring.map(((x, y)) => Point { x, y }))
  var tracing = sweep.trace(points, rings.divide(points, polygon.map(ring => ring.size)))
  bridges.build(edit tracing.outline, bridges.choose(tracing.outline, tracing.sight_lines))

  var loops = List<Ring>(), seen = Set<Int>()
  for first in 0..tracing.outline.corners.size {
    var ring = Ring(), corner = first
    while not seen.has(corner) {
      seen.add(corner)
      point = tracing.outline.point(corner)
      ring.push((point.x, point.y))
      corner = tracing.outline.corners[corner].next
    }

    if not ring.is_empty() { loops.push(ring) }
  }

  loops
}

fn takes_best_ears(polygon: [Ring]) -> Bool {
  mesh = earclip.triangulate(polygon[0], polygon[1..], spot => spot)
  snips_best_ears(mesh, polygon.flat_map(ring => ring), bridged_loops(polygon))
}

test "the best ear is taken first around holes, whether they're bridged or touch the boundary" {
  boundary: Ring = [(0, 0), (30, 0), (34, 9), (30, 20), (0, 20)]
  bridged: Ring = [(5, 8), (12, 6), (9, 13)]
  touching: Ring = [(20, 0), (25, 7), (17, 9)]
  parting: Ring = [(15, 0), (18, 10), (15, 20)]
  holes: List<Ring> = each([bridged], [touching], [bridged, touching], [bridged, parting])
  expect takes_best_ears([boundary] + holes)
}

test "the best ear is taken first in random polygons with holes" (seed: u32, grid: GridSize) {
  set_time_limit(120s)
  expect takes_best_ears(grow(seed, grid, 80, _ => {}))
}
