import ./rings
import ./sweep
import ../tests/plain { Ring, Segment, crosses, edges_of, is_within }
import ../tests/polygons { GridSize, grow }

fn bridges_of(polygon: [Ring]) -> List<Segment> {
  points = polygon.flat_map(ring => ring.map(((x, y)) => Point { x, y }))
  tracing = sweep.trace(points, rings.divide(points, polygon.map(ring => ring.size)))
  segments_of(choose(tracing.outline, tracing.sight_lines), tracing.outline)
}

fn segments_of(bridges: [Bridge], outline: Outline) -> List<Segment> {
  bridges.map(bridge => {
    (from, to) = (outline.point(bridge.from), outline.point(bridge.to))
    ((from.x, from.y), (to.x, to.y))
  })
}

// Whether every bridge keeps off the edges and the earlier bridges, except at its own two ends.
fn are_clear(bridges: [Segment], polygon: [Ring]) -> Bool {
  var walls = polygon.flat_map(ring => edges_of(ring))
  for (from, to) in bridges {
    for (a, b) in walls {
      if crosses((from, to), (a, b)) or is_within(from, to, a) { return false }
      if (a, b) == (from, to) or (b, a) == (from, to) { return false }
    }

    walls.push((from, to))
  }

  true
}

test "no bridge crosses an edge or an earlier bridge" (seed: u32, grid: GridSize) {
  set_time_limit(120s)
  polygon = grow(seed, grid, 80, _ => {})
  expect are_clear(bridges_of(polygon), polygon)
}

test "a hole that touches the boundary needs no bridge, and two that touch share one" {
  square: Ring = [(0, 0), (9, 0), (9, 9), (0, 9)]
  expect bridges_of([square, [(5, 0), (7, 3), (3, 3)]]).size == 0
  expect bridges_of([square, [(2, 2), (4, 4), (2, 4)], [(4, 4), (6, 4), (6, 6)]]).size == 1
}
