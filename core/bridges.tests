import random
import ./ears
import ./parts
import ./sweep { Tracing }
import ../tests/helpers/drawing { square }
import ../tests/helpers/random_rings { GridSize, grow, grow_shape, specks }
import ../tests/helpers/slow_geometry { Ring, Segment, crosses, edges_of, flaw_in, is_within }
import ../tests/helpers/slow_runs { with_marks, without_marks }
import ../tests/helpers/stages { trace_polygon, trace_shape }

fn chosen_for(tracing: Tracing) -> List<Bridge> {
  choose(
    tracing.outline,
    tracing.sight_lines,
    parts.corners_by_part(tracing.outline, tracing.nesting),
  )
}

// The bridges that are found with only so much effort for each.
fn shortened(tracing: Tracing, effort: Int) -> List<Bridge> {
  is_first = first_corners(tracing.outline)
  parts.corners_by_part(tracing.outline, tracing.nesting).flat_map(corners => {
    needed =
      tracing.sight_lines.filter(bridge => is_first[bridge.from] and corners.has(bridge.from))
    shorten(tracing.outline, corners, needed, effort)
  })
}

fn bridges_of(polygon: [Ring]) -> List<Segment> {
  tracing = trace_polygon(polygon)
  segments_of(chosen_for(tracing), tracing.outline)
}

fn segments_of(bridges: [Bridge], outline: Outline) -> List<Segment> {
  bridges.map(bridge => {
    (from, to) = (outline.point(bridge.from), outline.point(bridge.to))
    ((from.x, from.y), (to.x, to.y))
  })
}

// Whether every bridge keeps off the edges and the earlier bridges, except at its own two ends.
fn are_clear(bridges: [Segment], polygon: [Ring]) -> Bool {
  var walls = polygon.flat_map(ring => edges_of(ring))
  for (from, to) in bridges {
    for (a, b) in walls {
      if crosses((from, to), (a, b)) or is_within(from, to, a) { return false }
      if (a, b) == (from, to) or (b, a) == (from, to) { return false }
    }

    walls.push((from, to))
  }

  true
}

test "no bridge crosses an edge or an earlier bridge" (seed: u32, grid: GridSize) {
  set_time_limit(120s)
  polygon = grow(seed, grid, 80, _ => {})
  expect are_clear(bridges_of(polygon), polygon)
}

test "sight lines and short bridges can be mixed, when effort runs out" (
  seed: u32,
  grid: GridSize,
) {
  set_time_limit(120s)
  polygon = grow(seed, grid, 80, _ => {})
  tracing = trace_polygon(polygon)
  for effort in 0..40 {
    bridges = shortened(tracing, effort)
    expect are_clear(segments_of(bridges, tracing.outline), polygon)

    var outline = copy tracing.outline
    build(edit outline, bridges)
    mesh = ears.clip(outline, bridges.size, parts.corners_by_part(outline, tracing.nesting)).mesh
    expect flaw_in(mesh, polygon) is none
  }
}

test "in a shape, a bridge is clear and stays in its part, at any effort" (
  seed: u32,
  grid: GridSize,
) {
  set_time_limit(120s)
  shape = grow_shape(seed, grid, 50, _ => {})
  tracing = trace_shape(shape)
  part_of = tracing.outline.corners.map(corner => tracing.nesting.outer_ring(corner.ring))
  for effort in List.filled_by(40, effort => effort) + [spare_effort] {
    bridges = shortened(tracing, effort)
    expect are_clear(segments_of(bridges, tracing.outline), shape)
    expect bridges.all(bridge => part_of[bridge.from] == part_of[bridge.to])
  }
}

// Small shapes seldom fall back on their sight lines, so the meshes wouldn't show a wrong one.
test "skipping straight runs gives the sight lines of the rings without their marks" (
  seed: u32,
  grid: GridSize,
) {
  set_time_limit(120s)
  var rng = random.new(seed)
  marked = with_marks(grow_shape(seed, grid, 50, _ => {}), edit rng)
  skipped = trace_shape(marked, skip_straight_runs: true)
  bare = trace_shape(without_marks(marked))
  expect segments_of(skipped.sight_lines, skipped.outline)
    == segments_of(bare.sight_lines, bare.outline)
}

// Bridges to the nearest vertex seldom get in each other's way, unless distances round to a tie.
// These coordinates are too large for the slow geometry.
test "bridges don't cross when holes are too far off to tell which vertex is nearest" (seed: u32) {
  set_time_limit(120s)
  var rng = random.new(seed)
  for _ in 0..100 {
    tracing = trace_polygon(specks(edit rng))
    ends = chosen_for(tracing).map(bridge => {
      (tracing.outline.point(bridge.from), tracing.outline.point(bridge.to))
    })

    expect not ends.any(((a, b)) => ends.any(((c, d)) => geometry.crosses(a, b, c, d)))
  }
}

test "a bridge goes to the nearest vertex on its left" {
  boundary: Ring = [(0, 10), (4, 0), (30, 0), (30, 20), (4, 20)]
  expect bridges_of([boundary, [(5, 10), (9, 8), (9, 12)]]) == [((5, 10), (0, 10))]
}

test "a bridge passes over a nearer vertex that's behind a wall" {
  boundary = square(0, 99)
  behind: Ring = [(40, 50), (47, 50), (44, 53)]
  wall: Ring = [(48, 10), (49, 10), (49, 80)]
  bridges = bridges_of([boundary, behind, wall, [(50, 50), (60, 50), (60, 60)]])
  expect bridges[2] == ((50, 50), (49, 80))
}

test "a hole that touches the boundary needs no bridge, and two that touch share one" {
  boundary = square(0, 9)
  expect bridges_of([boundary, [(5, 0), (7, 3), (3, 3)]]).size == 0
  expect bridges_of([boundary, [(2, 2), (4, 4), (2, 4)], [(4, 4), (6, 4), (6, 6)]]).size == 1
}
