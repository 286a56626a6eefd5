import random
import ./bridges
import ./obstacles { tries_for }
import ./parts
import ./sweep { Tracing }
import ../tests/helpers/calls { mesh_of, shape_of }
import ../tests/helpers/random_rings {
  GridSize, Slivers, bent_teeth, detailed_bars, grow, grow_shape, reoriented, square_spiral,
  stepped_slants,
}
import ../tests/helpers/slow_ears { snips_best_ears }
import ../tests/helpers/slow_geometry { Ring }
import ../tests/helpers/stages { trace_polygon, trace_shape }

// The outline that clipping starts from, which runs over and back along each bridge, and how many
// bridges it has.
fn bridged_outline(take tracing: Tracing) -> (Outline, Size) {
  corners_by_part = parts.corners_by_part(tracing.outline, tracing.nesting)
  chosen = bridges.choose(tracing.outline, tracing.sight_lines, corners_by_part)
  bridges.build(edit tracing.outline, chosen)
  (tracing.outline, chosen.size)
}

fn corners_of(outline: Outline) -> List<Int> {
  List.filled_by(outline.corners.size, corner => corner)
}

// The loops that go through these corners.
fn loops_of(outline: Outline, corners: [Int]) -> List<Ring> {
  var loops = List<Ring>(), seen = Set<Int>()
  for first in corners {
    var ring = Ring(), corner = first
    while not seen.has(corner) {
      seen.add(corner)
      point = outline.point(corner)
      ring.push((point.x, point.y))
      corner = outline.corners[corner].next
    }

    if not ring.is_empty() { loops.push(ring) }
  }

  loops
}

fn takes_best_ears(polygon: [Ring]) -> Bool {
  mesh = mesh_of(polygon)
  (outline, _) = bridged_outline(trace_polygon(polygon))
  loops = loops_of(outline, corners_of(outline))
  snips_best_ears(mesh, polygon.flat_map(ring => ring), loops)
}

test "the best ear is taken first around holes, whether they're bridged or touch the boundary" {
  boundary: Ring = [(0, 0), (30, 0), (34, 9), (30, 20), (0, 20)]
  bridged: Ring = [(5, 8), (12, 6), (9, 13)]
  touching: Ring = [(20, 0), (25, 7), (17, 9)]
  parting: Ring = [(15, 0), (18, 10), (15, 20)]
  holes: List<Ring> = each([bridged], [touching], [bridged, touching], [bridged, parting])
  expect takes_best_ears([boundary] + holes)
}

test "the best ear is taken first in random polygons with holes" (seed: u32, grid: GridSize) {
  set_time_limit(120s)
  expect takes_best_ears(grow(seed, grid, 80, _ => {}))
}

test "the best ear is taken first within each part of a random shape" (seed: u32, grid: GridSize) {
  set_time_limit(120s)
  given = grow_shape(seed, grid, 50, _ => {})
  shape = shape_of(given)
  tracing = trace_shape(given)
  (outline, _) = bridged_outline(tracing)
  corners_by_part = parts.corners_by_part(outline, tracing.nesting)
  expect corners_by_part.size == shape.parts.size
  for number, part in shape.parts {
    piece = Mesh { triangles: shape.mesh.triangles[part.start..part.end], neighbors: [] }
    loops = loops_of(outline, corners_by_part[number])
    expect snips_best_ears(piece, given.flat_map(ring => ring), loops)
  }
}

test "a part is used up before the next is begun, even if the next has better ears" {
  // Corners are in the order of their points, and where the lobes meet the square's comes first.
  lobes: Ring = [(0, 0), (90, 0), (99, 0), (99, 9), (90, 9), (90, 0), (0, 1)]
  clipping = clip(trace_polygon([lobes]).outline, 0, [[0, 1, 3], [2, 4, 5, 6]])
  expect clipping.limits == [0, 1, 3]
  expect clipping.mesh.triangles[0].sorted() == [0, 1, 6]
}

// How many obstacles are looked at for each corner, on average, while a polygon is clipped. This
// also counts the searches that find a corner not to be an ear.
fn tries_per_corner(polygon: [Ring]) -> Int {
  (outline, bridge_count) = bridged_outline(trace_polygon(polygon))
  var clipper = Clipper.new(outline, bridge_count), tries = 0
  clipper.begin_part(corners_of(clipper.outline))
  while clipper.candidates.pop(is_better) is some(candidate) {
    if candidate.version != clipper.versions[candidate.corner] { continue }
    (a, b, c) = clipper.outline.triangle_at(candidate.corner)
    tries += tries_for(clipper.obstacles, a, b, c)
    if clipper.is_ear(candidate.corner) { clipper.snip(candidate.corner) }
  }

  expect clipper.outline.is_used_up()
  tries / clipper.outline.corners.size
}

type Exponent = Int where 0 <= it <= 9

test "an ear is checked against few obstacles, whatever the units of x and y" (
  slivers: Slivers,
  seed: u32,
  x_zeros: Exponent,
  y_zeros: Exponent,
) {
  set_time_limit(120s)
  polygon = slivers.rings(seed, 2_000).map(ring => {
    ring.map(((x, y)) => (x * 10.pow(x_zeros), y * 10.pow(y_zeros)))
  })

  expect tries_per_corner(polygon) < 25
}

test "steps along a slant keep each search short" (seed: u32) {
  set_time_limit(120s)
  var rng = random.new(seed)
  ring = stepped_slants(edit rng, 4_000)
  expect tries_per_corner([reoriented(ring, edit rng)]) < 40
}

test "long walls keep each search short, whatever vertices are near their ends" (seed: u32) {
  set_time_limit(120s)
  var rng = random.new(seed)
  ring = detailed_bars(edit rng, 4_000)
  expect tries_per_corner([reoriented(ring, edit rng)]) < 40
}

test "long walls keep each search short, even if they turn and go on another way" (seed: u32) {
  set_time_limit(120s)
  var rng = random.new(seed)
  ring = bent_teeth(edit rng, 4_000)
  expect tries_per_corner([reoriented(ring, edit rng)]) < 40
}

test "a large triangle that isn't an ear is soon found out" (seed: u32) {
  set_time_limit(120s)
  var rng = random.new(seed)
  ring = square_spiral(edit rng, 8_000)
  expect tries_per_corner([reoriented(ring, edit rng)]) < 40
}
