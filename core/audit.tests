import earclip
import ./nesting { Nesting }
import ./rings
import ./sweep

// A square with a triangular hole. Corners are in the order of their points, so the square's are 0,
// 1, 5 and 6.
fn frame() -> (Outline, List<Ring>) {
  points = [(0, 0), (9, 0), (9, 9), (0, 9), (3, 3), (6, 3), (4, 6)].map(((x, y)) => Point { x, y })
  ring_list = rings.divide(points, [4, 3])
  (sweep.trace(points, ring_list, Nesting.of_polygon(2)).outline, ring_list)
}

test "the sweep's outline passes" {
  (outline, ring_list) = frame()
  expect passes(outline, ring_list)
}

test "an outline with a broken link doesn't pass" {
  (traced, ring_list) = frame()
  var outline = copy traced
  outline.corners[0].previous = each(-1, 0, 7)
  expect not passes(outline, ring_list)
}

test "an outline whose hole winds the wrong way doesn't pass" {
  (traced, ring_list) = frame()
  var outline = copy traced
  for corner in 2..5 { outline.link(traced.corners[corner].next, corner) }
  expect has_closed_loops(outline) and not passes(outline, ring_list)
}

test "parts don't pass if one has another's triangle, or has lost its hole" {
  given: List<List<(Int, Int)>> = [
    [(0, 0), (9, 0), (0, 9)],
    [(1, 1), (5, 1), (1, 5)],
    [(2, 2), (3, 2), (2, 3)],
  ]
  points = given.flat_map(ring => ring.map(((x, y)) => Point { x, y }))
  ring_list = rings.divide(points, [3, 3, 3])
  shape = earclip.triangulate_shape(given, spot => spot)
  expect parts_pass(shape, points, ring_list)

  var shifted = copy shape
  shifted.parts[0].end -= 1
  shifted.parts[1].start -= 1
  expect not parts_pass(shifted, points, ring_list)

  var solid = copy shape
  solid.parts[0].holes.clear()
  expect not parts_pass(solid, points, ring_list)
}
