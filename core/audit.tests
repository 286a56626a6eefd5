import ./nesting { Nesting }
import ./rings
import ./sweep

// A square with a triangular hole. Corners are in the order of their points, so the square's are 0,
// 1, 5 and 6.
fn frame() -> (Outline, List<Ring>) {
  points = [(0, 0), (9, 0), (9, 9), (0, 9), (3, 3), (6, 3), (4, 6)].map(((x, y)) => Point { x, y })
  ring_list = rings.divide(points, [4, 3])
  (sweep.trace(points, ring_list, Nesting.of_polygon(2)).outline, ring_list)
}

test "the sweep's outline passes" {
  (outline, ring_list) = frame()
  expect passes(outline, ring_list)
}

test "an outline with a broken link doesn't pass" {
  (traced, ring_list) = frame()
  var outline = copy traced
  outline.corners[0].previous = each(-1, 0, 7)
  expect not passes(outline, ring_list)
}

test "an outline whose hole winds the wrong way doesn't pass" {
  (traced, ring_list) = frame()
  var outline = copy traced
  for corner in 2..5 { outline.link(traced.corners[corner].next, corner) }
  expect has_closed_loops(outline) and not passes(outline, ring_list)
}
