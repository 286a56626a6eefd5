import ../tests/helpers/calls { shape_of }
import ../tests/helpers/drawing { square }
import ../tests/helpers/stages { divided, points_in, trace_polygon }

// A square with a triangular hole. Corners are in the order of their points, so the square's are 0,
// 1, 5 and 6.
fn frame() -> (Outline, List<Ring>) {
  polygon = [square(0, 9), [(3, 3), (6, 3), (4, 6)]]
  (trace_polygon(polygon).outline, divided(polygon))
}

test "the sweep's outline matches its polygon" {
  (outline, ring_list) = frame()
  expect outline_matches_polygon(outline, ring_list)
}

test "an outline with a broken link doesn't match" {
  (traced, ring_list) = frame()
  var outline = copy traced
  outline.corners[0].previous = each(-1, 0, 7)
  expect not outline_matches_polygon(outline, ring_list)
}

test "an outline whose hole winds the wrong way doesn't match" {
  (traced, ring_list) = frame()
  var outline = copy traced
  for corner in 2..5 { outline.link(traced.corners[corner].next, corner) }
  expect has_closed_loops(outline) and not outline_matches_polygon(outline, ring_list)
}

test "parts don't match their rings if one has another's triangle, or has lost its hole" {
  given: List<List<(Int, Int)>> = [
    [(0, 0), (9, 0), (0, 9)],
    [(1, 1), (5, 1), (1, 5)],
    [(2, 2), (3, 2), (2, 3)],
  ]
  (points, ring_list) = (points_in(given), divided(given))
  shape = shape_of(given)
  expect parts_match_rings(shape, points, ring_list)

  var shifted = copy shape
  shifted.parts[0].end -= 1
  shifted.parts[1].start -= 1
  expect not parts_match_rings(shifted, points, ring_list)

  var solid = copy shape
  solid.parts[0].holes.clear()
  expect not parts_match_rings(solid, points, ring_list)
}
