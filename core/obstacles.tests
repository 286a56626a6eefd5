import ../tests/helpers/slow_geometry { Ring }
import ../tests/helpers/stages { trace_polygon }

// How many obstacles `any_in` looks at, for the tests of how much work clipping takes.
pub fn tries_for(obstacles: Obstacles, a: Point, tip: Point, c: Point) -> Int {
  var tries = 0
  _ = obstacles.search(a, tip, c, index => {
    tries += 1
    obstacles.is_in(index, a, tip, c)
  })

  tries
}

test "a reflex corner is in the way, even on a cut, until it's no longer reflex" {
  // Corners are in the order of their points, so the notch is corner 2.
  notched: Ring = [(0, 0), (4, 0), (4, 4), (2, 2), (0, 4)]
  var outline = trace_polygon([notched]).outline, obstacles = Obstacles.new(5)
  obstacles.gather(outline, [0, 1, 2, 3, 4])
  (a, tip, c) = outline.triangle_at(3)
  obstacles.drop_unless_reflex(outline, 2)
  expect obstacles.any_in(a, tip, c)
  expect not obstacles.any_in(tip, c, outline.point(2))

  outline.bypass(1, 0)
  obstacles.drop_unless_reflex(outline, 2)
  expect not obstacles.any_in(a, tip, c)
}
