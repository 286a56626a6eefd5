// Why leaving some rings out of the sweep doesn't matter to what its edges lie along.

part of geometry

// What lies along some of a shape's rings lies along the shape.
pub proof fn more_rings_keep_runs(
  fewer: [List<Point>],
  more: [List<Point>],
  skip_straight_runs: Bool,
) {
  require every ring in fewer { more.has(ring) }
  claim every p: Point {
    every q: Point {
      if is_along_run(fewer, skip_straight_runs, p, q) {
        is_along_run(more, skip_straight_runs, p, q)
      }
    }
  } by {
    keeps_run(fewer, more, skip_straight_runs, p, q)
  }
}

proof fn keeps_run(
  fewer: [List<Point>],
  more: [List<Point>],
  skip_straight_runs: Bool,
  p: Point,
  q: Point,
) {
  require every ring in fewer { more.has(ring) }
  claim if is_along_run(fewer, skip_straight_runs, p, q) {
    is_along_run(more, skip_straight_runs, p, q)
  }

  decreases grid_distance(p, q)

  prove every joint: Point {
    if divides(p, q, joint)
        and is_along_run(fewer, skip_straight_runs, p, joint)
        and is_along_run(fewer, skip_straight_runs, joint, q) {
      is_along_run(more, skip_straight_runs, p, joint)
        and is_along_run(more, skip_straight_runs, joint, q)
    }
  } by {
    keeps_run(fewer, more, skip_straight_runs, p, joint)
    keeps_run(fewer, more, skip_straight_runs, joint, q)
  }
}
