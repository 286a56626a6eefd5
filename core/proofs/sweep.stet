// Why each edge of the outline lies along an edge of the polygon, or along a straight run of them.

part of sweep

spec fn Vertex.is_in(self, points: [Point], rings: [Ring]) -> Bool {
  points.get(@index) == @point
    and rings.get(@ring) is some(ring)
    and ring.start <= @index < ring.end
}

// Whether an edge lies along the polygon, and goes straight on from its left corner.
spec fn ActiveEdge.is_anchored(
  self,
  outline: Outline,
  polygon: [List<Point>],
  skip_straight_runs: Bool,
) -> Bool {
  is_along(polygon, @edge.left, @edge.right)
    and outline.corners.get(@left_corner) is some(corner)
    and outline.points.get(corner.vertex) is some(start)
    and (start == @edge.left
      or (skip_straight_runs
        and is_on(start, @edge.right, @edge.left)
        and are_joined(polygon, skip_straight_runs, start, @edge.left)))
}

// Whether the outline may have an edge between two points, going either way.
spec fn are_joined(polygon: [List<Point>], skip_straight_runs: Bool, p: Point, q: Point) -> Bool {
  is_along_run(polygon, skip_straight_runs, p, q)
    and is_along_run(polygon, skip_straight_runs, q, p)
}

spec fn Sweep.is_on_track(self) -> Bool {
  @outline.follows(@polygon, @skip_straight_runs)
    and @line.all(active => active.is_anchored(@outline, @polygon, @skip_straight_runs))
}

spec fn Sweep.are_ending_at(self, point: Point) -> Bool {
  every active in @ending {
    @outline.corners.get(active.left_corner) is some(corner)
      and @outline.points.get(corner.vertex) is some(start)
      and are_joined(@polygon, @skip_straight_runs, start, point)
      and is_along(@polygon, point, active.edge.right)
  }
}

spec fn Sweep.are_starting_at(self, point: Point) -> Bool {
  every edge in @starting { edge.left == point and is_along(@polygon, point, edge.right) }
}

// What holds while the corners from `first` on are added at a vertex, and linked.
spec fn Sweep.is_stopped_at(self, vertex: Int, first: Int) -> Bool {
  point = @outline.points.get(vertex) else return false
  @is_on_track()
    and @are_ending_at(point)
    and @are_starting_at(point)
    and @outline.has_no_cuts()
    and 0 <= first <= @outline.corners.size
    and every corner in @outline.corners[first..] { corner.vertex == vertex }
}

proof fn edge_is_along(points: [Point], rings: [Ring], number: Int, vertex: Int) {
  require 0 <= number < rings.size

  spec ring = rings[number]

  require 0 <= ring.start <= vertex < ring.end <= points.size

  spec after = if vertex + 1 == ring.end { ring.start } else { vertex + 1 }
  claim is_along(polygon_in(points, rings), points[vertex], points[after])
  claim is_along(polygon_in(points, rings), points[after], points[vertex])
}

proof fn pieces_are_along(polygon: [List<Point>], left: Point, right: Point, point: Point) {
  require is_along(polygon, left, right), is_on(left, right, point)
  claim is_along(polygon, left, point)
    and is_along(polygon, point, left)
    and is_along(polygon, point, right)

  prove every ring in polygon {
    every index, from in ring {
      if is_on(from, ring[(index + 1) % ring.size], left)
          and is_on(from, ring[(index + 1) % ring.size], right) {
        is_on(from, ring[(index + 1) % ring.size], point)
      }
    }
  } by {
    is_on_the_whole(from, ring[(index + 1) % ring.size], left, right, point)
  }
}

// A run from `start` to `left` can be carried on to any point of the edge that goes straight on.
proof fn run_reaches(
  polygon: [List<Point>],
  skip_straight_runs: Bool,
  start: Point,
  left: Point,
  right: Point,
  point: Point,
) {
  require is_along(polygon, left, right), is_on(left, right, point)
  require start == left
    or (skip_straight_runs
      and is_on(start, right, left)
      and are_joined(polygon, skip_straight_runs, start, left))
  claim are_joined(polygon, skip_straight_runs, start, point)

  pieces_are_along(polygon, left, right, point)
  if start != left and point != left {
    is_on_the_way(start, left, right, point)
    inner_point_divides(point, start, left)
  }
}

proof fn inner_point_divides(p: Point, q: Point, joint: Point) {
  require is_on(p, q, joint), joint != p, joint != q
  claim divides(p, q, joint)
}

proof fn is_on_the_way(start: Point, left: Point, right: Point, point: Point) {
  require is_on(start, right, left), is_on(left, right, point)
  claim is_on(start, point, left)

  // The area with `start` and `left` changes evenly along the edge, and is 0 at both of its ends.
  (at_right, off_piece) = (double_area(start, right, left), double_area(left, right, point))
  prove (right.x - left.x) * double_area(start, point, left)
    == (point.x - left.x) * at_right - (left.x - start.x) * off_piece

  // An upright edge needs the same in y.
  prove (right.y - left.y) * double_area(start, point, left)
    == (point.y - left.y) * at_right - (left.y - start.y) * off_piece
}

// A point on a piece of a segment is on the segment.
proof fn is_on_the_whole(a: Point, b: Point, left: Point, right: Point, point: Point) {
  require is_on(a, b, left), is_on(a, b, right), is_on(left, right, point)
  claim is_on(a, b, point)

  // The area with a and b changes evenly from `left` to `right`, and is 0 at both.
  (at_left, at_right) = (double_area(a, b, left), double_area(a, b, right))
  off_piece = double_area(left, right, point)
  prove (right.x - left.x) * double_area(a, b, point)
    == (right.x - point.x) * at_left + (point.x - left.x) * at_right + (b.x - a.x) * off_piece
  prove (right.y - left.y) * double_area(a, b, point)
    == (right.y - point.y) * at_left + (point.y - left.y) * at_right + (b.y - a.y) * off_piece
}
