// Exact tests on points. Every decision about what lies where is made here, with no rounding, for
// any coordinates that fit in an Int. "Left" and "counterclockwise" suppose that y points up.

import big

part proofs/geometry

// Points are ordered by x, and then by y.
pub data Point { x: Int, y: Int }

pub Point is Ordered

pub type Turn = left | straight | right

// Twice the triangle's area, which is negative if it winds clockwise.
pub spec fn double_area(a: Point, b: Point, c: Point) -> Int {
  (b.x - a.x) * (c.y - a.y) - (b.y - a.y) * (c.x - a.x)
}

// Whether a point is on the segment ab, which includes its ends.
pub spec fn is_on(a: Point, b: Point, point: Point) -> Bool {
  double_area(a, b, point) == 0 and (a <= point <= b or b <= point <= a)
}

// Whether the segment pq lies along one edge of one of these rings.
pub spec fn is_along(polygon: [List<Point>], p: Point, q: Point) -> Bool {
  opaque

  any ring in polygon {
    any index, from in ring {
      is_on(from, ring[(index + 1) % ring.size], p)
        and is_on(from, ring[(index + 1) % ring.size], q)
    }
  }
}

// Whether the segment pq lies along one edge or, if straight runs are skipped, along several that
// are in line.
pub spec fn is_along_run(
  polygon: [List<Point>],
  skip_straight_runs: Bool,
  p: Point,
  q: Point,
) -> Bool {
  opaque

  decreases grid_distance(p, q)

  is_along(polygon, p, q)
    or (skip_straight_runs and any joint: Point {
      divides(p, q, joint)
        and is_along_run(polygon, skip_straight_runs, p, joint)
        and is_along_run(polygon, skip_straight_runs, joint, q)
    })
}

// Whether a point cuts the segment pq into two shorter ones.
pub spec fn divides(p: Point, q: Point, joint: Point) -> Bool {
  double_area(p, q, joint) == 0
    and grid_distance(p, joint) < grid_distance(p, q)
    and grid_distance(joint, q) < grid_distance(p, q)
}

spec fn grid_distance(p: Point, q: Point) -> Int { (q.x - p.x).abs() + (q.y - p.y).abs() }

// Which way a path from a to b has to turn to reach c.
pub fn turn(a: Point, b: Point, c: Point) -> Turn {
  claim (result == :left) == (double_area(a, b, c) > 0)
  claim (result == :right) == (double_area(a, b, c) < 0)

  run_to_b = b.x.checked_sub(a.x) else return turn_of_distant_points(a, b, c)
  rise_to_b = b.y.checked_sub(a.y) else return turn_of_distant_points(a, b, c)
  run_to_c = c.x.checked_sub(a.x) else return turn_of_distant_points(a, b, c)
  rise_to_c = c.y.checked_sub(a.y) else return turn_of_distant_points(a, b, c)
  leftward = i128(run_to_b) * rise_to_c
  rightward = i128(rise_to_b) * run_to_c
  if leftward > rightward { :left } else if leftward < rightward { :right } else { :straight }
}

// Points that are 2^63 or more apart have products that overflow even an i128.
fn turn_of_distant_points(a: Point, b: Point, c: Point) -> Turn {
  claim (result == :left) == (double_area(a, b, c) > 0)
  claim (result == :right) == (double_area(a, b, c) < 0)

  leftward = difference(b.x, a.x).mul(difference(c.y, a.y))
  rightward = difference(b.y, a.y).mul(difference(c.x, a.x))
  order = leftward.compare(rightward)
  if order > 0 { :left } else if order < 0 { :right } else { :straight }
}

fn difference(a: Int, b: Int) -> big.Integer {
  claim result.value() == a - b

  big.Integer.from_int(a).sub(big.Integer.from_int(b))
}

// Whether a point is inside a counterclockwise triangle, or on its outline.
pub fn triangle_holds(a: Point, b: Point, c: Point, point: Point) -> Bool {
  turn(c, a, point) != :right and turn(a, b, point) != :right and turn(b, c, point) != :right
}

// Whether a point is on the segment ab, and is neither of its ends.
pub fn is_between(a: Point, b: Point, point: Point) -> Bool {
  (a < point < b or b < point < a) and turn(a, b, point) == :straight
}

// Whether the segments ab and cd pass through each other, at one point that's an end of neither.
pub fn crosses(a: Point, b: Point, c: Point, d: Point) -> Bool {
  separates(a, b, c, d) and separates(c, d, a, b)
}

// Whether c and d are strictly on opposite sides of the line through a and b.
fn separates(a: Point, b: Point, c: Point, d: Point) -> Bool {
  (turn(a, b, c), turn(a, b, d)) is (:left, :right) | (:right, :left)
}

// Scores a triangle from 0 if it's flat to 0.75 if it's equilateral, as the squared sine of its
// smallest angle. This is rounded, so it may rank triangles but must not decide if one is allowed.
pub fn shape_score(a: Point, b: Point, c: Point) -> F64 {
  cross = span(a.x, b.x) * span(a.y, c.y) - span(a.y, b.y) * span(a.x, c.x)
  ab = squared_distance(a, b)
  bc = squared_distance(b, c)
  ca = squared_distance(c, a)

  // The smallest angle is between the two longest sides.
  cross * cross / max(ab * bc, max(bc * ca, ca * ab))
}

// This is rounded, like shape_score.
pub fn squared_distance(a: Point, b: Point) -> F64 {
  run = span(a.x, b.x)
  rise = span(a.y, b.y)
  run * run + rise * rise
}

// Subtracts before it rounds, so that a small shape far from the origin keeps its proportions.
pub fn span(from: Int, to: Int) -> F64 {
  if to.checked_sub(from) is some(exact) { F64(exact) } else { F64(to) - F64(from) }
}
