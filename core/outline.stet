// The outline of what's still to be cut into triangles, as loops of linked corners.

import ./edges { Edge, both_ways }
import ./geometry { Point, Turn, double_area, is_along_run, turn }

// What has to be filled is on the left of the path from `previous` through this corner to `next`.
// The edge to `next` lies on the numbered `cut`, or on one of the polygon's edges if there's none.
// `ring` is one of the rings of the part that the corner is in.
pub data Corner { vertex: Int, previous: Int, next: Int, cut: Int? = none, ring: Int = 0 }

// `points` has a point for each of the caller's vertices, and a corner's `vertex` is an index in
// it.
pub data Outline { points: List<Point>, corners: List<Corner> }

// `from` is a corner that juts out to the left, and `to` is an earlier one that it can see.
pub data Bridge { from: Int, to: Int }

// Whether the corners form closed loops, which can be followed either way.
pub spec fn Outline.is_linked(self) -> Bool {
  every corner in 0..@corners.size { @is_linked_at(corner) }
}

pub spec fn Outline.is_linked_at(self, index: Int) -> Bool {
  @corners.get(index) is some(corner)
    and 0 <= corner.vertex < @points.size
    and 0 <= corner.next < @corners.size
    and @corners[corner.next].previous == index
    and 0 <= corner.previous < @corners.size
    and @corners[corner.previous].next == index
}

// The edge that leaves each corner. Proofs describe a change to the links by what it does to these.
pub spec fn Outline.edges(self) -> List<Edge> {
  @corners.map(corner => {
    Edge {
      from: corner.vertex,
      to: (@corners.get(corner.next) else corner).vertex,
      cut: corner.cut,
    }
  })
}

pub spec fn Outline.has_no_cuts(self) -> Bool {
  every corner in @corners { corner.cut is none }
}

// Whether each edge lies along one of a polygon's or, if straight runs are skipped, along several
// that are in line. That leaves out the edges of corners that stand alone.
pub spec fn Outline.follows(self, polygon: [List<Point>], skip_straight_runs: Bool) -> Bool {
  every index, corner in @corners {
    corner.next == index
      or (@corners.get(corner.next) is some(after)
        and @points.get(corner.vertex) is some(from)
        and @points.get(after.vertex) is some(to)
        and is_along_run(polygon, skip_straight_runs, from, to))
  }
}

// Twice the area that's still to be filled.
pub spec fn Outline.area(self) -> Int { @edges().sum(edge => edge.area(@points)) }

pub fn Outline.point(self, corner: Int) -> Point { @points[@corners[corner].vertex] }

// The points of the previous corner, this one and the next.
pub fn Outline.triangle_at(self, corner: Int) -> (Point, Point, Point) {
  (@point(@corners[corner].previous), @point(corner), @point(@corners[corner].next))
}

pub fn Outline.turn_at(self, corner: Int) -> Turn {
  (a, b, c) = @triangle_at(corner)
  turn(a, b, c)
}

pub fn Outline.is_convex(self, corner: Int) -> Bool {
  claim result == @has_triangle_at(corner)

  @turn_at(corner) == :left
}

// Whether a corner and its neighbors make a counterclockwise triangle.
pub spec fn Outline.has_triangle_at(self, corner: Int) -> Bool {
  tip = @corners.get(corner) else return false
  before = @corners.get(tip.previous) else return false
  after = @corners.get(tip.next) else return false
  @points.get(before.vertex) is some(a)
    and @points.get(tip.vertex) is some(b)
    and @points.get(after.vertex) is some(c)
    and double_area(a, b, c) > 0
}

pub fn Outline.is_in_last_three(self, corner: Int) -> Bool {
  @corners[@corners[corner].next].next == @corners[corner].previous
}

// Whether the way from a corner to a point starts strictly inside the corner's filled wedge.
pub fn Outline.faces(self, corner: Int, point: Point) -> Bool {
  (a, b, c) = @triangle_at(corner)
  is_left_of_first = turn(a, b, point) == :left
  is_left_of_second = turn(b, c, point) == :left
  if @is_convex(corner) {
    is_left_of_first and is_left_of_second
  } else {
    is_left_of_first or is_left_of_second
  }
}

pub fn Outline.link(edit self, from: Int, to: Int) {
  @corners[from].next = to
  @corners[to].previous = from
}

// Makes two loops into one, by a cut between a corner of each. Both corners keep the edge that
// leaves them, and give the edge that arrives to a new corner. Returns those new corners.
pub fn Outline.splice(edit self, a: Int, b: Int, cut: Int) -> (Int, Int) {
  proved require @is_linked() and 0 <= a < @corners.size and 0 <= b < @corners.size and a != b
  spec before = old self
  claim @points == before.points and @is_linked()
  claim @edges()
    == before.edges() + both_ways(before.corners[a].vertex, before.corners[b].vertex, cut)

  new_a = @split_off(a, cut)
  new_b = @split_off(b, cut)
  @link(new_a, b)
  @link(new_b, a)
  (new_a, new_b)
}

fn Outline.split_off(edit self, corner: Int, cut: Int) -> Int {
  piece = @corners.size
  original = @corners[corner]
  @corners.push(Corner { ..original, cut })
  @link(original.previous, piece)
  piece
}

// Takes a corner out of a loop of more than three, and joins its neighbors by a cut.
pub fn Outline.bypass(edit self, corner: Int, cut: Int) {
  proved require @is_linked() and @has_triangle_at(corner)
  spec before = old self
  spec previous = before.corners[corner].previous
  spec arriving = before.edges()[previous]
  spec leaving = before.edges()[corner]
  claim @points == before.points and @is_linked()
  claim @edges()
    == before.edges()
      .with_item_at(previous, Edge { from: arriving.from, to: leaving.to, cut })
      .with_item_at(corner, leaving.retired())

  tip = @corners[corner]
  @link(tip.previous, tip.next)
  @corners[tip.previous].cut = cut
  @retire(corner)
}

// Takes out all of a loop of three corners.
pub fn Outline.remove_loop(edit self, corner: Int) {
  proved require @is_linked() and @has_triangle_at(corner) and @is_in_last_three(corner)
  spec before = old self
  spec previous = before.corners[corner].previous
  spec next = before.corners[corner].next
  claim @points == before.points and @is_linked()
  claim @edges()
    == before.edges()
      .with_item_at(previous, before.edges()[previous].retired())
      .with_item_at(corner, before.edges()[corner].retired())
      .with_item_at(next, before.edges()[next].retired())

  tip = @corners[corner]
  @retire(tip.previous)
  @retire(corner)
  @retire(tip.next)
}

// A corner that's done with becomes a loop by itself, which has no area and is never convex.
fn Outline.retire(edit self, corner: Int) {
  @link(corner, corner)
  @corners[corner].cut = none
}

pub fn Outline.is_used_up(self) -> Bool {
  claim if result {
    every edge in @edges() { edge.from == edge.to }
  }

  for index, corner in @corners {
    if corner.next != index { return false }
  }

  true
}
