// The outline of what's still to be cut into triangles, as loops of linked corners.

import ./geometry { Point, turn }

// What has to be filled is on the left of the path from `previous` through this corner to `next`.
// The edge to `next` lies on the numbered `cut`, or on one of the polygon's edges if there's none.
pub data Corner { vertex: Int, previous: Int, next: Int, cut: Int? = none }

// `points` has a point for each of the caller's vertices, and a corner's `vertex` is an index in
// it.
pub data Outline { points: List<Point>, corners: List<Corner> }

pub fn Outline.point(self, corner: Int) -> Point { @points[@corners[corner].vertex] }

// The points of the previous corner, this one and the next.
pub fn Outline.triangle_at(self, corner: Int) -> (Point, Point, Point) {
  (@point(@corners[corner].previous), @point(corner), @point(@corners[corner].next))
}

pub fn Outline.is_convex(self, corner: Int) -> Bool {
  (a, b, c) = @triangle_at(corner)
  turn(a, b, c) == :left
}

pub fn Outline.link(edit self, from: Int, to: Int) {
  @corners[from].next = to
  @corners[to].previous = from
}
