// Upright boxes around points, for ruling out many of them at once.

import ./geometry { Point, double_area, span, turn }

// A box includes its outline.
pub data Bounds { low: Point, high: Point }

// A width and a height, which are rounded.
pub data Extent { width: F64, height: F64 }

pub spec fn Bounds.has(self, point: Point) -> Bool {
  @low.x <= point.x <= @high.x and @low.y <= point.y <= @high.y
}

// A box around nothing. It's inside out, so its union with another box is that box.
pub fn Bounds.empty() -> Bounds {
  (least, most) = (Int.min_value(), Int.max_value())
  Bounds { low: Point { x: most, y: most }, high: Point { x: least, y: least } }
}

pub fn Bounds.is_empty(self) -> Bool { @low.x > @high.x }

pub fn Bounds.of(point: Point) -> Bounds { Bounds { low: point, high: point } }

pub fn Bounds.of_triangle(a: Point, b: Point, c: Point) -> Bounds {
  Bounds.of(a).including(b).including(c)
}

pub fn Bounds.including(self, point: Point) -> Bounds { @union(Bounds.of(point)) }

pub fn Bounds.union(self, other: Bounds) -> Bounds {
  Bounds {
    low: Point { x: min(@low.x, other.low.x), y: min(@low.y, other.low.y) },
    high: Point { x: max(@high.x, other.high.x), y: max(@high.y, other.high.y) },
  }
}

pub fn Bounds.overlaps(self, other: Bounds) -> Bool {
  @low.x <= other.high.x
    and other.low.x <= @high.x
    and @low.y <= other.high.y
    and other.low.y <= @high.y
}

pub fn Bounds.encloses(self, other: Bounds) -> Bool {
  @low.x <= other.low.x
    and other.high.x <= @high.x
    and @low.y <= other.low.y
    and other.high.y <= @high.y
}

pub fn Bounds.extent(self) -> Extent {
  Extent { width: span(@low.x, @high.x), height: span(@low.y, @high.y) }
}

pub fn Bounds.nearest_to(self, point: Point) -> Point {
  Point { x: point.x.clamp(@low.x, @high.x), y: point.y.clamp(@low.y, @high.y) }
}

// Whether the whole box is strictly to the right of the line from a to b.
pub fn Bounds.is_right_of(self, a: Point, b: Point) -> Bool {
  claim if result {
    every point: Point {
      if @has(point) { double_area(a, b, point) < 0 }
    }
  }

  leftmost = Point {
    x: if b.y > a.y { @low.x } else { @high.x },
    y: if b.x > a.x { @high.y } else { @low.y },
  }

  turn(a, b, leftmost) == :right
}
