// Exact areas, by the shoelace formula. Every area here is doubled, which keeps it a whole number.

import big
import ./geometry { Point }

// What an edge adds to the area of its ring, which is that of its triangle with the origin.
pub spec fn of_edge(from: Point, to: Point) -> Int { from.x * to.y - from.y * to.x }

// This is negative if the ring winds clockwise.
pub spec fn of_ring(ring: [Point]) -> Int {
  range_list(0, ring.size).sum(i => of_edge(ring[i], ring[(i + 1) % ring.size]))
}

// The area inside the first ring, less that inside each of the others, however they wind.
pub spec fn of_polygon(polygon: [List<Point>]) -> Int {
  boundary = polygon.first() else return 0
  of_ring(boundary).abs() - polygon[1..].sum(hole => of_ring(hole).abs())
}

// The area inside one of some rings, however it winds.
pub spec fn of_numbered(rings: [List<Point>], number: Int) -> Int {
  ring = rings.get(number) else return 0
  of_ring(ring).abs()
}

// A running total of edges. It only takes the slow way when an i128 would overflow.
pub type Tally { recent: i128, earlier: big.Integer }

pub fn Tally.new() -> Tally { Tally { recent: 0, earlier: big.Integer.from_int(0) } }

pub spec fn Tally.value(self) -> Int { @earlier.value() + @recent }

pub fn Tally.add_edge(edit self, from: Point, to: Point) {
  claim @value() == (old self).value() + of_edge(from, to)

  term = i128(from.x) * to.y - i128(from.y) * to.x
  if @recent.checked_add(term) is some(sum) {
    @recent = sum
  } else {
    @earlier = @total()
    @recent = term
  }
}

pub fn Tally.total(self) -> big.Integer {
  claim result.value() == @value()

  @earlier.add(big.Integer.from_i128(@recent))
}

// The area inside a ring, however it winds.
pub fn inside(ring: [Point]) -> big.Integer {
  claim result.value() == of_ring(ring).abs()

  var tally = Tally.new()
  for index, from in ring {
    invariant tally.value()
      == range_list(0, index).sum(i => of_edge(ring[i], ring[(i + 1) % ring.size]))

    tally.add_edge(from, ring[if index + 1 == ring.size { 0 } else { index + 1 }])
  }

  tally.total().abs()
}
