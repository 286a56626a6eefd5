// Draws simple rings, and moves them about.

import ./slow_geometry { Ring, Spot }

// It goes counterclockwise from (low, low), and its opposite corner is (high, high).
pub fn square(low: Int, high: Int) -> Ring { [(low, low), (high, low), (high, high), (low, high)] }

pub fn moved(ring: Ring, offset: Spot) -> Ring {
  ring.map(((x, y)) => (x + offset.0, y + offset.1))
}

// Spreads rings over the whole range of Int. An axis that isn't stretched is at one end of it.
// This doesn't change which triangles fit, so the original rings can judge the answer.
pub fn stretched(rings: [Ring], along_x: Bool = true, along_y: Bool = true) -> List<Ring> {
  coordinates = rings.flat_map(ring => ring.flat_map(((x, y)) => [x, y]))
  low = coordinates.min() else panic("the rings have vertices")
  high = coordinates.max() else panic("the rings have vertices")
  widest = (i128(Int.max_value()) - Int.min_value()) / (high - low)
  x_scale = if along_x { widest } else { 1 }
  y_scale = if along_y { widest } else { 1 }
  rings.map(ring => ring.map(((x, y)) => {
    (Int(x_scale * (x - low) + Int.min_value()), Int(y_scale * (y - high) + Int.max_value()))
  }))
}
