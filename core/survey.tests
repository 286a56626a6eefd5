fn at(x: Int, y: Int) -> Point { Point { x, y } }

// The nearer of two vertices in a line is normally taken first, but far away their distances can
// round to the same number.
test "a vertex blocks a bridge that would pass over it, but not one that ends there" {
  site = Site { corner: 0, point: at(4, 2), edge_end: at(4, 9) }
  expect site.blocks(at(8, 4), at(0, 0))
  expect not site.blocks(at(8, 4), at(4, 2))
}
