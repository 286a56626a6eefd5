import ../tests/helpers/drawing { square }
import ../tests/helpers/stages { points_in }

test "a ring has the same area whichever way it winds" {
  ring = points_in([square(2, 5)])
  expect inside(each(ring, ring.reversed())).to_int() == 18
}

test "an area that's too large for an i128 is still exact" {
  side = big.Integer.from_int(1).shl(64).sub_int(1)
  expect inside(points_in([square(Int.min_value(), Int.max_value())])) == side.mul(side).mul_int(2)
}
