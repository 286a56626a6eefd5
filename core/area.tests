fn square(low: Int, high: Int) -> List<Point> {
  [(low, low), (high, low), (high, high), (low, high)].map(((x, y)) => Point { x, y })
}

test "a ring has the same area whichever way it winds" {
  expect inside(each(square(2, 5), square(2, 5).reversed())).to_int() == 18
}

test "an area that's too large for an i128 is still exact" {
  side = big.Integer.from_int(1).shl(64).sub_int(1)
  expect inside(square(Int.min_value(), Int.max_value())) == side.mul(side).mul_int(2)
}
