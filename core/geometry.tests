const lowest = Int.min_value()
const highest = Int.max_value()

fn at(x: Int, y: Int) -> Point { Point { x, y } }

test turn {
  at(0, 0), at(4, 0), at(4, 1)  => :left
  at(0, 0), at(4, 0), at(4, -1) => :right
  at(0, 0), at(4, 2), at(6, 3)  => :straight
  at(0, 0), at(4, 2), at(0, 0)  => :straight
}

test "a turn of one unit is seen across the whole range of Int" {
  from = at(lowest, lowest)
  to = at(highest, highest)
  expect turn(from, to, at(0, 1)) == :left
  expect turn(from, to, at(0, 0)) == :straight
  expect turn(from, to, at(1, 0)) == :right
}

test "a triangle holds its outline, and nothing beyond it" {
  for x in -1..=5 {
    for y in -1..=5 {
      is_held = x >= 0 and y >= 0 and x + y <= 4
      expect triangle_holds(at(0, 0), at(4, 0), at(0, 4), at(x, y)) == is_held
    }
  }
}

test "a score depends on a triangle's shape, and not on its size or place" {
  expect shape_score(at(0, 0), at(1, 0), at(0, 1)) == 0.5
  expect shape_score(at(0, 0), at(3, 0), at(0, 1)) == 0.1
  expect shape_score(at(highest - 3, 0), at(highest, 0), at(highest - 3, 1)) == 0.1
  expect shape_score(at(lowest, lowest), at(highest, lowest), at(lowest, highest)) == 0.5
}

test "a score is the same if only some of a triangle's spans are too long for an Int" {
  unit = 1 << 61
  expect shape_score(at(-3 * unit, 0), at(3 * unit, unit), at(0, 2 * unit))
    == shape_score(at(-3, 0), at(3, 1), at(0, 2))
}
