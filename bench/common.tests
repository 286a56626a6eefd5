test "triangles fill an area only if they add up to it, and all wind counterclockwise" {
  square = square_at(5, 7, 3)
  area = double_area(square)
  expect area == 18 and fills([[0, 1, 2], [0, 2, 3]], square, area)
  expect not fills([[0, 1, 2]], square, area)
  expect not fills([[0, 1, 2], [0, 2, 3], [0, 1, 3], [0, 3, 1]], square, area)
}
