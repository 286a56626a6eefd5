fn box(low: Int, high: Int) -> Bounds {
  Bounds { low: Point { x: low, y: low }, high: Point { x: high, y: high } }
}

test "items come out by the nearest points of their boxes, and not by their middles" {
  var queue = NearestFirst<Char>.new(Point { x: 0, y: 0 })
  queue.push('c', box(-4, -3))
  queue.push('b', box(2, 100))
  queue.push('a', box(-50, 1))
  expect List.filled_by(4, _ => queue.pop()) == ['a', 'b', 'c', none]
}
