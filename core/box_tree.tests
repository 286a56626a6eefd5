import random
import ./geometry { triangle_holds, turn }

const square = Extent { width: 1.0, height: 1.0 }

fn random_point(edit rng: random.Rng) -> Point { Point { x: rng.below(30), y: rng.below(30) } }

fn arranged_points(edit rng: random.Rng, count: Size) -> List<Point> {
  var points = List.filled_by(count, _ => random_point(edit rng))
  arrange(edit points, point => point, _ => square)
  points
}

fn tried_in(tree: BoxTree, area: Area) -> Set<Int> {
  var tried = Set<Int>()
  _ = tree.any_in(area, index => {
    tried.add(index)
    false
  })

  tried
}

test "a search tries every point in its triangle" (seed: u32, count: u8) {
  var rng = random.new(seed)
  points = arranged_points(edit rng, count)
  tree = BoxTree.new(points, point => Bounds.of(point))
  for _ in 0..10 {
    (a, b, c) = (random_point(edit rng), random_point(edit rng), random_point(edit rng))
    if turn(a, b, c) != :left { continue }
    tried = tried_in(tree, Area.triangle(a, b, c))
    for index, point in points {
      if triangle_holds(a, b, c, point) { expect tried.has(index) }
    }
  }
}

test "a search from any origin tries all that a plain one does" (seed: u32, count: u8) {
  var rng = random.new(seed)
  tree = BoxTree.new(arranged_points(edit rng, 3 * Int(count)), point => Bounds.of(point))
  for _ in 0..10 {
    area = Area.triangle(random_point(edit rng), random_point(edit rng), random_point(edit rng))
    var tried = Set<Int>()
    _ = tree.any_from(random_point(edit rng), area, index => {
      tried.add(index)
      false
    })

    expect tried.has_all(tried_in(tree, area))
  }
}

test "a search along a diagonal passes over most of a grid" {
  var points = List.filled_by(10_000, i => Point { x: i % 100, y: i / 100 })
  arrange(edit points, point => point, _ => square)
  tree = BoxTree.new(points, point => Bounds.of(point))
  sliver = Area.triangle(Point { x: 0, y: 0 }, Point { x: 1, y: 0 }, Point { x: 99, y: 99 })
  expect tried_in(tree, sliver).size < 600
}

test "earlier points are tried from the nearest to the farthest" (seed: u32, count: u8) {
  var rng = random.new(seed)
  points = arranged_points(edit rng, count)
  origin = random_point(edit rng)
  var tried = List<Point>()
  _ = BoxTree
    .new(points, point => Bounds.of(point))
    .nearest_before(
      origin,
      i => points[i],
      i => {
        tried.push(points[i])
        false
      },
    )

  expect tried.sorted() == points.filter(point => point < origin).sorted()
  expect tried.map(point => (point.x - origin.x).pow(2) + (point.y - origin.y).pow(2)).is_sorted()
}

test "an item is found in a place that it was stretched to" (seed: u32) {
  var rng = random.new(seed)
  var tree = BoxTree.new(arranged_points(edit rng, 100), point => Bounds.of(point))
  index = rng.below(100)
  tree.stretch(index, Point { x: 50, y: 50 })
  expect tried_in(tree, Area.segment(Point { x: 40, y: 60 }, Point { x: 60, y: 40 })).has(index)
}

test "as items go, those that are left are still found, and at last none is tried" (
  seed: u32,
  count: u8,
) {
  var rng = random.new(seed)
  points = arranged_points(edit rng, count)
  var tree = BoxTree.new(points, point => Bounds.of(point))
  var left = List.filled_by(count, index => index)
  rng.shuffle(edit left)
  while left.pop() is some(gone) {
    expect tried_in(tree, Area.segment(points[gone], points[gone])).has(gone)
    tree.shrink(gone, index => if left.has(index) { Bounds.of(points[index]) } else { none })
  }

  (least, most) = (Int.min_value(), Int.max_value())
  diagonal = Area.segment(Point { x: least, y: least }, Point { x: most, y: most })
  expect tried_in(tree, diagonal).is_empty()
  expect points.all(point => tried_in(tree, Area.segment(point, point)).is_empty())
}
