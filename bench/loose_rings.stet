// Times the package on a large shape of loose rings, and checks its parts. Its arguments are a
// layout, and how many squares to lay out.

import earclip { Part, Shape }

type Spot = (Int, Int)
type Ring = List<Spot>
type Layout = grid | checkerboard | frames | nested | nested_diamonds | nested_wide

// Some layouts pair their squares up, and the largest count takes about 1 GB.
type SquareCount = Int where 2 <= it <= 1_000_000 and it % 2 == 0

data WrongShape { layout: Text }

fn square(x: Int, y: Int, reach: Int) -> Ring {
  [(x - reach, y - reach), (x + reach, y - reach), (x + reach, y + reach), (x - reach, y + reach)]
}

fn Layout.rings(self, count: Int) -> List<Ring> {
  across = count.isqrt()
  List.filled_by(count, i => match self {
    :grid => square(3 * (i % across), 3 * (i / across), 1)
    :checkerboard => square(4 * (i % across) + 2 * (i / across % 2), 2 * (i / across), 1)
    :frames => square(5 * (i / 2 % across), 5 * (i / 2 / across), 1 + i % 2)
    :nested => square(0, 0, i + 1)
    :nested_diamonds => square(0, 0, i + 1).map(((x, y)) => (x - y, x + y))
    // These are too wide for a difference to fit in an Int, which takes slower arithmetic.
    :nested_wide => square(0, 0, i + 1).map(((x, y)) => (x + x.sign() * (1 << 62), y))
  })
}

fn Layout.parts(self, count: Int) -> List<Part> {
  if self is :grid | :checkerboard {
    return List.filled_by(count, p => {
      Part { outer_ring: p, holes: [], in_hole: none, start: 2 * p, end: 2 * p + 2 }
    })
  }

  List.filled_by(count / 2, p => {
    in_hole = if self == :frames or 2 * p + 2 == count { none } else { some(2 * p + 2) }
    Part { outer_ring: 2 * p + 1, holes: [2 * p], in_hole, start: 8 * p, end: 8 * p + 8 }
  })
}

fn double_area(ring: [Spot]) -> i128 {
  var total = i128(0)
  for index, a in ring {
    b = ring[(index + 1) % ring.size]
    total += i128(a.0) * b.1 - i128(a.1) * b.0
  }

  total
}

// The rings all wind counterclockwise.
fn fills(shape: Shape, rings: [Ring]) -> Bool {
  spots = rings.flat_map(ring => ring)
  shape.parts.all(part => {
    triangles = shape.mesh.triangles[part.start..part.end]
    areas = triangles.map(([a, b, c]) => double_area([spots[a], spots[b], spots[c]]))
    in_holes = part.holes.sum(hole => double_area(rings[hole]))
    areas.all(area => area > 0) and areas.sum() == double_area(rings[part.outer_ring]) - in_holes
  })
}

fn request() -> (Layout, SquareCount)? {
  [layout, count] = Env.args() else return none
  (try Layout.from_name(try layout.utf8()), try SquareCount.of(try count.to_int()))
}

fn main() -> u8 {
  (layout, count) = request() else {
    Log.line("give one of {Layout.all}, and an even number of squares up to 1000000")
    return 2
  }

  rings = layout.rings(count)
  start = Clock.monotonic()
  shape = earclip.triangulate_shape(rings, spot => spot)
  elapsed = Clock.monotonic() - start
  if shape.parts != layout.parts(count) or not fills(shape, rings) {
    fail WrongShape { layout: layout.name }
  }

  Console.print("{layout.name.pad_end(16)}{shape.parts.size} parts in {elapsed.ms()} ms")
  0
}
