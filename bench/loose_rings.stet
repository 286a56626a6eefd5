// Times the package on a large shape of loose rings, and checks its parts. Its arguments are a
// layout, and how many squares to lay out.

import earclip { Part, Shape }
import ./common { Fault, Ring, double_area, fills, square_at, timed }

type Layout = grid | checkerboard | frames | nested | nested_diamonds | nested_wide

// Some layouts pair their squares up, and the largest count takes about 1 GB.
type SquareCount = Int where 2 <= it <= 1_000_000 and it % 2 == 0

fn square_around(x: Int, y: Int, reach: Int) -> Ring { square_at(x - reach, y - reach, 2 * reach) }

fn Layout.rings(self, count: Int) -> List<Ring> {
  across = count.isqrt()
  List.filled_by(count, i => match self {
    :grid => square_around(3 * (i % across), 3 * (i / across), 1)
    :checkerboard => square_around(4 * (i % across) + 2 * (i / across % 2), 2 * (i / across), 1)
    :frames => square_around(5 * (i / 2 % across), 5 * (i / 2 / across), 1 + i % 2)
    :nested => square_around(0, 0, i + 1)
    :nested_diamonds => square_around(0, 0, i + 1).map(((x, y)) => (x - y, x + y))
    // These are too wide for a difference to fit in an Int, which takes slower arithmetic.
    :nested_wide => square_around(0, 0, i + 1).map(((x, y)) => (x + x.sign() * (1 << 62), y))
  })
}

fn Layout.parts(self, count: Int) -> List<Part> {
  if self is :grid | :checkerboard {
    return List.filled_by(count, p => {
      Part { outer_ring: p, holes: [], in_hole: none, start: 2 * p, end: 2 * p + 2 }
    })
  }

  List.filled_by(count / 2, p => {
    in_hole = if self == :frames or 2 * p + 2 == count { none } else { some(2 * p + 2) }
    Part { outer_ring: 2 * p + 1, holes: [2 * p], in_hole, start: 8 * p, end: 8 * p + 8 }
  })
}

// The rings all wind counterclockwise.
fn fills_each_part(shape: Shape, rings: [Ring]) -> Bool {
  spots = rings.flat_map(ring => ring)
  shape.parts.all(part => {
    area = double_area(rings[part.outer_ring]) - part.holes.sum(hole => double_area(rings[hole]))
    fills(shape.mesh.triangles[part.start..part.end], spots, area)
  })
}

fn request() -> (Layout, SquareCount)? {
  [layout, count] = Env.args() else return none
  (try Layout.from_name(try layout.utf8()), try SquareCount.of(try count.to_int()))
}

fn main() -> u8 {
  (layout, count) = request() else {
    Log.line("give one of {Layout.all}, and an even number of squares up to 1000000")
    return 2
  }

  rings = layout.rings(count)
  (shape, elapsed) = timed(() => earclip.triangulate_shape(rings, spot => spot))
  if shape.parts != layout.parts(count) or not fills_each_part(shape, rings) {
    fail Fault.wrong_answer(layout.name)
  }

  Console.print("{layout.name.pad_end(16)}{shape.parts.size} parts in {elapsed.ms()} ms")
  0
}
