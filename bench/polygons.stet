// Times the package on large polygons, and checks each mesh's size and area. Its argument is about
// how many vertices each polygon should have.

import earclip { Mesh }
import math { tau }
import random
import ./common { Fault, Ring, Spot, double_area, fills, square_at, timed }

type Figure =
  | disc
  | annulus
  | star
  | spiral
  | straight_runs
  | slanted_blade
  | sieve
  | scatter
  | slanted_comb
  | flower
  | chart

// The figures need a few vertices each, and the largest size takes about 4 GB.
type VertexCount = Int where 100 <= it <= 10_000_000

fn polar(angle: F64, radius: F64) -> Spot {
  (
    (radius * angle.cos()).to_int() else panic("in range"),
    (radius * angle.sin()).to_int() else panic("in range"),
  )
}

fn circle(size: Int, radius: F64) -> Ring {
  List.filled_by(size, i => polar(tau * F64(i) / F64(size), radius))
}

// Thin spikes of random lengths, each of which passes close to the ends of many others.
fn star(size: Int) -> Ring {
  var rng = random.new(1)
  List.filled_by(size, i => polar(tau * F64(i) / F64(size), 1e12 * (0.1 + rng.float())))
}

fn spiral(size: Int) -> Ring {
  angles = List.filled_by(size / 2, i => tau * (1.0 + F64(i) / 1000.0))
  outer = angles.map(angle => polar(angle, 1e6 * (angle + 3.0)))
  outer + angles.reversed().map(angle => polar(angle, 1e6 * angle))
}

// A diamond with a vertex at every step along its sides.
fn straight_runs(size: Int) -> Ring {
  side = size / 4
  lower = List.filled_by(2 * side, i => (i - side, (i - side).abs() - side))
  lower + lower.map(((x, y)) => (-x, -y))
}

// Square holes in rows and columns, each moved by less than `jitter`.
fn sieve(size: Int, jitter: Int) -> List<Ring> {
  var rng = random.new(2)
  across = (size / 4).isqrt()
  holes = List.filled_by(across * across, i => {
    square_at(100 * (i % across) + rng.below(jitter), 100 * (i / across) + rng.below(jitter), 9)
  })

  [square_at(-100, -100, 100 * across + 200)] + holes
}

// Long teeth with a hole in each, so that nearly every short bridge is blocked by a wall.
fn slanted_comb(size: Int) -> List<Ring> {
  teeth = size / 7
  length = 1_000 * teeth
  var boundary: Ring = [(20 * teeth, -10), (0, -10)], holes = List<Ring>()
  for tooth in 0..teeth {
    x = 20 * tooth
    boundary.extend([(x, 0), (x + length, length), (x + length + 10, length), (x + 10, 0)])
    y = length / 2
    holes.push([(x + y + 4, y), (x + y + 6, y), (x + y + 6, y + 1)])
  }

  [boundary] + holes
}

// Thin holes that all touch at one point.
fn flower(size: Int) -> List<Ring> {
  tips = circle(size / 3 * 2, 1e12)
  petals: List<Ring> = List.filled_by(size / 3, i => [(0, 0), tips[2 * i], tips[2 * i + 1]])
  [circle(8, 2e12)] + petals
}

// The area under a noisy series, whose values are far larger than the steps between them.
fn chart(size: Int) -> Ring {
  var rng = random.new(3)
  List.filled_by(size - 2, i => (i, 1 + rng.below(1_000_000_000))) + [(size - 3, 0), (0, 0)]
}

fn Figure.rings(self, size: Int) -> List<Ring> {
  match self {
    :disc => [circle(size, 1e15)]
    :annulus => [circle(size / 2, 1e15), circle(size / 2, 6e14)]
    :star => [star(size)]
    :spiral => [spiral(size)]
    :straight_runs => [straight_runs(size)]
    :slanted_blade => [List.filled_by(size - 1, i => (i, i)) + [(size / 2, size / 2 + 1)]]
    :sieve => sieve(size, 1)
    :scatter => sieve(size, 90)
    :slanted_comb => slanted_comb(size)
    :flower => flower(size)
    :chart => [chart(size)]
  }
}

fn is_right(mesh: Mesh, rings: [Ring]) -> Bool {
  spots = rings.flat_map(ring => ring)
  area = double_area(rings[0]).abs() - rings[1..].sum(hole => double_area(hole).abs())
  open_sides = mesh.neighbors.sum(sides => sides.count(neighbor => neighbor is none))
  fills(mesh.triangles, spots, area) and open_sides == spots.size
}

fn requested_size() -> VertexCount? {
  [argument] = Env.args() else return none
  VertexCount.of(try argument.to_int())
}

fn main() -> u8 {
  size = requested_size() else {
    Log.line("give a number of vertices, from 100 to 10000000")
    return 2
  }

  for figure in Figure.all {
    rings = figure.rings(size)
    (mesh, elapsed) = timed(() => earclip.triangulate(rings[0], rings[1..], spot => spot))
    if not is_right(mesh, rings) { fail Fault.wrong_answer(figure.name) }
    Console.print("{figure.name.pad_end(14)}{mesh.triangles.size} triangles in {elapsed.ms()} ms")
  }

  0
}
