// Makes awkward polygons. On a small grid, points often line up, coincide or land on an edge.

import math { tau }
import random
import ./drawing { square }
import ./slow_geometry { Ring, Spot, is_valid }
import ./slow_shapes { is_shape }

pub type GridSize = Int where 3 <= it <= 40

// Makes random changes to a square, and keeps those that leave it valid. Returns the last valid
// polygon, after showing every attempt to `visit`.
pub fn grow(seed: u32, grid: GridSize, attempts: Int, visit: fn([Ring])) -> List<Ring> {
  var rng = random.new(seed)
  var rings: List<Ring> = [[(0, 0), (grid, 0), (grid, grid), (0, grid)]]
  for _ in 0..attempts {
    attempt = changed(rings, edit rng, grid)
    visit(attempt)
    if is_valid(attempt) { rings = attempt }
  }

  rings
}

// The same for loose rings. They start as squares one inside the next, and are kept shuffled.
pub fn grow_shape(seed: u32, grid: GridSize, attempts: Int, visit: fn([Ring])) -> List<Ring> {
  var rng = random.new(seed)
  gap = 1 + grid / 10
  var rings = List.filled_by(min(rng.below(6), (grid - 1) / (2 * gap)) + 1, i => {
    square(i * gap, grid - i * gap)
  })

  for _ in 0..attempts {
    var attempt = if rng.below(4) == 0 {
      rings + [among_spots_of(rings, edit rng)]
    } else {
      changed(rings, edit rng, grid)
    }

    rng.shuffle(edit attempt)
    visit(attempt)
    if is_shape(attempt) { rings = attempt }
  }

  rings
}

// A ring whose vertices are at or beside those of others, so that it may pass through them there.
fn among_spots_of(rings: [Ring], edit rng: random.Rng) -> Ring {
  spots = rings.flat_map(ring => ring)
  List.filled_by(3 + rng.below(2), _ => {
    reach = rng.below(2)
    near(spots[rng.below(spots.size)], edit rng, reach)
  })
}

// A ring of one point, which is at or beside another's vertex, or halfway along one of its edges.
pub fn one_point_ring_among(rings: [Ring], edit rng: random.Rng) -> Ring {
  ring = rings[rng.below(rings.size)]
  index = rng.below(ring.size)
  (a, b) = (ring[index], ring[(index + rng.below(2)) % ring.size])
  reach = rng.below(2)
  spot = near(((a.0 + b.0) / 2, (a.1 + b.1) / 2), edit rng, reach)
  List.filled(1 + rng.below(3), spot)
}

// A few rings of a few vertices each, which are put anywhere, so they seldom make a polygon.
pub fn scribble(edit rng: random.Rng) -> List<Ring> {
  reach = 1 + rng.below(4)
  List.filled_by(1 + rng.below(4), _ => {
    List.filled_by(3 + rng.below(4), _ => near((0, 0), edit rng, reach))
  })
}

// A vast square with tiny holes, of which a few are side by side and the rest are far apart.
pub fn specks(edit rng: random.Rng) -> List<Ring> {
  (far, edge) = (1 << 55, 1 << 62)
  cluster = List.filled_by(2, _ => (3 * rng.below(3), 3 * rng.below(3)))
  strays = List.filled_by(3, _ => (far * rng.below(5), far * (rng.below(15) - 7)))
  boundary: Ring = [(-edge, -edge), (edge, -edge), (edge, edge), (-edge, edge)]
  holes: List<Ring> = Set.of(cluster + strays).map(((x, y)) => [(x, y), (x + 1, y), (x, y + 1)])
  [boundary] + holes
}

fn changed(take rings: List<Ring>, edit rng: random.Rng, grid: Int) -> List<Ring> {
  number = rng.below(rings.size)
  index = rng.below(rings[number].size)
  nearby = near(rings[number][index], edit rng, 1 + grid / 4)
  match rng.below(8) {
    0 | 1 | 2 => {
      center = (rng.below(grid + 1), rng.below(grid + 1))
      rings.push(List.filled_by(3, _ => near(center, edit rng, 1 + grid / 12)))
    }
    3 | 4 | 5 => rings[number].insert(index, nearby)
    6 => rings[number][index] = nearby
    else => rings[number].reverse()
  }

  rings
}

fn near(spot: Spot, edit rng: random.Rng, reach: Int) -> Spot {
  (spot.0 - reach + rng.below(2 * reach + 1), spot.1 - reach + rng.below(2 * reach + 1))
}

// Polygons that are full of long, thin parts of random lengths.
pub type Slivers = upright_teeth | teeth_on_two_sides | level_slots | star

// A valid polygon that has about `size` vertices, and is about as wide as it's tall.
pub fn Slivers.rings(self, seed: u32, size: Int) -> List<Ring> {
  var rng = random.new(seed)
  match self {
    :upright_teeth => [teeth(edit rng, size, 1) + [(size, 0), (0, 0)]]
    :teeth_on_two_sides => {
      top = teeth(edit rng, size / 2, size / 2)
      [top + top.reversed().map(((x, y)) => (y, x)) + [(0, 0)]]
    }
    :level_slots => {
      boundary: Ring = [(-1, -1), (size, -1), (size, size), (-1, size)]
      slots: List<Ring> = List.filled_by(size / 4, i => {
        left = rng.below(size / 2)
        right = left + 1 + rng.below(size / 2)
        [(left, 4 * i), (right, 4 * i), (right, 4 * i + 2), (left, 4 * i + 2)]
      })

      [boundary] + slots
    }
    :star => [List.filled_by(size, i => polar(tau * F64(i) / F64(size), 1e6 * (0.1 + rng.float())))]
  }
}

fn teeth(edit rng: random.Rng, count: Int, floor: Int) -> List<Spot> {
  List.filled_by(count, x => (x, floor + rng.below(count)))
}

fn polar(angle: F64, radius: F64) -> Spot {
  (
    (radius * angle.cos()).to_int() else panic("in range"),
    (radius * angle.sin()).to_int() else panic("in range"),
  )
}

// The same ring, mirrored or turned by right angles, with each axis stretched by up to 3.
pub fn reoriented(ring: Ring, edit rng: random.Rng) -> Ring {
  scales = [-3, -1, 1, 3]
  (x_scale, y_scale) = (scales[rng.below(4)], scales[rng.below(4)])
  is_flipped = rng.below(2) == 0
  ring.map(((x, y)) => {
    if is_flipped { (y * x_scale, x * y_scale) } else { (x * x_scale, y * y_scale) }
  })
}

// A few strips side by side, which may be thin or solid. Each has a short pattern of steps that
// repeats along one side. There are about `size` vertices, here and below.
pub fn stepped_slants(edit rng: random.Rng, size: Int) -> Ring {
  // The steepest step comes first, so that none dips across the strip.
  var pattern = List.filled_by(1 + rng.below(3), _ => (1 + rng.below(4), 1 + rng.below(4)))
  pattern.sort_by(((run, rise)) => F64(run) / F64(rise))
  count = 1 + rng.below(3)
  width = [1, 10, size][rng.below(3)]
  pitch = width + 20
  var ring = Ring()
  for strip in 0..count {
    var x = strip * pitch, y = 0
    for _ in 0..size / (2 * count * pattern.size) {
      for (run, rise) in pattern {
        ring.extend([(x, y), (x, y + rise)])
        x += run
        y += rise
      }
    }

    ring.extend([(x, y), (x + width, y), (strip * pitch + width, 0)])
  }

  ring + [(count * pitch, -5), (0, -5)]
}

// Bars of random heights. Each wall has a few more vertices near its ends, on it or just beside it.
pub fn detailed_bars(edit rng: random.Rng, size: Int) -> Ring {
  extras = 1 + rng.below(3)
  bulge = rng.below(3) - 1
  count = size / (2 + 2 * extras)
  var heights = List.filled_by(count, i => 10_000 * (i + 1))
  rng.shuffle(edit heights)
  var ring = Ring(), from = 0
  for bar, to in heights + [0] {
    (x, up) = (10 * bar, (to - from).sign())
    ring.push((x, from))
    for gap in 1..=extras { ring.push((x + bulge * up, from + gap * up)) }
    for gap in reverse 1..=extras { ring.push((x + bulge * up, to - gap * up)) }
    ring.push((x, to))
    from = to
  }

  ring
}

// Thin teeth that rise from random depths, and then all turn right, and may go much farther.
pub fn bent_teeth(edit rng: random.Rng, size: Int) -> Ring {
  (count, height) = (size / 6, 1_000_000)
  length = height * 10.pow(rng.below(4))
  var ring = Ring()
  for x in 0..4 * count by 4 {
    (bottom, top, end) = (1 + rng.below(height), height + 4 * count - x, length + rng.below(length))
    ring.extend([(x - 2, bottom), (x, bottom), (x, top), (end, top), (end, top - 2)])
    ring.push((x + 2, top - 2))
  }

  ring + [(4 * count - 2, 0), (-2, 0)]
}

// A corridor that winds outward, so nearly every corner's triangle holds half of the laps within.
pub fn square_spiral(edit rng: random.Rng, size: Int) -> Ring {
  width = 1 + rng.below(5)
  pitch = width + 1 + rng.below(5)
  shear = rng.below(2)
  walls = [pitch, pitch + width].map(first => {
    var wall = Ring()
    for lap in 0..size / 8 {
      s = first + lap * pitch
      wall.extend([(s, -s), (s, s), (-s, s), (-s, -s - pitch)])
    }

    wall
  })

  (walls[0] + walls[1].reversed()).map(((x, y)) => (x + shear * y, y))
}
