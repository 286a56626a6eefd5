// The slow geometry judges `triangulate_shape`'s answers for generated rings.

import earclip { Part, Shape, ShapeProblem }
import random
import ./helpers/calls { mesh_of, shape_of }
import ./helpers/drawing { square, stretched }
import ./helpers/random_rings { GridSize, grow, grow_shape, one_point_ring_among, scribble }
import ./helpers/slow_faults { is_true_of_shape }
import ./helpers/slow_geometry { Ring, Segment, numbers_of }
import ./helpers/slow_shapes { flaw_in_shape, is_shape }

// Returns what the package gets wrong about some rings, which may or may not make a shape.
fn mistake_on(rings: [Ring]) -> Text? {
  shape = shape_of(rings) catch problem {
    if is_shape(rings) { return "{rings} is refused: {problem}" }
    if not is_true_of_shape(problem, rings) { return "in {rings}, it's untrue that {problem}" }
    return none
  }

  flaw_in_shape(shape, rings).map(flaw => "in {rings}, {flaw}")
}

test "random shapes are either filled or rightly refused" (seed: u32, grid: GridSize) {
  set_time_limit(120s)
  _ = grow_shape(seed, grid, 50, rings => { expect mistake_on(rings) is none })
}

test "loose rings with many faults are refused for one that they have" (seed: u32) {
  set_time_limit(120s)
  var rng = random.new(seed)
  for _ in 0..100 { expect mistake_on(scribble(edit rng)) is none }
}

test "every ring of four vertices on a 3 by 3 grid is rightly judged beside a diamond in a square" {
  set_time_limit(120s)
  diamond: Ring = [(2, 0), (4, 2), (2, 4), (0, 2)]
  for code in 0..9.pow(4) {
    ring = List.filled_by(4, i => (2 * (code / 9.pow(i) % 3), 1 + code / 9.pow(i) / 3 % 3))
    expect mistake_on([ring, diamond, square(-1, 5)]) is none
  }
}

// The outline of each part, with what's filled on its left, or none if the rings are refused.
fn outlines_of(rings: [Ring]) -> List<List<Segment>>? {
  shape = shape_of(rings) catch _ { return none }
  spots = rings.flat_map(ring => ring)
  outlines = shape.parts.map(part => {
    var sides = List<Segment>()
    for triangle in part.start..part.end {
      corners = shape.mesh.triangles[triangle].map(vertex => spots[vertex])
      for side, neighbor in shape.mesh.neighbors[triangle] {
        if neighbor is none { sides.push((corners[side], corners[(side + 1) % 3])) }
      }
    }

    sides.sorted()
  })

  outlines.sorted()
}

test "reordering or reversing rings changes neither what's filled nor whether it's refused" (
  seed: u32,
  grid: GridSize,
) {
  set_time_limit(120s)
  var rng = random.new(seed)
  _ = grow_shape(seed, grid, 50, rings => {
    var mixed = rings.map(ring => if rng.below(2) == 0 { ring.reversed() } else { ring })
    rng.shuffle(edit mixed)
    expect outlines_of(mixed) == outlines_of(rings)
  })
}

type Answer = filled(Shape) | refused(ShapeProblem)

fn answer_for(rings: [Ring], skip_straight_runs: Bool) -> Answer {
  shape = shape_of(rings, skip_straight_runs) catch problem { return :refused(problem) }
  :filled(shape)
}

fn Answer.renumbered(self, ring: fn(Int) -> Int, vertex: fn(Int) -> Int) -> Answer {
  match self {
    :refused(:flat_ring(flat)) => :refused(:flat_ring(ring(flat)))
    :refused(:edges_cross(a, b)) => :refused(:edges_cross(vertex(a), vertex(b)))
    :refused(:edges_overlap(a, b)) => :refused(:edges_overlap(vertex(a), vertex(b)))
    :refused(:misplaced_ring(place)) => :refused(:misplaced_ring(vertex(place)))
    :filled(original) => {
      var shape = copy original
      for edit triangle in shape.mesh.triangles {
        for edit corner in triangle { corner = vertex(corner) }
      }

      for edit part in shape.parts {
        part.outer_ring = ring(part.outer_ring)
        part.holes = part.holes.map(hole => ring(hole))
        part.in_hole = part.in_hole.map(hole => ring(hole))
      }

      :filled(shape)
    }
  }
}

// Adds two one-point rings, one after the other, anywhere in the list.
fn check_with_one_point_rings(take rings: List<Ring>, edit rng: random.Rng) {
  skip_straight_runs = rng.below(2) == 0
  for _ in 0..2 {
    added = one_point_ring_among(rings, edit rng)
    number = rng.below(rings.size + 1)
    start = rings[..number].sum(ring => ring.size)
    expected = answer_for(rings, skip_straight_runs).renumbered(
      ring => if ring < number { ring } else { ring + 1 },
      vertex => if vertex < start { vertex } else { vertex + added.size },
    )

    rings.insert(number, added)
    expect answer_for(rings, skip_straight_runs) == expected
  }

  expect mistake_on(rings) is none
}

test "adding a one-point ring to a random shape changes only the numbering" (
  seed: u32,
  grid: GridSize,
) {
  set_time_limit(120s)
  var rng = random.new(seed)
  _ = grow_shape(seed, grid, 40, rings => check_with_one_point_rings(rings, edit rng))
}

test "adding a one-point ring to rings with many faults changes only the numbering" (seed: u32) {
  set_time_limit(120s)
  var rng = random.new(seed)
  for _ in 0..50 { check_with_one_point_rings(scribble(edit rng), edit rng) }
}

test "a boundary and its holes give the very same mesh as one part" (seed: u32, grid: GridSize) {
  set_time_limit(120s)
  _ = grow(seed, grid, 80, rings => {
    mesh = mesh_of(rings) catch _ { return }
    holes = numbers_of(rings)[1..]
    part = Part { outer_ring: 0, holes, in_hole: none, start: 0, end: mesh.triangles.size }
    expect shape_of(rings) == Shape { mesh, parts: [part] }
  })
}

test "a shape can be anywhere in the range of Int" (seed: u32, grid: GridSize) {
  set_time_limit(120s)
  rings = grow_shape(seed, grid, 30, _ => {})
  expect flaw_in_shape(shape_of(stretched(rings)), rings) is none
}
