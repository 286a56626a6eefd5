import ../tests/helpers/drawing { square }
import ../tests/helpers/random_rings { GridSize, grow_shape }
import ../tests/helpers/slow_geometry { Ring, is_one_point }
import ../tests/helpers/slow_shapes { parent_of, rings_around }
import ../tests/helpers/stages { trace_shape }

// Returns each ring's parent, and whether it's a hole, or none if the rings are refused.
// One-point rings are left out, and don't count in the numbering.
fn places_found(shape: [Ring]) -> List<(Int?, Bool)>? {
  tracing = trace_shape(shape) catch _ { return none }
  List.filled_by(tracing.nesting.ring_count(), ring => {
    (tracing.nesting.parent(ring), tracing.nesting.is_hole(ring))
  })
}

test "rings are outer rings and holes in turn, from the outside in" {
  shape = [square(4, 6), square(0, 10).reversed(), square(2, 8), square(20, 30)]
  expect places_found(shape) == [(2, false), (none, false), (1, true), (none, false)]
}

test "rings that share their least point are placed from the lowest edge up" {
  inner: Ring = [(0, 0), (4, 3), (3, 4)]
  middle: Ring = [(0, 0), (8, 2), (2, 8)]
  below: Ring = [(0, 0), (5, -9), (9, -5)]
  expect places_found([inner, middle, square(0, 9), below])
    == [(1, false), (2, true), (none, false), (none, false)]
}

test "random rings are placed or refused as the slow geometry says" (seed: u32, grid: GridSize) {
  set_time_limit(120s)
  _ = grow_shape(seed, grid, 60, shape => {
    kept = shape.filter(ring => not is_one_point(ring))
    expect places_found(shape) == rings_around(kept).map(around => {
      List.filled_by(kept.size, ring => (parent_of(ring, around), around[ring].size % 2 == 1))
    })
  })
}
