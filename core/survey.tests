import ../tests/helpers/slow_geometry { Ring }
import ../tests/helpers/stages { trace_polygon }

fn at(x: Int, y: Int) -> Point { Point { x, y } }

// The nearer of two vertices in a line is normally taken first, but far away their distances can
// round to the same number.
test "a vertex blocks a bridge that would pass over it, but not one that ends there" {
  site = Site { corner: 0, point: at(4, 2), edge_end: at(4, 9) }
  expect site.blocks(at(8, 4), at(0, 0))
  expect not site.blocks(at(8, 4), at(4, 2))
}

test "bridges that land on one corner all stay in the way of later ones" {
  boundary: Ring = [(0, 0), (90, -90), (90, 90)]
  holes: List<Ring> = [[(20, -9), (21, -9), (21, -8)], [(30, 9), (31, 9), (31, 8)]]
  traced = trace_polygon([boundary] + holes).outline
  var survey = Survey.new(traced, List.filled_by(9, corner => corner)), effort = 1_000
  (from, to) = (at(10, 0), at(10, each(-8, 8)))
  expect survey.is_clear(from, to, edit effort)

  // Corners are in the order of their points, so the holes' first ones are 1 and 4.
  for hole in [1, 4] { survey.record(traced, Bridge { from: hole, to: 0 }) }
  expect not survey.is_clear(from, to, edit effort)
}
