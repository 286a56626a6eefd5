// Times both calls on a square that has a vertex at every unit step, skipping its straight runs,
// and checks that they give two triangles. Its argument is the square's side.

import ./common { Call, Fault, Ring, timed }

// The largest side makes ten million vertices.
type Side = Int where 1 <= it <= 2_500_000

// It goes counterclockwise from (0, 0).
fn traced_square(side: Int) -> Ring {
  half = List.filled_by(2 * side, step => (min(step, side), max(step - side, 0)))
  half + half.map(((x, y)) => (side - x, side - y))
}

fn requested_side() -> Side? {
  [argument] = Env.args() else return none
  Side.of(try argument.to_int())
}

fn main() -> u8 {
  side = requested_side() else {
    Log.line("give the square's side, from 1 to 2500000")
    return 2
  }

  ring = traced_square(side)
  for call in Call.all {
    (mesh, elapsed) = timed(() => call.mesh(ring, skip_straight_runs: true))
    used = Set.of(mesh.triangles.flat_map(triangle => triangle)).keys().sorted()
    if mesh.triangles.size != 2 or used != [0, side, 2 * side, 3 * side] {
      fail Fault.wrong_answer(call.name)
    }

    Console.print("{call.name.pad_end(19)}{ring.size} vertices in {elapsed.ms()} ms")
  }

  0
}
