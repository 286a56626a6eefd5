// Times both calls on a square that has a vertex at every unit step, skipping its straight runs,
// and checks that they give two triangles. Its argument is the square's side.

import earclip { Mesh }

type Spot = (Int, Int)

// The largest side makes ten million vertices.
type Side = Int where 1 <= it <= 2_500_000

data WrongMesh { call: Text }

// It goes counterclockwise from (0, 0).
fn traced_square(side: Int) -> List<Spot> {
  half = List.filled_by(2 * side, step => (min(step, side), max(step - side, 0)))
  half + half.map(((x, y)) => (side - x, side - y))
}

fn time_call(
  call: Str,
  side: Int,
  make_mesh: fn() -> Mesh fails earclip.Problem | earclip.ShapeProblem,
) {
  start = Clock.monotonic()
  mesh = make_mesh()
  elapsed = Clock.monotonic() - start
  used = Set.of(mesh.triangles.flat_map(triangle => triangle)).keys().sorted()
  if mesh.triangles.size != 2 or used != [0, side, 2 * side, 3 * side] { fail WrongMesh { call } }
  Console.print("{call.pad_end(19)}{4 * side} vertices in {elapsed.ms()} ms")
}

fn requested_side() -> Side? {
  [argument] = Env.args() else return none
  Side.of(try argument.to_int())
}

fn main() -> u8 {
  side = requested_side() else {
    Log.line("give the square's side, from 1 to 2500000")
    return 2
  }

  ring = traced_square(side)
  time_call("triangulate", side, () => {
    earclip.triangulate(ring, [], spot => spot, skip_straight_runs: true)
  })

  time_call("triangulate_shape", side, () => {
    earclip.triangulate_shape([ring], spot => spot, skip_straight_runs: true).mesh
  })

  0
}
