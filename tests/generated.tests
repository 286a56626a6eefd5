import earclip
import ./plain { Ring, flaw_in, is_valid }

// Returns what the package gets wrong about a polygon, which may or may not be valid.
fn mistake_on(rings: [Ring]) -> Text? {
  mesh = earclip.triangulate(rings[0], rings[1..], spot => spot) catch problem {
    return if is_valid(rings) { some("{rings} is refused: {problem}") } else { none }
  }

  if not is_valid(rings) { return "{rings} is accepted" }
  flaw_in(mesh, rings).map(flaw => "in {rings}, {flaw}")
}

test "every ring of five vertices on a 3 by 3 grid is either filled or rightly refused" {
  set_time_limit(120s)
  for code in 0..9.pow(5) {
    ring = List.filled_by(5, i => (code / 9.pow(i) % 3, code / 9.pow(i) / 3 % 3))
    expect mistake_on([ring]) is none
  }
}
