// What the benchmarks share: rings, timing a call, and checking its triangles.

import earclip { Mesh }

pub type Spot = (Int, Int)
pub type Ring = List<Spot>

// Each case holds the name of what was being timed.
pub type Fault = wrong_answer(Text) | too_slow(Text)

pub type Call = triangulate | triangulate_shape

pub fn Call.mesh(self, ring: Ring, skip_straight_runs: Bool) -> Mesh {
  match self {
    :triangulate => earclip.triangulate(ring, [], spot => spot, skip_straight_runs)
    :triangulate_shape => earclip.triangulate_shape([ring], spot => spot, skip_straight_runs).mesh
  }
}

// Returns a call's answer, and how long it took.
pub fn timed<T, E>(call: fn() -> T fails E) -> (T, Duration) fails E {
  start = Clock.monotonic()
  answer = call()
  (answer, Clock.monotonic() - start)
}

// It goes counterclockwise from its least corner, which is at (x, y).
pub fn square_at(x: Int, y: Int, side: Int) -> Ring {
  [(x, y), (x + side, y), (x + side, y + side), (x, y + side)]
}

// Twice the area inside a ring, which is negative if it winds clockwise.
pub fn double_area(ring: [Spot]) -> i128 {
  var total = i128(0)
  for index, a in ring {
    b = ring[(index + 1) % ring.size]
    total += i128(a.0) * b.1 - i128(a.1) * b.0
  }

  total
}

// Whether the triangles all wind counterclockwise, and their doubled areas add up to a total.
pub fn fills(triangles: [[Int; 3]], spots: [Spot], total: i128) -> Bool {
  areas = triangles.map(([a, b, c]) => double_area([spots[a], spots[b], spots[c]]))
  areas.all(area => area > 0) and areas.sum() == total
}
