// Times both calls on a large figure whose corners are nearly all right angles, with straight runs
// kept and skipped. It checks each mesh's size and area, and that it came in time. Its argument is
// the figure's name.

import ./common { Call, Fault, Ring, fills, timed }

const time_limit = 10s

// The counts are of triangles, with straight runs kept and skipped.
table Figure     | kept: Int | skipped: Int | area: Int {
  strip          | 200_001   | 200_000      | 150_000
  staircase      | 200_000   | 200_000      | 5_000_150_000
  wide_staircase | 200_000   | 200_000      | 15_000_450_000
  bar_chart      | 400_002   | 200_000      | 50_047_441_318_000
  square_spiral  | 999_998   | 999_998      | 500_005_999_988
}

fn Figure.ring(self) -> Ring {
  match self {
    :strip => strip(100_000)
    :staircase => staircase(100_000)
    :wide_staircase => staircase(100_000).map(((x, y)) => (3 * x, y))
    :bar_chart => bar_chart(100_000)
    :square_spiral => spiral_wall(125_000, 4) + spiral_wall(125_000, 6).reversed()
  }
}

// A thin diagonal strip with steps along one side.
fn strip(steps: Int) -> Ring {
  side = List.filled_by(2 * steps, i => (i / 2, (i + 1) / 2))
  side + [(steps, steps), (steps, steps - 1), (0, -1)]
}

fn staircase(steps: Int) -> Ring {
  List.filled_by(2 * steps, i => ((i + 1) / 2, i / 2)) + [(steps, steps + 1), (0, steps + 1)]
}

// Each wall has two more vertices, 1 from each of its ends.
fn bar_chart(bars: Int) -> Ring {
  var ring = Ring(), from = 0
  for i in 0..=bars {
    to = if i == bars { 0 } else { 100 * (1 + 7919 * i * i % 1_000_003) }
    step = (to - from).sign()
    for y in [from, from + step, to - step, to] { ring.push((10 * i, y)) }
    from = to
  }

  ring
}

// It starts at `first` from the center, and is 4 farther out at each lap.
fn spiral_wall(laps: Int, first: Int) -> Ring {
  var wall = Ring()
  for s in first..first + 4 * laps by 4 { wall.extend([(s, -s), (s, s), (-s, s), (-s, -s - 4)]) }
  wall
}

fn time_call(figure: Figure, call: Call, skip_straight_runs: Bool) {
  ring = figure.ring()
  (mesh, elapsed) = timed(() => call.mesh(ring, skip_straight_runs))
  runs = if skip_straight_runs { "skipped" } else { "kept" }
  Console.print("{figure} by {call}, with runs {runs}: {elapsed.ms()} ms")

  count = if skip_straight_runs { figure.skipped } else { figure.kept }
  if mesh.triangles.size != count or not fills(mesh.triangles, ring, 2 * figure.area) {
    fail Fault.wrong_answer(figure.name)
  }

  if elapsed >= time_limit { fail Fault.too_slow(figure.name) }
}

fn requested_figure() -> Figure? {
  [name] = Env.args() else return none
  Figure.from_name(try name.utf8())
}

fn main() -> u8 {
  figure = requested_figure() else {
    Log.line("give one of {Figure.all}")
    return 2
  }

  for call in Call.all {
    for skip_straight_runs in [false, true] { time_call(figure, call, skip_straight_runs) }
  }

  0
}
