// Checks rings and turns them into an outline, by sweeping a line across them from left to right.
//
// The line stops once at each distinct point. It's thought of as very slightly tilted, so that it
// meets the lower of two points with the same x first, and no edge is parallel to it. At each stop,
// every filled wedge between two edges becomes a corner. So where rings touch, their corners don't
// overlap, and the loops that result may not be the caller's rings.
//
// Skipping straight runs only spares a stop its corner. The line still stops there, which is how
// it's known that nothing else touches that point, and why a refusal is the same either way.

import ./cursor_list { CursorList }
import ./geometry {
  Point, Turn, crosses, divides, double_area, is_along, is_along_run, is_between, is_on, turn,
}
import ./nesting { Nesting }
import ./outline { Bridge, Corner, Outline }
import ./problem { ShapeProblem }
import ./rings { Ring, polygon_in, refuse_flat }

part proofs/sweep

data Vertex { point: Point, index: Int, ring: Int }

// An edge of one of the caller's rings, or what's left of it to the right of a touching point.
data RingEdge {
  left: Point,
  right: Point,
  ring: Int,
  name: Int,             // The vertex that it starts from, in the caller's order.
  encloses_above: Bool,  // Whether the inside of its ring is above it.
}

// An edge on the line. If it fills above, then `latest_corner` is the last corner that the line
// passed between this edge and the next one up. Nothing lies between that corner and the line.
// `left_corner` is at the edge's left end, or farther back along its run if that end was skipped.
data ActiveEdge { edge: RingEdge, left_corner: Int, latest_corner: Int }

// The corners are numbered in the order of their points. There's a sight line for each corner that
// juts out to the left, in that order too. It meets no edge, and no bridge from an earlier corner
// to one still earlier. Every ring has its place in `nesting`.
pub data Tracing { outline: Outline, sight_lines: List<Bridge>, nesting: Nesting }

// `line` has the edges that the line crosses. `ending` and `starting` have those on the left and on
// the right of the current stop. All three go from the bottom up.
type Sweep {
  outline: Outline,
  sight_lines: List<Bridge>,
  nesting: Nesting,
  line: CursorList<ActiveEdge>,
  ending: List<ActiveEdge>,
  starting: List<RingEdge>,
  skip_straight_runs: Bool,
  polygon: ProofOnly<List<List<Point>>>,  // The points of each ring.
}

pub fn trace(
  take points: List<Point>,
  rings: [Ring],
  take nesting: Nesting,
  skip_straight_runs: Bool = false,
) -> Tracing fails ShapeProblem {
  proved require every ring in rings { 0 <= ring.start <= ring.end <= points.size }
  claim if succeeds { result.outline.points == old points }
  claim if succeeds { result.outline.has_no_cuts() }
  claim if succeeds { result.nesting.ring_count() == (old nesting).ring_count() }
  claim if succeeds {
    result.outline.follows(polygon_in(old points, rings), skip_straight_runs)
  }

  refuse_flat(points, rings)
  vertices = in_sweep_order(points, rings)
  var sweep = Sweep {
    polygon: proof_only(polygon_in(points, rings)),
    outline: Outline { points, corners: [] },
    sight_lines: [],
    nesting,
    line: CursorList.new(),
    ending: [],
    starting: [],
    skip_straight_runs,
  }

  for stop in vertices.chunks_by(vertex => vertex.point) {
    invariant sweep.outline.has_no_cuts() and sweep.is_on_track()

    sweep.take_ending_edges(stop[0].point)
    sweep.find_starting_edges(stop, rings)
    sweep.check_new_neighbors(stop[0].index)
    if sweep.skip_straight_runs and sweep.only_marks_a_run(stop[0].point) {
      sweep.pass_over()
    } else {
      sweep.add_corners(stop[0].index)
    }
  }

  Tracing {
    outline: take sweep.outline,
    sight_lines: take sweep.sight_lines,
    nesting: take sweep.nesting,
  }
}

// The sorts are stable, so of the vertices at one point, the caller's first comes first.
fn in_sweep_order(points: [Point], rings: [Ring]) -> List<Vertex> {
  claim every vertex in result { vertex.is_in(points, rings) }

  var vertices = List<Vertex>()
  for number, ring in rings {
    for index in ring.start..ring.end {
      vertices.push(Vertex { point: points[index], index, ring: number })
    }
  }

  vertices.sort_by_int(vertex => vertex.point.y)
  vertices.sort_by_int(vertex => vertex.point.x)
  vertices
}

fn RingEdge.side_of(self, point: Point) -> Turn { turn(@left, @right, point) }

fn RingEdge.reaches(self, point: Point) -> Bool {
  point == @right or is_between(@left, @right, point)
}

fn RingEdge.fills_above(self, nesting: Nesting) -> Bool {
  @encloses_above != nesting.is_hole(@ring)
}

// The innermost ring around what's just above the edge, if there's any.
fn RingEdge.ring_above(self, nesting: Nesting) -> Int? {
  if @encloses_above { @ring } else { nesting.parent(@ring) }
}

fn RingEdge.ring_below(self, nesting: Nesting) -> Int? {
  if @encloses_above { nesting.parent(@ring) } else { @ring }
}

// Takes the edges that reach a point off the line, and leaves the cursor where they were.
fn Sweep.take_ending_edges(edit self, point: Point) {
  proved require @is_on_track()
  claim @is_on_track() and @are_ending_at(point)

  @ending.clear()
  @line.move_past(active => active.edge.side_of(point) == :left)
  while @line.next() is some(active) and active.edge.reaches(point) {
    invariant @is_on_track() and @are_ending_at(point)

    proof pieces_are_along(@polygon, active.edge.left, active.edge.right, point)
    spec start = @outline.point(active.left_corner)
    proof run_reaches(
      @polygon, @skip_straight_runs, start, active.edge.left, active.edge.right, point,
    )
    @ending.push(active)
    @line.remove_next()
  }
}

fn Sweep.find_starting_edges(edit self, stop: [Vertex], rings: [Ring]) fails ShapeProblem {
  proved require not stop.is_empty() and @are_ending_at(stop[0].point)
  proved require every vertex in stop {
    vertex.is_in(@outline.points, rings) and vertex.point == stop[0].point
  }

  proved require every ring in rings { 0 <= ring.start <= ring.end <= @outline.points.size }
  proved require @polygon == polygon_in(@outline.points, rings)
  claim if succeeds { @are_starting_at(stop[0].point) }

  point = stop[0].point
  @starting.clear()

  // An edge that's touched in the middle is cut in two there.
  for active in @ending {
    edge = active.edge
    if edge.right == point { continue }
    if @starting.first() is some(other) { fail crossing(edge, other) }
    @starting.push(RingEdge { ..edge, left: point })
  }

  // A repeated vertex makes an edge of no length, which neither test lets in.
  for vertex in stop {
    ring = rings[vertex.ring]
    proof edge_is_along(@outline.points, rings, vertex.ring, vertex.index)
    proof edge_is_along(@outline.points, rings, vertex.ring, ring.before(vertex.index))
    after = @outline.points[ring.after(vertex.index)]
    if after > point {
      @starting.push(RingEdge {
        left: point,
        right: after,
        ring: vertex.ring,
        name: vertex.index,
        encloses_above: ring.is_counterclockwise,
      })
    }

    name = ring.before(vertex.index)
    before = @outline.points[name]
    if before > point {
      @starting.push(RingEdge {
        left: point,
        right: before,
        ring: vertex.ring,
        name,
        encloses_above: not ring.is_counterclockwise,
      })
    }
  }

  @starting.sort_with((a, b) => a.side_of(b.right) == :left)
  for i in 1..@starting.size {
    (a, b) = (@starting[i - 1], @starting[i])
    if a.side_of(b.right) == :straight {
      fail :edges_overlap(min(a.name, b.name), max(a.name, b.name))
    }
  }
}

// Two edges are neighbors on the line before they can cross, so only neighbors need checking. They
// also have to agree on which ring is around what's between them.
fn Sweep.check_new_neighbors(edit self, vertex: Int) fails ShapeProblem {
  var below: RingEdge? = @line.previous()?.edge
  for edge in @starting {
    // A ring is first met at the lowest edge of its least point, so what's below is outside it.
    @nesting.place_if_new(edge.ring, below?.ring_above(@nesting))
    @check_neighbors(below, edge, vertex)
    below = edge
  }

  @check_neighbors(below, @line.next()?.edge, vertex)
}

fn Sweep.check_neighbors(self, below: RingEdge?, above: RingEdge?, vertex: Int) fails ShapeProblem {
  if below is some(a) and above is some(b) and crosses(a.left, a.right, b.left, b.right) {
    fail crossing(a, b)
  }

  if below?.ring_above(@nesting) != above?.ring_below(@nesting) { fail :misplaced_ring(vertex) }
}

fn crossing(a: RingEdge, b: RingEdge) -> ShapeProblem {
  :edges_cross(min(a.name, b.name), max(a.name, b.name))
}

// Whether one ring goes straight on through the stop, just once, and nothing else touches it there.
fn Sweep.only_marks_a_run(self, point: Point) -> Bool {
  @ending.size == 1
    and @starting.size == 1
    and is_between(@outline.point(@ending[0].left_corner), @starting[0].right, point)
}

// Has the starting edge carry on from the ending one, as if they were one edge with no stop on it.
fn Sweep.pass_over(edit self) {
  @line.insert(ActiveEdge { ..@ending[0], edge: @starting[0] })
}

// Makes a corner for each filled wedge around the stop, and puts the starting edges on the line.
fn Sweep.add_corners(edit self, vertex: Int) {
  proved require @is_stopped_at(vertex, @outline.corners.size)
  claim @is_on_track() and @outline.has_no_cuts()

  first = @outline.corners.size
  count = (@starting.size + @ending.size) / 2
  for corner in first..first + count {
    invariant @is_stopped_at(vertex, first) and @outline.corners.size == corner

    @outline.corners.push(Corner { vertex, previous: corner, next: corner })
  }

  // Going counterclockwise from straight down, wedges are filled and empty in turn, so the edges
  // pair up. If straight down is filled, the first edge pairs with the last.
  var place = 0
  if edit @line.previous() is some(below) and below.edge.fills_above(@nesting) {
    if @ending.is_empty() {
      @sight_lines.push(Bridge { from: first, to: below.latest_corner })
    }

    below.latest_corner = first
    place = 1
  }

  for edge in @starting {
    invariant @is_stopped_at(vertex, first) and place >= 0

    corner = first + place / 2 % count
    @line.insert(ActiveEdge { edge, left_corner: corner, latest_corner: corner })
    place += 1
  }

  for active in reverse @ending {
    left = active.left_corner
    right = first + place / 2 % count
    if active.edge.fills_above(@nesting) {
      @outline.link(left, right)
    } else {
      @outline.link(right, left)
    }

    @outline.corners[left].ring = active.edge.ring
    @outline.corners[right].ring = active.edge.ring
    place += 1
  }
}
