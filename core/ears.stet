// Cuts an outline into triangles by snipping off ears, the best-shaped first.
//
// An ear is a convex corner whose triangle holds no other point, even on its outline. Counting the
// outline is what copes with straight runs: no cut passes over a vertex, so no flat loop is left.

import ./edges { Edge, adds_only_cuts, are_matched, are_paired }
import ./geometry { is_between, shape_score }
import ./mesh {
  Mesh, MeshBuilder, is_open_only_at, neighbors_share_sides, total_area, winds_counterclockwise,
}
import ./obstacles { Obstacles }
import ./outline { Outline }

part proofs/ears

// A convex corner that's waiting to be tried. It's out of date if the corner has been queued again
// since, which changes the corner's version.
data Candidate { score: F64, corner: Int, version: Int }

type Clipper {
  outline: Outline,
  obstacles: Obstacles,
  candidates: Heap<Candidate>,
  versions: List<Int>,
  builder: MeshBuilder,
}

spec fn Clipper.is_consistent(self) -> Bool {
  @outline.is_linked()
    and winds_counterclockwise(@builder.mesh, @outline.points)
    and are_paired(@edges(), @builder.cut_count())
    and every side in @builder.sides { side.from != side.to }
}

// Each edge is either the side of a triangle by now, or still in the outline.
spec fn Clipper.edges(self) -> List<Edge> { @builder.sides + @outline.edges() }

// What's been filled, and what's still to be.
spec fn Clipper.area(self) -> Int { total_area(@builder.mesh, @outline.points) + @outline.area() }

// The triangles of part p are those from `limits[p]` up to `limits[p + 1]`.
pub data Clipping { mesh: Mesh, limits: List<Int> }

// Uses up one part after another. Each part has all the corners of some loops.
pub fn clip(take outline: Outline, bridge_count: Size, corners_by_part: [List<Int>]) -> Clipping {
  proved require outline.is_linked() and are_paired(outline.edges(), bridge_count)
  spec whole = old outline
  claim winds_counterclockwise(result.mesh, whole.points)
  claim total_area(result.mesh, whole.points) == whole.area()
  claim neighbors_share_sides(result.mesh)
  claim is_open_only_at(result.mesh, whole.edges())
  claim result.limits.size == corners_by_part.size + 1 and result.limits[0] == 0
  claim result.limits[corners_by_part.size] == result.mesh.triangles.size

  var clipper = Clipper.new(outline, bridge_count), limits: List<Int> = [0]
  for number, corners in corners_by_part {
    invariant limits[number] == clipper.builder.mesh.triangles.size
    invariant clipper.is_consistent() and clipper.outline.points == whole.points
    invariant clipper.area() == whole.area()

    clipper.begin_part(corners)
    while clipper.candidates.pop(is_better) is some(candidate) {
      invariant clipper.is_consistent() and clipper.outline.points == whole.points
      invariant clipper.area() == whole.area()
      invariant adds_only_cuts(clipper.edges(), whole.edges())

      // A corner that fails is dropped. A point in its triangle can't be snipped away while the
      // triangle stands, so the corner needs another try only when it gets a new neighbor.
      is_current = candidate.version == clipper.versions[candidate.corner]
      if is_current and clipper.is_ear(candidate.corner) { clipper.snip(candidate.corner) }
    }

    limits.push(clipper.builder.mesh.triangles.size)
  }

  if not clipper.outline.is_used_up() { panic("every loop that doesn't cross itself has an ear") }
  proof pairs_end_up_matched(
    clipper.builder.sides,
    clipper.outline.edges(),
    clipper.builder.cut_count(),
  )
  Clipping { mesh: (take clipper.builder).finish(), limits }
}

fn is_better(a: Candidate, b: Candidate) -> Bool { a.score > b.score }

fn Clipper.new(take outline: Outline, bridge_count: Size) -> Clipper {
  claim result.outline == old outline and result.builder.cut_count() == bridge_count
  claim result.builder.mesh.triangles.is_empty()

  size = outline.corners.size
  Clipper {
    outline,
    obstacles: Obstacles.new(size),
    candidates: Heap(),
    versions: List.filled(size, 0),
    builder: MeshBuilder.new(bridge_count),
  }
}

// A loop's ears can only be spoiled by its own corners, so other parts are no obstacle.
fn Clipper.begin_part(edit self, corners: [Int]) {
  @obstacles.gather(@outline, corners)
  for corner in corners { @queue(corner) }
}

fn Clipper.queue(edit self, corner: Int) {
  @versions[corner] += 1
  if not @outline.is_convex(corner) { return }
  (a, b, c) = @outline.triangle_at(corner)
  candidate = Candidate { score: shape_score(a, b, c), corner, version: @versions[corner] }
  @candidates.push(candidate, is_better)
}

fn Clipper.is_ear(self, corner: Int) -> Bool {
  claim if result { @outline.has_triangle_at(corner) }

  (a, b, c) = @outline.triangle_at(corner)
  if not @outline.is_convex(corner) { return false }

  // A straight run along the cut has no reflex corner, so it isn't among the obstacles.
  next = @outline.corners[corner].next
  beyond = @outline.point(@outline.corners[next].next)
  not is_between(c, a, beyond) and not @obstacles.any_in(a, b, c)
}

fn Clipper.snip(edit self, ear: Int) {
  proved require @is_consistent() and @outline.has_triangle_at(ear)
  claim @is_consistent() and @outline.points == old @outline.points
  claim @area() == (old self).area()
  claim adds_only_cuts(@edges(), (old self).edges())

  tip = @outline.corners[ear]
  before = @outline.corners[tip.previous]
  after = @outline.corners[tip.next]
  vertices = [before.vertex, tip.vertex, after.vertex]
  if @outline.is_in_last_three(ear) {
    proof removal_keeps_pairs(
      @builder.sides,
      @outline.edges(),
      tip.previous,
      ear,
      tip.next,
      @builder.cut_count(),
    )
    @builder.add(vertices, [before.cut, tip.cut, after.cut])
    @outline.remove_loop(ear)
  } else {
    base = @builder.new_cut()
    proof bypass_keeps_pairs(@builder.sides, @outline.edges(), tip.previous, ear, base)
    @builder.add(vertices, [before.cut, tip.cut, base])
    @outline.bypass(ear, base)
    @obstacles.drop_unless_reflex(@outline, tip.previous)
    @obstacles.drop_unless_reflex(@outline, tip.next)
    @queue(tip.previous)
    @queue(tip.next)
  }
}
