// Cuts an outline into triangles by snipping off ears, the best-shaped first.
//
// An ear is a convex corner whose triangle holds no other point, even on its outline. Counting the
// outline is what copes with straight runs: no cut passes over a vertex, so no flat loop is left.

import ./bounds { Bounds, Extent }
import ./box_tree { Area, BoxTree }
import ./edges { Edge, adds_only_cuts, are_matched, are_paired }
import ./geometry { Point, is_between, shape_score, triangle_holds }
import ./mesh {
  Mesh, MeshBuilder, is_open_only_at, neighbors_share_sides, total_area, winds_counterclockwise,
}
import ./outline { Corner, Outline }

part proofs/ears

// A convex corner that's waiting to be tried. It's out of date if the corner has been queued again
// since, which changes the corner's version.
data Candidate { score: F64, corner: Int, version: Int }

// A reflex corner, with an estimate of how far the ears near it will reach.
data Obstacle { corner: Int, point: Point, reach: Extent }

// `obstacles` has the points of a batch's reflex corners, with none for each that's no longer
// reflex. `obstacle_indexes` says where each corner is in that list, for as long as it's there.
type Clipper {
  outline: Outline,
  obstacles: List<Point?>,
  obstacle_indexes: List<Int?>,
  obstacle_tree: BoxTree,
  candidates: Heap<Candidate>,
  versions: List<Int>,
  builder: MeshBuilder,
}

spec fn Clipper.is_consistent(self) -> Bool {
  @outline.is_linked()
    and winds_counterclockwise(@builder.mesh, @outline.points)
    and are_paired(@edges(), @builder.cut_count())
    and every side in @builder.sides { side.from != side.to }
}

// Each edge is either the side of a triangle by now, or still in the outline.
spec fn Clipper.edges(self) -> List<Edge> { @builder.sides + @outline.edges() }

// What's been filled, and what's still to be.
spec fn Clipper.area(self) -> Int { total_area(@builder.mesh, @outline.points) + @outline.area() }

// The triangles of batch b are those from `limits[b]` up to `limits[b + 1]`.
pub data Clipping { mesh: Mesh, limits: List<Int> }

// Uses up one batch of corners after another. Each batch has all the corners of some loops.
pub fn clip(take outline: Outline, bridge_count: Size, batches: [List<Int>]) -> Clipping {
  proved require outline.is_linked() and are_paired(outline.edges(), bridge_count)
  spec whole = old outline
  claim winds_counterclockwise(result.mesh, whole.points)
  claim total_area(result.mesh, whole.points) == whole.area()
  claim neighbors_share_sides(result.mesh)
  claim is_open_only_at(result.mesh, whole.edges())
  claim result.limits.size == batches.size + 1 and result.limits[0] == 0
  claim result.limits[batches.size] == result.mesh.triangles.size

  var clipper = Clipper.new(outline, bridge_count), limits: List<Int> = [0]
  for number, batch in batches {
    invariant limits[number] == clipper.builder.mesh.triangles.size
    invariant clipper.is_consistent() and clipper.outline.points == whole.points
    invariant clipper.area() == whole.area()

    clipper.begin(batch)
    while clipper.candidates.pop(is_better) is some(candidate) {
      invariant clipper.is_consistent() and clipper.outline.points == whole.points
      invariant clipper.area() == whole.area()
      invariant adds_only_cuts(clipper.edges(), whole.edges())

      // A corner that fails is dropped. A point in its triangle can't be snipped away while the
      // triangle stands, so the corner needs another try only when it gets a new neighbor.
      is_current = candidate.version == clipper.versions[candidate.corner]
      if is_current and clipper.is_ear(candidate.corner) { clipper.snip(candidate.corner) }
    }

    limits.push(clipper.builder.mesh.triangles.size)
  }

  if not clipper.outline.is_used_up() { panic("every loop that doesn't cross itself has an ear") }
  proof pairs_end_up_matched(
    clipper.builder.sides,
    clipper.outline.edges(),
    clipper.builder.cut_count(),
  )
  Clipping { mesh: (take clipper.builder).finish(), limits }
}

fn is_better(a: Candidate, b: Candidate) -> Bool { a.score > b.score }

fn Clipper.new(take outline: Outline, bridge_count: Size) -> Clipper {
  claim result.outline == old outline and result.builder.cut_count() == bridge_count
  claim result.builder.mesh.triangles.is_empty()

  size = outline.corners.size
  Clipper {
    obstacle_tree: BoxTree.new(List<Point>(), point => Bounds.of(point)),
    obstacles: [],
    obstacle_indexes: List.filled(size, none),
    outline,
    candidates: Heap(),
    versions: List.filled(size, 0),
    builder: MeshBuilder.new(bridge_count),
  }
}

// A loop's ears can only be spoiled by its own corners, so other batches are no obstacle.
fn Clipper.begin(edit self, batch: [Int]) {
  found = find_obstacles(@outline, batch)
  @obstacles = found.map(obstacle => some(obstacle.point))
  @obstacle_tree = BoxTree.new(found, obstacle => Bounds.of(obstacle.point))
  for index, obstacle in found { @obstacle_indexes[obstacle.corner] = index }
  for corner in batch { @queue(corner) }
}

// If a corner's triangle holds any other points, those farthest from the cut include a reflex
// corner, unless they're a straight run along the cut, which is_ear looks for itself. Snipping only
// narrows corners, so one that isn't reflex never has to be searched again.
fn find_obstacles(outline: Outline, corners: [Int]) -> List<Obstacle> {
  var obstacles = List<Obstacle>()
  for corner in corners {
    if outline.turn_at(corner) != :right { continue }
    obstacles.push(Obstacle {
      corner,
      point: outline.point(corner),
      reach: reach_of(outline, corner),
    })
  }

  box_tree.arrange(edit obstacles, obstacle => obstacle.point, obstacle => obstacle.reach)
  obstacles
}

// Ears can't cross the walls that leave an obstacle, so those near it tend to run the same way.
fn reach_of(outline: Outline, obstacle: Int) -> Extent {
  ahead = wall_from(outline, obstacle, corner => corner.next)
  behind = wall_from(outline, obstacle, corner => corner.previous)
  ahead.union(behind).extent()
}

// A wall goes as far as the next obstacle, so that no short edge can hide a long one beyond it.
fn wall_from(outline: Outline, obstacle: Int, step: fn(Corner) -> Int) -> Bounds {
  var corner = obstacle, wall = Bounds.of(outline.point(obstacle))
  loop {
    corner = step(outline.corners[corner])
    wall = wall.including(outline.point(corner))
    if outline.turn_at(corner) == :right { return wall }
  }
}

// Snipping a row of steps leaves a straight run. If its corners stayed in the tree, and it's
// slanted, each sliver beside it would pass through all of their boxes.
fn Clipper.drop_unless_reflex(edit self, corner: Int) {
  index = @obstacle_indexes[corner] else return
  if @outline.turn_at(corner) == :right { return }
  @obstacle_indexes[corner] = none
  @obstacles[index] = none
  @obstacle_tree.shrink(index, other => @obstacles[other].map(point => Bounds.of(point)))
}

fn Clipper.queue(edit self, corner: Int) {
  @versions[corner] += 1
  if not @outline.is_convex(corner) { return }
  (a, b, c) = @outline.triangle_at(corner)
  candidate = Candidate { score: shape_score(a, b, c), corner, version: @versions[corner] }
  @candidates.push(candidate, is_better)
}

fn Clipper.is_ear(self, corner: Int) -> Bool {
  claim if result { @outline.has_triangle_at(corner) }

  (a, b, c) = @outline.triangle_at(corner)
  if not @outline.is_convex(corner) { return false }

  (_, _, beyond) = @outline.triangle_at(@outline.corners[corner].next)
  if is_between(c, a, beyond) { return false }

  not @search(a, b, c, index => {
    point = @obstacles[index] else return false
    triangle_holds(a, b, c, point) and point != a and point != b and point != c
  })
}

// What spoils an ear is usually near its tip, while its cut may graze any number of obstacles.
fn Clipper.search(self, a: Point, tip: Point, c: Point, matches: fn(Int) -> Bool) -> Bool {
  @obstacle_tree.any_from(tip, Area.triangle(a, tip, c), matches)
}

fn Clipper.snip(edit self, ear: Int) {
  proved require @is_consistent() and @outline.has_triangle_at(ear)
  claim @is_consistent() and @outline.points == old @outline.points
  claim @area() == (old self).area()
  claim adds_only_cuts(@edges(), (old self).edges())

  tip = @outline.corners[ear]
  before = @outline.corners[tip.previous]
  after = @outline.corners[tip.next]
  vertices = [before.vertex, tip.vertex, after.vertex]
  if @outline.is_in_last_three(ear) {
    proof removal_keeps_pairs(
      @builder.sides,
      @outline.edges(),
      tip.previous,
      ear,
      tip.next,
      @builder.cut_count(),
    )
    @builder.add(vertices, [before.cut, tip.cut, after.cut])
    @outline.remove_loop(ear)
  } else {
    base = @builder.new_cut()
    proof bypass_keeps_pairs(@builder.sides, @outline.edges(), tip.previous, ear, base)
    @builder.add(vertices, [before.cut, tip.cut, base])
    @outline.bypass(ear, base)
    @drop_unless_reflex(tip.previous)
    @drop_unless_reflex(tip.next)
    @queue(tip.previous)
    @queue(tip.next)
  }
}
