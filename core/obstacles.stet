// Finds whether a corner's triangle holds another point of the outline, which would spoil its ear.
//
// If it holds any, those farthest from the cut include a reflex corner, unless they're a straight
// run along the cut. So the reflex corners are the obstacles. Snipping only narrows corners, so one
// that isn't reflex never becomes an obstacle.

import ./bounds { Bounds, Extent }
import ./box_tree { Area, BoxTree }
import ./geometry { Point, triangle_holds }
import ./outline { Corner, Outline }

data Obstacle { corner: Size, point: Point }

// The tree is over `items`, which has none in place of each obstacle that's been dropped. `indexes`
// says where each corner of the outline is in that list, for as long as it's there.
pub type Obstacles { items: List<Obstacle?>, indexes: List<Int?>, tree: BoxTree }

// There are none at first.
pub fn Obstacles.new(corner_count: Size) -> Obstacles {
  Obstacles { items: [], indexes: List.filled(corner_count, none), tree: BoxTree.empty() }
}

// Starts again with the reflex corners among these. The earlier ones have to be done with.
pub fn Obstacles.gather(edit self, outline: Outline, corners: [Int]) {
  var found = List<(Obstacle, Extent)>()
  for corner in corners {
    if outline.turn_at(corner) != :right { continue }
    found.push((Obstacle { corner, point: outline.point(corner) }, reach_of(outline, corner)))
  }

  box_tree.arrange(edit found, ((obstacle, _)) => obstacle.point, ((_, reach)) => reach)
  @items = found.map(((obstacle, _)) => some(obstacle))
  @tree = BoxTree.new(found, ((obstacle, _)) => Bounds.of(obstacle.point))
  for index, (obstacle, _) in found { @indexes[obstacle.corner] = index }
}

// Estimates how far the ears near a reflex corner will reach. They can't cross the walls that leave
// it, so they tend to run the same way.
fn reach_of(outline: Outline, reflex: Int) -> Extent {
  ahead = wall_from(outline, reflex, corner => corner.next)
  behind = wall_from(outline, reflex, corner => corner.previous)
  ahead.union(behind).extent()
}

// A wall goes as far as the next reflex corner, so that no short edge can hide a long one beyond
// it.
fn wall_from(outline: Outline, reflex: Int, step: fn(Corner) -> Int) -> Bounds {
  var corner = reflex, wall = Bounds.of(outline.point(reflex))
  loop {
    corner = step(outline.corners[corner])
    wall = wall.including(outline.point(corner))
    if outline.turn_at(corner) == :right { return wall }
  }
}

// Snipping a row of steps leaves a straight run. If its corners stayed in the tree, and it's
// slanted, each sliver beside it would pass through all of their boxes.
pub fn Obstacles.drop_unless_reflex(edit self, outline: Outline, corner: Int) {
  index = @indexes[corner] else return
  if outline.turn_at(corner) == :right { return }
  @indexes[corner] = none
  @items[index] = none
  @tree.shrink(index, other => @items[other].map(obstacle => Bounds.of(obstacle.point)))
}

// Whether there's an obstacle in a triangle or on its outline, apart from at its own three points.
pub fn Obstacles.any_in(self, a: Point, tip: Point, c: Point) -> Bool {
  @search(a, tip, c, index => @is_in(index, a, tip, c))
}

// What spoils an ear is usually near its tip, while its cut may graze any number of obstacles.
fn Obstacles.search(self, a: Point, tip: Point, c: Point, matches: fn(Int) -> Bool) -> Bool {
  @tree.any_from(tip, Area.triangle(a, tip, c), matches)
}

fn Obstacles.is_in(self, index: Int, a: Point, tip: Point, c: Point) -> Bool {
  point = @items[index]?.point else return false

  // The ends of the cut are often obstacles, so they're ruled out before the costlier test.
  point != a and point != c and triangle_holds(a, tip, c, point) and point != tip
}
