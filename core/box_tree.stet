// A balanced tree of boxes over a list that its user keeps, for finding the items in some area.

import sorted
import ./bounds { Bounds, Extent }
import ./geometry { Point, double_area }
import ./nearest_first { NearestFirst }

const leaf_size = 8

// A node with up to this many items takes less time to search than to put in order.
const small_size = 64

// boxes[node.number] is around all of that node's items.
pub type BoxTree { size: Int, boxes: List<Bounds> }

// A node covers the items from `start` up to `end`. The tree's shape depends only on its size, so
// nodes are worked out on the way down, and not stored.
data Node { number: Int, start: Int, end: Int }

fn root(size: Int) -> Node { Node { number: 0, start: 0, end: size } }

// Nodes are numbered a level at a time, from 0 at the root.
fn half_numbers(number: Int) -> (Int, Int) { (2 * number + 1, 2 * number + 2) }

fn parent_number(number: Int) -> Int? {
  if number == 0 { none } else { (number - 1) / 2 }
}

fn Node.is_leaf(self) -> Bool { @end - @start <= leaf_size }

fn Node.is_small(self) -> Bool { @end - @start <= small_size }

fn Node.halves(self) -> (Node, Node) {
  middle = @start + (@end - @start) / 2
  (first_number, second_number) = half_numbers(@number)
  first = Node { number: first_number, start: @start, end: middle }
  second = Node { number: second_number, start: middle, end: @end }
  (first, second)
}

fn Node.half_with(self, index: Int) -> Node {
  (first, second) = @halves()
  if index < first.end { first } else { second }
}

// Reorders items so that those under each node will be close together. A tree gives the same
// answers without this, but slowly. `search_near` estimates the areas that will be searched near an
// item. Boxes get the same proportions, since a tall, thin area would cross many wide boxes.
pub fn arrange<T>(edit items: [T], point_of: fn(T) -> Point, search_near: fn(T) -> Extent) {
  decreases items.size

  node = root(items.size)
  if node.is_leaf() { return }

  var bounds = Bounds.of(point_of(items[0]))
  for item in items { bounds = bounds.including(point_of(item)) }

  box = bounds.extent()
  (first, _) = node.halves()
  if items.sum(item => gain_from_narrowing(box, search_near(item))) >= 0.0 {
    sorted.select_nth(edit items, first.end, (a, b) => point_of(a).x < point_of(b).x)
  } else {
    sorted.select_nth(edit items, first.end, (a, b) => point_of(a).y < point_of(b).y)
  }

  arrange(edit items[..first.end], point_of, search_near)
  arrange(edit items[first.end..], point_of, search_near)
}

// How much more a search gains from halving a box's width than its height. It's between -1 and 1,
// so searches that reach far beyond the box can't outvote the rest. The search mustn't be flat.
fn gain_from_narrowing(box: Extent, search: Extent) -> F64 {
  (box.width * search.height - box.height * search.width)
    / ((box.width + search.width) * (box.height + search.height))
}

pub fn BoxTree.empty() -> BoxTree { BoxTree { size: 0, boxes: [] } }

pub fn BoxTree.new<T>(items: [T], bounds_of: fn(T) -> Bounds) -> BoxTree {
  var tree = BoxTree { size: items.size, boxes: [] }
  if not items.is_empty() { _ = tree.fit(root(items.size), items, bounds_of) }
  tree
}

fn BoxTree.fit<T>(edit self, node: Node, items: [T], bounds_of: fn(T) -> Bounds) -> Bounds {
  decreases node.end - node.start

  var bounds = bounds_of(items[node.start])
  if node.is_leaf() {
    for item in items[node.start..node.end] { bounds = bounds.union(bounds_of(item)) }
  } else {
    (first, second) = node.halves()
    bounds = @fit(first, items, bounds_of).union(@fit(second, items, bounds_of))
  }

  @boxes.grow_to(node.number + 1, bounds)
  @boxes[node.number] = bounds
  bounds
}

// Grows the boxes around an item so that they include a point.
pub fn BoxTree.stretch(edit self, index: Int, point: Point) {
  var node = root(@size)
  loop {
    @boxes[node.number] = @boxes[node.number].including(point)
    if node.is_leaf() { return }
    node = node.half_with(index)
  }
}

// Shrinks the boxes around an item that's gone. `bounds_of` returns none for every such item.
pub fn BoxTree.shrink(edit self, index: Int, bounds_of: fn(Int) -> Bounds?) {
  var node = root(@size)
  while not node.is_leaf() { node = node.half_with(index) }

  var number = node.number, box = Bounds.empty()
  for item in node.start..node.end {
    if bounds_of(item) is some(bounds) { box = box.union(bounds) }
  }

  while @boxes[number] != box {
    decreases number

    @boxes[number] = box
    number = parent_number(number) else return
    (first, second) = half_numbers(number)
    box = @boxes[first].union(@boxes[second])
  }
}

// A counterclockwise triangle to search, with its outline, or one that's flattened to a segment.
pub type Area { a: Point, b: Point, c: Point, bounds: Bounds }

pub fn Area.triangle(a: Point, b: Point, c: Point) -> Area {
  Area { a, b, c, bounds: Bounds.of_triangle(a, b, c) }
}

pub fn Area.segment(a: Point, b: Point) -> Area { Area.triangle(a, b, b) }

// Testing the sides as well as the bounds is what keeps a long, slanted sliver cheap to search.
fn Area.meets(self, box: Bounds) -> Bool {
  // A box is never passed over if it has a point of the area.
  claim every point: Point {
    if box.has(point)
        and @bounds.has(point)
        and double_area(@a, @b, point) >= 0
        and double_area(@b, @c, point) >= 0
        and double_area(@c, @a, point) >= 0 {
      result
    }
  }

  if not box.overlaps(@bounds) or box.is_empty() { return false }
  if box.encloses(@bounds) { return true }
  not (box.is_right_of(@a, @b) or box.is_right_of(@b, @c) or box.is_right_of(@c, @a))
}

// Tries the index of each item whose box meets the area, and of some others, until one matches.
pub fn BoxTree.any_in(self, area: Area, matches: fn(Int) -> Bool) -> Bool {
  @size > 0 and @any_under(root(@size), area, matches)
}

fn BoxTree.any_under(self, node: Node, area: Area, matches: fn(Int) -> Bool) -> Bool {
  decreases node.end - node.start

  if not area.meets(@boxes[node.number]) { return false }
  if node.is_leaf() {
    for index in node.start..node.end {
      if matches(index) { return true }
    }

    return false
  }

  (first, second) = node.halves()
  @any_under(first, area, matches) or @any_under(second, area, matches)
}

// The same as `any_in`, but it works outward from `origin`. So a match near there is soon found,
// however many boxes the rest of the area meets. It may try an item twice.
pub fn BoxTree.any_from(self, origin: Point, area: Area, matches: fn(Int) -> Bool) -> Bool {
  if @size == 0 { return false }

  // Taking the nearer half first wouldn't do, since a large box can be near when its items aren't.
  var waiting = NearestFirst<Node>.new(origin), node = root(@size)
  loop {
    match @descend(node, area) {
      :dead_end => {}
      :small(small) => if @any_under(small, area, matches) { return true }
      :fork(first, second) => {
        // If most of the items match, trying one saves looking for the nearest.
        if matches(second.start) { return true }
        waiting.push(first, @boxes[first.number])
        waiting.push(second, @boxes[second.number])
      }
    }

    node = waiting.pop() else return false
  }
}

// An area meets neither half at a dead end, and both at a fork.
type Descent = dead_end | small(Node) | fork(Node, Node)

// Goes down through large nodes for as long as the area meets just one of their halves.
fn BoxTree.descend(self, top: Node, area: Area) -> Descent {
  var node = top
  while not node.is_small() {
    (first, second) = node.halves()
    match (area.meets(@boxes[first.number]), area.meets(@boxes[second.number])) {
      (true, false) => node = first
      (false, true) => node = second
      (true, true) => return :fork(first, second)
      (false, false) => return :dead_end
    }
  }

  :small(node)
}

type Lead = node(Node) | item(Int)

// Tries the items whose points are less than `origin`, nearest first, and returns one that matches.
pub fn BoxTree.nearest_before(
  self,
  origin: Point,
  point_of: fn(Int) -> Point,
  matches: fn(Int) -> Bool,
) -> Int? {
  var leads = NearestFirst<Lead>.new(origin)
  if @size > 0 { queue_if_before(edit leads, :node(root(@size)), @boxes[0]) }
  while leads.pop() is some(lead) {
    match lead {
      :item(index) => if matches(index) { return index }
      :node(node) if node.is_leaf() => for index in node.start..node.end {
        queue_if_before(edit leads, :item(index), Bounds.of(point_of(index)))
      }
      :node(node) => {
        (first, second) = node.halves()
        queue_if_before(edit leads, :node(first), @boxes[first.number])
        queue_if_before(edit leads, :node(second), @boxes[second.number])
      }
    }
  }

  none
}

fn queue_if_before(edit leads: NearestFirst<Lead>, lead: Lead, box: Bounds) {
  if box.low < leads.origin { leads.push(lead, box) }
}
