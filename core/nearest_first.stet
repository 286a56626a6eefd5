// A queue that gives up its items in order of their distance from one point.

import ./bounds { Bounds }
import ./geometry { Point, squared_distance }

data Entry<T: Plain> { distance: F64, item: T }

pub type NearestFirst<T: Plain> { pub readonly origin: Point, entries: Heap<Entry<T>> }

pub fn NearestFirst.new(origin: Point) -> NearestFirst<T> {
  NearestFirst { origin, entries: Heap() }
}

// An item is as far away as the nearest point of its box.
pub fn NearestFirst.push(edit self, item: T, box: Bounds) {
  distance = squared_distance(@origin, box.nearest_to(@origin))
  @entries.push(Entry { distance, item }, is_nearer)
}

pub fn NearestFirst.pop(edit self) -> T? { @entries.pop(is_nearer)?.item }

fn is_nearer<T: Plain>(a: Entry<T>, b: Entry<T>) -> Bool { a.distance < b.distance }
