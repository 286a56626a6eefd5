// Says what loose rings should mean, by the same plain geometry, and without a sweep.

import ./plain { Ring, numbers_of, regions_of }

pub fn is_shape(rings: [Ring]) -> Bool { rings_around(rings) is not none }

// Lists, for each ring, all the others that it lies inside. Returns none if there's no such shape.
pub fn rings_around(rings: [Ring]) -> List<List<Int>>? {
  regions = try regions_of(rings)
  numbers = numbers_of(rings)
  around = numbers.map(ring => {
    inside = regions.filter(region => region.has(ring))
    numbers.filter(other => other != ring and inside.all(region => region.has(other)))
  })

  // Of two rings that share any area, one has to lie inside the other.
  are_nested = regions.all(region => {
    region.all(a => region.all(b => a == b or around[a].has(b) or around[b].has(a)))
  })

  if are_nested { around } else { none }
}

// The ring directly around one is inside all the others that are around it.
pub fn parent_of(ring: Int, around: [List<Int>]) -> Int? {
  around[ring].max_by(other => around[other].size)
}
