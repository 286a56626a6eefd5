// Which rings lie inside which. A ring is named by its index among those that the sweep is given.

const boundary = 0

// `parent` is the ring directly around this one. A hole is inside an odd number of others.
data Place { parent: Int?, is_hole: Bool }

// A ring's place is none until the sweep meets it, which it does for every ring.
pub type Nesting { places: List<Place?> }
  // A hole lies directly in an outer ring.
  claim every entry in @places {
    if entry is some(place) and place.is_hole {
      place.parent is some(parent)
        and 0 <= parent < @places.size
        and @places[parent] is some(around)
        and not around.is_hole
    }
  }

// Loose rings, which the sweep places as it meets them.
pub fn Nesting.unknown(ring_count: Size) -> Nesting {
  Nesting { places: List.filled(ring_count, none) }
}

// A boundary, and then holes that all have to lie directly inside it.
pub fn Nesting.of_polygon(ring_count: Size) -> Nesting {
  Nesting {
    places: List.filled_by(ring_count, ring => {
      is_hole = ring != boundary
      Place { parent: if is_hole { boundary } else { none }, is_hole }
    }),
  }
}

// Puts a ring directly inside `parent`, unless it already has a place.
pub fn Nesting.place_if_new(edit self, ring: Int, parent: Int?) {
  if @places[ring] is not none { return }
  @places[ring] = Place { parent, is_hole: parent is some(around) and not @is_hole(around) }
}

pub fn Nesting.ring_count(self) -> Size { @places.size }

pub fn Nesting.parent(self, ring: Int) -> Int? { @place_of(ring).parent }

pub fn Nesting.is_hole(self, ring: Int) -> Bool { @place_of(ring).is_hole }

// The outer ring of the part that a ring belongs to.
pub fn Nesting.outer_ring(self, ring: Int) -> Int {
  claim @has_outer_ring(result)

  if @is_hole(ring) { @parent(ring) else panic("a hole is inside a ring") } else { ring }
}

pub spec fn Nesting.has_outer_ring(self, ring: Int) -> Bool {
  0 <= ring < @places.size and @places[ring] is some(place) and not place.is_hole
}

pub fn Nesting.outer_ring_count(self) -> Size {
  @places.count(entry => entry is some(place) and not place.is_hole)
}

pub fn Nesting.outer_rings(self) -> List<Int> {
  claim result.size == @outer_ring_count()
  claim every ring in 0..@ring_count() {
    if @has_outer_ring(ring) { result.has(ring) }
  }

  var outer_rings = List<Int>()
  for ring in 0..@ring_count() {
    if @places[ring] is some(place) and not place.is_hole { outer_rings.push(ring) }
  }

  outer_rings
}

fn Nesting.place_of(self, ring: Int) -> Place {
  @places[ring] else panic("a ring is placed as soon as it's met")
}
