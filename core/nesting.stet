// Which rings lie inside which.

import ./rings { boundary }

// `parent` is the ring directly around this one. A hole is inside an odd number of others.
data Place { parent: Int?, is_hole: Bool }

pub type Nesting { places: List<Place> }

// A boundary, and then holes that all have to lie directly inside it.
pub fn Nesting.of_polygon(ring_count: Size) -> Nesting {
  Nesting {
    places: List.filled_by(ring_count, ring => {
      is_hole = ring != boundary
      Place { parent: if is_hole { boundary } else { none }, is_hole }
    }),
  }
}

pub fn Nesting.parent(self, ring: Int) -> Int? { @places[ring].parent }

pub fn Nesting.is_hole(self, ring: Int) -> Bool { @places[ring].is_hole }
