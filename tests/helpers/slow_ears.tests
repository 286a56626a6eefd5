// Judges the order of a mesh's triangles, by snipping them off the polygon's outline once more.

import earclip { Mesh }
import ./slow_geometry { Ring, Spot, cross_product, dot_product }

// `index` is the place of the ear's tip in the loop with that `number`.
data Ear { triangle: [Spot; 3], number: Int, index: Int }

// Whether each triangle is an ear of what's left of the loops, and no other ear there has a larger
// smallest angle. The loops have what's to be filled on their left, and may touch themselves.
pub fn snips_best_ears(mesh: Mesh, spots: [Spot], take loops: List<Ring>) -> Bool {
  for [a, b, c] in mesh.triangles {
    ears = ears_of(loops)
    taken =
      ears.first_where(ear => ear.triangle == [spots[a], spots[b], spots[c]]) else return false
    if ears.any(ear => smallest_angle(ear.triangle) > smallest_angle(taken.triangle) + 1e-12) {
      return false
    }

    _ = loops[taken.number].remove(taken.index)
    loops.retain(ring => ring.size > 2)
  }

  loops.is_empty()
}

fn ears_of(loops: [Ring]) -> List<Ear> {
  var ears = List<Ear>()
  for number, ring in loops {
    for index, tip in ring {
      triangle = [ring[(index + ring.size - 1) % ring.size], tip, ring[(index + 1) % ring.size]]
      if is_ear(triangle, ring) { ears.push(Ear { triangle, number, index }) }
    }
  }

  ears
}

fn is_ear(triangle: [Spot; 3], ring: [Spot]) -> Bool {
  [a, b, c] = triangle
  cross_product(a, b, c) > 0 and ring.all(spot => {
    triangle.has(spot)
      or cross_product(a, b, spot) < 0
      or cross_product(b, c, spot) < 0
      or cross_product(c, a, spot) < 0
  })
}

fn smallest_angle(triangle: [Spot; 3]) -> F64 {
  [a, b, c] = triangle
  min(angle(a, b, c), min(angle(b, c, a), angle(c, a, b)))
}

fn angle(at: Spot, from: Spot, to: Spot) -> F64 {
  F64(cross_product(at, from, to)).atan2(F64(dot_product(at, from, to)))
}
