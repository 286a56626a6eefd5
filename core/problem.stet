// Why a polygon is refused. No set of triangles could match any of these.

// An edge is named by the index of the vertex that it starts from, and the lower of two comes
// first.
pub type Problem =
  // The boundary's vertices are all on one line, or there are none.
  | flat_boundary
  // The same, for the hole that has this index in the list of holes.
  | flat_hole(Int)
  | edges_cross(Int, Int)
  // Two edges share more than a point, as the sides of a spike with no width do.
  | edges_overlap(Int, Int)
  // At this vertex, a hole is outside the boundary or in another hole, or a ring goes around some
  // area backward or twice.
  | misplaced_ring(Int)

pub Problem is Shown {
  fn text(self) -> Text {
    match self {
      :flat_boundary => "the boundary has no area"
      :flat_hole(hole) => "hole {hole} has no area"
      :edges_cross(a, b) => "the edges that start at vertices {a} and {b} cross"
      :edges_overlap(a, b) => "the edges that start at vertices {a} and {b} overlap"
      :misplaced_ring(vertex) =>
        "at vertex {vertex}, a ring is on the wrong side of itself or another"
    }
  }
}
