// Why a polygon or a shape is refused. No set of triangles could match any of these.

// An edge is named by the index of the vertex that it starts from, and the lower of two comes
// first.
pub type Problem =
  // The boundary's vertices are all on one line, or there are none.
  | flat_boundary
  // The same, for the hole that has this index in the list of holes.
  | flat_hole(Int)
  | edges_cross(Int, Int)
  // Two edges share more than a point, as the sides of a spike with no width do.
  | edges_overlap(Int, Int)
  // At this vertex's point, a hole is outside the boundary or in another hole, or a ring goes
  // around some area backward or twice. The vertex may belong to another ring that touches there.
  | misplaced_ring(Int)

pub Problem is Shown {
  fn text(self) -> Text {
    match self {
      :flat_boundary => "the boundary has no area"
      :flat_hole(hole) => "hole {hole} has no area"
      :edges_cross(a, b) => ShapeProblem.edges_cross(a, b).text()
      :edges_overlap(a, b) => ShapeProblem.edges_overlap(a, b).text()
      :misplaced_ring(vertex) => ShapeProblem.misplaced_ring(vertex).text()
    }
  }
}

// The same for loose rings. It's a type of its own so that neither call has a case that its callers
// must handle and can never get.
pub type ShapeProblem =
  // The ring that has this index is empty, or has different points that are all on one line.
  | flat_ring(Int)
  | edges_cross(Int, Int)
  | edges_overlap(Int, Int)
  // A ring through this vertex's point goes around some area backward or twice, or lies partly
  // inside another ring and partly outside it. Here too, the vertex may be a good ring's.
  | misplaced_ring(Int)

pub ShapeProblem is Shown {
  fn text(self) -> Text {
    match self {
      :flat_ring(ring) => "ring {ring} has no area"
      :edges_cross(a, b) => "the edges that start at vertices {a} and {b} cross"
      :edges_overlap(a, b) => "the edges that start at vertices {a} and {b} overlap"
      :misplaced_ring(vertex) =>
        "at vertex {vertex}, a ring is on the wrong side of itself or another"
    }
  }
}

// The same fault, where the rings are a boundary and then its holes.
pub fn ShapeProblem.in_polygon(self) -> Problem {
  match self {
    :flat_ring(0) => :flat_boundary
    :flat_ring(ring) => :flat_hole(ring - 1)
    :edges_cross(a, b) => :edges_cross(a, b)
    :edges_overlap(a, b) => :edges_overlap(a, b)
    :misplaced_ring(vertex) => :misplaced_ring(vertex)
  }
}
