// Terms for proofs about the outline's edges, each of which ends up as the side of a triangle.

import ./area
import ./geometry { Point }

// `from` and `to` are vertices. An edge that lies on no cut is one of the polygon's own.
pub spec data Edge { from: Int, to: Int, cut: Int? }

pub spec fn Edge.area(self, points: [Point]) -> Int {
  from = points.get(@from) else return 0
  to = points.get(@to) else return 0
  area.of_edge(from, to)
}

pub spec fn Edge.reversed(self) -> Edge { Edge { from: @to, to: @from, cut: @cut } }

pub spec fn Edge.retired(self) -> Edge { Edge { from: @from, to: @from, cut: none } }

// The two sides of a cut.
pub spec fn both_ways(from: Int, to: Int, cut: Int) -> List<Edge> {
  [Edge { from, to, cut }, Edge { from: to, to: from, cut }]
}

// Whether each cut has exactly two of these edges, which run opposite ways.
pub spec fn are_paired(edges: [Edge], cut_count: Int) -> Bool {
  opaque

  (every edge in edges {
    if edge.cut is some(cut) { 0 <= cut < cut_count }
  })
    and (every cut in 0..cut_count { count_on(edges, cut) == 2 })
    and every edge: Edge {
      edge.cut is none or edges.count_of(edge) == edges.count_of(edge.reversed())
    }
}

pub proof fn new_cut_keeps_pairs(edges: [Edge], from: Int, to: Int, cut: Int) {
  require cut >= 0, are_paired(edges, cut)
  claim are_paired(edges + both_ways(from, to, cut), cut + 1)
}

pub proof fn cut_has_no_area(edges: [Edge], from: Int, to: Int, cut: Int, points: [Point]) {
  claim (edges + both_ways(from, to, cut)).sum(edge => edge.area(points))
    == edges.sum(edge => edge.area(points))
}

pub spec fn count_on(edges: [Edge], cut: Int) -> Int { edges.count(edge => edge.cut == cut) }

pub spec fn sides_of(vertices: [Int; 3], cuts: [Int?; 3]) -> List<Edge> {
  [
    Edge { from: vertices[0], to: vertices[1], cut: cuts[0] },
    Edge { from: vertices[1], to: vertices[2], cut: cuts[1] },
    Edge { from: vertices[2], to: vertices[0], cut: cuts[2] },
  ]
}

// Whether each side that's on a cut has a twin that runs the other way, and shares it with no
// other.
pub spec fn are_matched(sides: [Edge]) -> Bool {
  every edge in sides {
    if edge.cut is some(cut) {
      edge.from != edge.to and sides.has(edge.reversed()) and count_on(sides, cut) <= 2
    }
  }
}

// Whether each of these edges that's on no cut was there originally, or else is retired.
pub spec fn adds_only_cuts(edges: [Edge], original: [Edge]) -> Bool {
  every edge in edges {
    edge.cut is not none or edge.from == edge.to or original.has(edge)
  }
}
