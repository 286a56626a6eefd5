// Why clipping keeps the two edges of each cut, as they move from the outline to the triangles.

part of ears

proof fn bypass_keeps_pairs(sides: [Edge], edges: [Edge], previous: Int, ear: Int, cut: Int) {
  require 0 <= previous < edges.size, 0 <= ear < edges.size, previous != ear
  require 0 <= cut, are_paired(sides + edges, cut)

  spec base = Edge { from: edges[previous].from, to: edges[ear].to, cut }
  claim are_paired(
    sides
      + [edges[previous], edges[ear], base.reversed()]
      + edges.with_item_at(previous, base).with_item_at(ear, edges[ear].retired()),
    cut + 1,
  )
}

proof fn removal_keeps_pairs(sides: [Edge], edges: [Edge], a: Int, b: Int, c: Int, cut_count: Int) {
  require 0 <= a < edges.size, 0 <= b < edges.size, 0 <= c < edges.size, a != b, b != c, c != a
  require are_paired(sides + edges, cut_count)
  claim are_paired(
    sides
      + [edges[a], edges[b], edges[c]]
      + edges
        .with_item_at(a, edges[a].retired())
        .with_item_at(b, edges[b].retired())
        .with_item_at(c, edges[c].retired()),
    cut_count,
  )
}

// Once the outline is used up, both edges of each cut are sides of triangles.
proof fn pairs_end_up_matched(sides: [Edge], edges: [Edge], cut_count: Int) {
  require are_paired(sides + edges, cut_count)
  require every edge in edges { edge.from == edge.to }, every side in sides { side.from != side.to }
  claim are_matched(sides)
}
