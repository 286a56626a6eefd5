// Joins each hole to the loop around it by a bridge, which the outline walks over and back.
//
// Every bridge goes left from the leftmost corner of a hole, and holes are taken from left to
// right. So a bridge always lands on a loop that's already joined to the boundary.

import ./edges { adds_only_cuts, are_paired, cut_has_no_area, new_cut_keeps_pairs }
import ./geometry { Point }
import ./outline { Bridge, Outline }
import ./survey { Survey }

// How many sites the search for a short bridge may look at, beyond its hole's share of the
// part's corners, before it settles for the sight line. This keeps a maze of walls from taking
// quadratic time, and never decides whether a polygon can be filled.
const spare_effort = 1_000

// Returns a bridge for each loop that's a hole, which is so if a sight line leaves its first
// corner. Each part's corners have to be in ascending order.
pub fn choose(
  outline: Outline,
  sight_lines: [Bridge],
  corners_by_part: [List<Int>],
) -> List<Bridge> {
  is_first = first_corners(outline)
  needed = sight_lines.filter(bridge => is_first[bridge.from])
  if needed.is_empty() { return needed }
  corners_by_part.flat_map(corners => {
    bridges =
      corners.filter_map(corner => if is_first[corner] { leaving(corner, needed) } else { none })
    if bridges.is_empty() { return bridges }
    shorten(outline, corners, bridges, spare_effort + corners.size / bridges.size)
  })
}

// The sight lines have to be in the order of the corners that they leave.
fn leaving(corner: Int, sight_lines: [Bridge]) -> Bridge? {
  found = try sight_lines.get(sight_lines.partition_point(line => line.from < corner))
  if found.from == corner { found } else { none }
}

fn shorten(
  outline: Outline,
  corners: [Int],
  take bridges: List<Bridge>,
  effort: Int,
) -> List<Bridge> {
  var survey = Survey.new(outline, corners)
  for edit bridge in bridges {
    if survey.nearest_landing(outline, bridge.from, effort) is some(corner) { bridge.to = corner }
    survey.record(outline, bridge)
  }

  bridges
}

fn first_corners(outline: Outline) -> List<Bool> {
  var is_first = List.filled(outline.corners.size, true)
  for first in 0..outline.corners.size {
    if not is_first[first] { continue }
    var corner = outline.corners[first].next
    while corner != first {
      is_first[corner] = false
      corner = outline.corners[corner].next
    }
  }

  is_first
}

// Splices in the bridges. Each one is a cut, whose number is its index.
pub fn build(edit outline: Outline, bridges: [Bridge]) {
  proved require outline.is_linked() and outline.has_no_cuts()
  claim outline.points == old outline.points and outline.is_linked()
  claim outline.area() == (old outline).area()
  claim are_paired(outline.edges(), bridges.size)
  claim adds_only_cuts(outline.edges(), (old outline).edges())

  // A bridge splits the corner at each of its ends. This lists the pieces that came off each one.
  var pieces = Map<Int, List<Int>>()
  for cut, bridge in bridges {
    invariant outline.points == old outline.points and outline.is_linked()
    invariant outline.area() == (old outline).area()
    invariant are_paired(outline.edges(), cut)
    invariant adds_only_cuts(outline.edges(), (old outline).edges())

    hole = outline.point(bridge.from)
    landing = if outline.faces(bridge.to, hole) {
      bridge.to
    } else {
      piece_facing(outline, pieces.get_or_insert(bridge.to, []), hole)
    }

    spec from = outline.corners[bridge.from].vertex
    spec to = outline.corners[landing].vertex
    proof new_cut_keeps_pairs(outline.edges(), from, to, cut)  // This keeps the search short.
    proof cut_has_no_area(outline.edges(), from, to, cut, outline.points)  // So does this.
    (hole_piece, landing_piece) = outline.splice(bridge.from, landing, cut)
    pieces.get_or_insert(bridge.from, []).push(hole_piece)
    pieces.get_or_insert(bridge.to, []).push(landing_piece)
  }
}

fn piece_facing(outline: Outline, pieces: [Int], point: Point) -> Int {
  pieces.first_where(piece => outline.faces(piece, point)) else panic("a bridge lands in a corner")
}
