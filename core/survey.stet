// Finds short bridges. A sight line is always safe, but may be long and graze its hole, which
// forces slivers on both sides of it.

import ./bounds { Bounds, Extent }
import ./box_tree { Area, BoxTree }
import ./geometry { Point, crosses, is_between }
import ./outline { Bridge, Outline }

// A corner, with the far ends of the edge that leaves it and of its bridge, if it has one yet.
data Site { corner: Int, point: Point, edge_end: Point, bridge_end: Point? = none }

// Both trees are over `sites`. One has boxes around their points, and the other around their edges
// and bridges. `by_corner` has the indexes of the sites, in the order of their corners.
pub type Survey { sites: List<Site>, by_corner: List<Int>, points: BoxTree, walls: BoxTree }

// Surveys the corners of one part. No other part can be in a bridge's way, unless this one is too.
pub fn Survey.new(outline: Outline, corners: [Int]) -> Survey {
  var sites = corners.map(corner => {
    Site {
      corner,
      point: outline.point(corner),
      edge_end: outline.point(outline.corners[corner].next),
    }
  })

  // The search for the nearest site spreads evenly in all directions.
  box_tree.arrange(edit sites, site => site.point, _ => Extent { width: 1.0, height: 1.0 })
  var by_corner = List.filled_by(sites.size, index => index)
  by_corner.sort_by_int(index => sites[index].corner)

  points = BoxTree.new(sites, site => Bounds.of(site.point))
  walls = BoxTree.new(sites, site => Bounds.of(site.point).including(site.edge_end))
  Survey { sites, by_corner, points, walls }
}

// Returns the nearest earlier corner that a hole's first corner can see, or none if that can't be
// found by looking at `effort` sites.
pub fn Survey.nearest_landing(self, outline: Outline, hole: Int, effort: Int) -> Int? {
  from = outline.point(hole)
  var effort_left = effort
  found = @points.nearest_before(
    from,
    index => @sites[index].point,
    index => {
      site = @sites[index]
      effort_left -= 1
      effort_left < 0
        or (outline.faces(site.corner, from) and @is_clear(from, site.point, edit effort_left))
    },
  )

  if effort_left < 0 { none } else { @sites[try found].corner }
}

// This is also false if the effort runs out.
fn Survey.is_clear(self, from: Point, to: Point, edit effort_left: Int) -> Bool {
  not @walls.any_in(Area.segment(from, to), index => {
    effort_left -= 1
    effort_left < 0 or @sites[index].blocks(from, to)
  })
}

fn Site.blocks(self, from: Point, to: Point) -> Bool {
  is_between(from, to, @point)
    or crosses(from, to, @point, @edge_end)
    or (@bridge_end is some(end) and crosses(from, to, @point, end))
}

// Keeps later bridges from crossing this one.
pub fn Survey.record(edit self, outline: Outline, bridge: Bridge) {
  index = @by_corner[@by_corner.partition_point(site => @sites[site].corner < bridge.from)]
  end = outline.point(bridge.to)
  @sites[index].bridge_end = end
  @walls.stretch(index, end)
}
