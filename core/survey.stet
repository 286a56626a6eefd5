// Finds short bridges. A sight line is always safe, but may be long and graze its hole, which
// forces slivers on both sides of it.

import ./bounds { Bounds, Extent }
import ./box_tree { Area, BoxTree }
import ./geometry { Point, crosses, is_between }
import ./outline { Bridge, Outline }

// A corner, with the far ends of the edge that leaves it and of its bridge, if it has one yet.
data Site { corner: Int, point: Point, edge_end: Point, bridge_end: Point? = none }

// Both trees are over `sites`. One has boxes around their points, and the other around their edges
// and bridges. `site_of` has the index of each corner's site.
pub type Survey { sites: List<Site>, site_of: List<Int>, points: BoxTree, walls: BoxTree }

pub fn Survey.new(outline: Outline) -> Survey {
  var sites = List.filled_by(outline.corners.size, corner => {
    Site {
      corner,
      point: outline.point(corner),
      edge_end: outline.point(outline.corners[corner].next),
    }
  })

  // The search for the nearest site spreads evenly in all directions.
  box_tree.arrange(edit sites, site => site.point, _ => Extent { width: 1.0, height: 1.0 })
  var site_of = List.filled(sites.size, 0)
  for index, site in sites { site_of[site.corner] = index }

  points = BoxTree.new(sites, site => Bounds.of(site.point))
  walls = BoxTree.new(sites, site => Bounds.of(site.point).including(site.edge_end))
  Survey { sites, site_of, points, walls }
}

// Returns the nearest earlier corner that a hole's first corner can see, or none if that can't be
// found by looking at `effort` sites.
pub fn Survey.nearest_landing(self, outline: Outline, hole: Int, effort: Int) -> Int? {
  from = outline.point(hole)
  var effort_left = effort
  found = @points.nearest_before(
    from,
    index => @sites[index].point,
    index => {
      site = @sites[index]
      effort_left -= 1
      effort_left < 0
        or (outline.faces(site.corner, from) and @is_clear(from, site.point, edit effort_left))
    },
  )

  if effort_left < 0 { none } else { @sites[try found].corner }
}

// This is also false if the effort runs out.
fn Survey.is_clear(self, from: Point, to: Point, edit effort_left: Int) -> Bool {
  not @walls.any_in(Area.segment(from, to), index => {
    effort_left -= 1
    effort_left < 0 or @sites[index].blocks(from, to)
  })
}

fn Site.blocks(self, from: Point, to: Point) -> Bool {
  is_between(from, to, @point)
    or crosses(from, to, @point, @edge_end)
    or (@bridge_end is some(end) and crosses(from, to, @point, end))
}

// Keeps later bridges from crossing this one.
pub fn Survey.record(edit self, outline: Outline, bridge: Bridge) {
  index = @site_of[bridge.from]
  end = outline.point(bridge.to)
  @sites[index].bridge_end = end
  @walls.stretch(index, end)
}
