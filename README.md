# earclip
Cuts a polygon with holes into triangles that index your own vertices, and tells you which triangles
share an edge. It joins each hole to the boundary by a bridge, and then snips off ears, always taking
the one whose smallest angle is largest.

Add it to a program with `stet add PATH/TO/earclip shapes/earclip`, and call `triangulate`:

```stet
import shapes/earclip

data Pin { east: Int, north: Int }

fn pin(east: Int, north: Int) -> Pin { Pin { east, north } }

fn main() {
  boundary: List<Pin> = [pin(0, 0), pin(9, 0), pin(9, 9), pin(0, 9)]
  holes: List<List<Pin>> = [[pin(3, 3), pin(6, 3), pin(4, 6)]]
  mesh = earclip.triangulate(boundary, holes, vertex => (vertex.east, vertex.north))

  // Indexes count through the boundary, and then through each hole.
  vertices = boundary + holes.flat_map(hole => hole)
  for number, [a, b, c] in mesh.triangles {
    neighbors = mesh.neighbors[number].filter_map(neighbor => neighbor)
    Console.print("{number}: {vertices[a]}, {vertices[b]}, {vertices[c]}, next to {neighbors}")
  }
}
```

`mesh.triangles[t]` is three indexes, counterclockwise if y points up, and so clockwise on a screen
where it points down. `mesh.neighbors[t][s]` is the triangle across the side that starts at
`mesh.triangles[t][s]`, or none if that side is on the boundary or a hole.

demo/main.stet prints a triangulated fish as SVG:
`stet build demo/main.stet -o tmp/demo && tmp/demo > tmp/fish.svg`.

## What it accepts
- Coordinates can be any Int. Rounding only affects which ear or bridge is preferred.
- Rings can wind either way, and can touch themselves or each other at points.
- Vertices along a straight run are all used, so no crack opens beside a shape that shares them.
- Where several vertices are at one point, as when a ring ends by repeating its start, the first
  stands for them all.

Anything else fails with an `earclip.Problem`, where an edge is named by the vertex it starts from,
and the lower of two comes first:

| Problem | Meaning |
|-|-|
| `flat_boundary`, `flat_hole(hole)` | The ring is empty, or all on one line |
| `edges_cross(a, b)` | Two edges cross |
| `edges_overlap(a, b)` | Two edges share more than a point, as in a spike with no width |
| `misplaced_ring(vertex)` | A hole is outside the boundary or in another hole, or a ring goes around some area backward or twice |

## Speed
A million vertices take up to 8 seconds and up to 400 MB on most of the shapes in bench/main.stet, and
about 20 seconds on a star of thin, random spikes. To time it, run
`stet build bench/main.stet -o tmp/bench && tmp/bench 100000`.

The worst case is quadratic, when many slanted slivers of uneven length are packed side by side. The
benchmark's chart takes a quarter of a second at 100,000 vertices, but half a minute if it's turned by
45 degrees.

## What's proved, and what's tested
**Proved** of `triangulate`, in terms of your own vertices, for every call that returns a mesh:
- Every index is that of one of your vertices, and every triangle winds counterclockwise and isn't
  flat.
- The triangles' areas add up exactly to the boundary's, less the holes'. Part of this rests on the
  checks below.
- If the table gives a side a neighbor, that triangle has the same side running the other way, and
  names the first triangle as its own neighbor there.
- If the table gives a side no neighbor, the side lies along an edge of the boundary or of a hole.
  This rests on the checks too.

The test of which way three points turn is also proved to be exact for all coordinates.

**Checked on every call.** If a bug made either of these false, the call would panic, and not return
a wrong mesh:
- The outline that the first step traces from your rings is made of closed loops, and has exactly the
  polygon's area. The check itself is proved to be exact, and it's proved that bridging and snipping
  then neither lose nor add any area.
- Snipping uses up the whole outline.

**Where the proofs stop.** They don't say that a call returns a mesh, and so don't rule out a wrong
refusal or a panic. Nor do they say that an invalid polygon is refused, and equal areas don't by
themselves rule out an overlap. `triangulate` is generic, and is proved here for Int vertices, and for
the vertex types and `position` functions of the demo and the benchmark. The claims suppose that
`position` only reads its vertex. Your own `stet release` proves the package's inner preconditions
again, which can take half a minute the first time.

**Only tested,** against slow, plain geometry on hand-made and random polygons with holes:
- No triangle overlaps another or a hole, and every point is used.
- Triangles that share an edge are always neighbors, and a side on a ring never has one.
- Of several vertices at one point, only the first is used, even if they're in different rings.
- No bridge crosses an edge or an earlier bridge.
- The best-shaped ear is taken first, with or without holes.
- A polygon is refused exactly when it's invalid, and the ring, edges or vertex that a refusal names
  are really at fault.

All but the bridges and the order of ears are also tested on every ring of five vertices in a 3 by 3
grid.
