# earclip
Cuts a polygon with holes into triangles that index your own vertices, and tells you which triangles
share an edge. It joins each hole to the boundary by a bridge, and then snips off ears, always taking
the one whose smallest angle is largest. It can also fill a whole shape from loose rings, such as a
glyph or a map, and work out which of them are holes.

Add it to a program with `stet add PATH/TO/earclip shapes/earclip`, and call `triangulate`:

```stet
import shapes/earclip

data Pin { east: Int, north: Int }

fn pin(east: Int, north: Int) -> Pin { Pin { east, north } }

fn main() {
  boundary: List<Pin> = [pin(0, 0), pin(9, 0), pin(9, 9), pin(0, 9)]
  holes: List<List<Pin>> = [[pin(3, 3), pin(6, 3), pin(4, 6)]]
  mesh = earclip.triangulate(boundary, holes, vertex => (vertex.east, vertex.north))

  // Indexes count through the boundary, and then through each hole.
  vertices = boundary + holes.flat_map(hole => hole)
  for number, [a, b, c] in mesh.triangles {
    neighbors = mesh.neighbors[number].filter_map(neighbor => neighbor)
    Console.print("{number}: {vertices[a]}, {vertices[b]}, {vertices[c]}, next to {neighbors}")
  }
}
```

`mesh.triangles[t]` is three indexes, counterclockwise if y points up, and so clockwise on a screen
where it points down. `mesh.neighbors[t][s]` is the triangle across the side that starts at
`mesh.triangles[t][s]`, or none if that side is on the boundary or a hole.

demo/main.stet prints a triangulated fish as SVG:
`stet build demo/main.stet -o tmp/demo && tmp/demo > tmp/fish.svg`.

## Loose rings
`triangulate_shape` takes one list of rings, in any order, and fills what lies inside an odd number of
them. A ring that's inside an even number of others is an outer ring. Any other is a hole of the ring
directly around it. An outer ring, less its holes, is a *part*.

```stet
import shapes/earclip

fn square(low: Int, high: Int) -> List<(Int, Int)> {
  [(low, low), (high, low), (high, high), (low, high)]
}

fn main() {
  // An island, its lake and the shore. Indexes count through the rings as they're given.
  shape = earclip.triangulate_shape([square(4, 6), square(2, 8), square(0, 10)], spot => spot)
  for part in shape.parts {
    triangles = shape.mesh.triangles[part.start..part.end]
    Console.print("ring {part.outer_ring}, less {part.holes}, has {triangles.size} triangles")
    if part.in_hole is some(lake) { Console.print("  and is an island in ring {lake}") }
  }
}
```

Rings are named by their index in your list. The parts are in the order of their outer rings, each
part's holes are in ascending order, and the ranges follow one another through the whole mesh.
Triangles of different parts are never neighbors. No rings give no triangles and no parts. A boundary
and then its holes give the same mesh as they do from `triangulate`.

A ring that has one or more vertices, all at one point, is passed over, since fonts have such stray
contours. You get what the other rings would get alone, except that rings and vertices still count
through your whole list. Wherever it lies, it's in no part, touches nothing, and is never a corner or
named in a refusal. `triangulate` still refuses a boundary or a hole of one point.

## Leaving out straight runs
An outline that's traced from a bitmap has a vertex at every pixel, and each one costs a triangle. Pass
`skip_straight_runs: true` to either call, and it leaves out the points that only mark a place along a
straight run.

```stet
import shapes/earclip

fn main() {
  bar: List<(Int, Int)> = [(0, 0), (1, 0), (2, 0), (2, 1), (1, 1), (0, 1)]

  // Two triangles, and not four. They use vertices 0, 2, 3 and 5.
  mesh = earclip.triangulate(bar, [], spot => spot, skip_straight_runs: true)
  shape = earclip.triangulate_shape([bar], spot => spot, skip_straight_runs: true)
  Console.print("{mesh.triangles} and {shape.mesh.triangles}")
}
```

**This can open a crack beside a shape from another call.** If that shape has a corner at a point that
this one left out, rounding can leave a hairline between them when they're drawn. So keep it off for
shapes that must meet others.

A vertex is on a straight run if its ring goes on through it in exactly the same direction, so the
slightest bend is a turn. A point that's repeated in a row counts once, and a ring wraps around. A point
is still used if another ring touches it, or its own ring comes back to it, so no crack opens within one
call. Indexes still count through all your vertices, and refusals are the same either way.

## What it accepts
- Coordinates can be any Int. Rounding only affects which ear or bridge is preferred.
- Rings can wind either way, and can touch themselves or each other at points. A pocket that a ring
  closes off by touching itself is outside that ring.
- A vertex in the middle of another ring's edge is a corner on both sides, even of different parts.
- Unless you ask to skip them, vertices along a straight run are all used, so no crack opens beside a
  shape that shares them.
- Where several vertices are at one point, as when a ring ends by repeating its start, the first
  stands for them all.

Anything else fails with an `earclip.Problem`, where an edge is named by the vertex it starts from,
and the lower of two comes first:

| Problem | Meaning |
|-|-|
| `flat_boundary`, `flat_hole(hole)` | The ring is empty, or all on one line |
| `edges_cross(a, b)` | Two edges cross |
| `edges_overlap(a, b)` | Two edges share more than a point, as in a spike with no width |
| `misplaced_ring(vertex)` | A hole is outside the boundary or in another hole, or a ring goes around some area backward or twice |

`triangulate_shape` fails with an `earclip.ShapeProblem` instead:

| ShapeProblem | Meaning |
|-|-|
| `flat_ring(ring)` | This is the first ring that's empty, or has different points all on one line |
| `edges_cross(a, b)`, `edges_overlap(a, b)` | As above, in one part or between two |
| `misplaced_ring(vertex)` | A ring through that point goes around some area backward or twice, or lies partly inside another ring and partly outside it |

**In both calls, `misplaced_ring`'s vertex gives the place of the fault, and may belong to another ring
that touches there.** It's the first of your vertices at that point. The boundary (0,0) (2,0) (4,0) (4,4)
(0,4) with the stray hole (2,0) (3,-2) (4,-2) is refused at vertex 1, which is the boundary's. So don't
drop a ring just because it has that vertex, and look at each ring that goes through the point.

## Speed
A million vertices take up to about 10 seconds and up to 400 MB on most of the shapes in bench/polygons.stet, and
about 20 seconds on a star of thin, random spikes. To time it, run
`stet build bench/polygons.stet -o tmp/polygons && tmp/polygons 100000`.

As loose rings, 100,000 squares in a grid, or 50,000 one inside the next, take well under a second. To
time them, run `stet build bench/loose_rings.stet -o tmp/loose_rings && tmp/loose_rings nested 50000`.

With `skip_straight_runs`, a traced square of a million vertices takes about a quarter of a second. To
time it, run `stet build bench/straight_runs.stet -o tmp/straight_runs && tmp/straight_runs 250000`.

Steps along a slant, upright bar charts and square spirals take time about in proportion to their size,
which is 1 to 3 seconds for a million vertices. To time one by both calls, run
`stet build bench/right_angles.stet -o tmp/right_angles && tmp/right_angles square_spiral`.

**The worst case is quadratic.** It comes when many long, thin, slanted triangles each pass close to many
inward corners of the same polygon or part, whether their lengths are equal or not. These are the slow
kinds that we know of, at 100,000 vertices:

| Shape | Slanted | Level or upright |
|-|-|-|
| Packed slivers that pass the ends of others, as in the benchmark's chart | 30 s | 0.25 s |
| A very thin blade with one finely divided edge that curves slightly inward, which is cut into a fan of slivers | 17 s | 0.15 s |

That blade is quadratic with steps along its curve too. The star's time also grows faster than its size.
But slivers whose inward corners are in straight rows are quick at a slant: turned by 45 degrees, a comb
of 25,000 equal teeth or a plate with 25,000 equal slots takes under half a second.

Packed, long, thin holes whose ends are scattered are slow to bridge, though that time grows about in
proportion. 25,000 of them take 2 to 3 seconds upright. Slanted, their ears are slow too, and the time
grows faster: 25,000 take 6 seconds, and 200,000 take 70.

## What's proved, and what's tested
**Proved** of both calls whenever they return a mesh, with or without `skip_straight_runs`. The proofs
rely on the checks that are listed next.
- Every index is that of one of your vertices, and every triangle winds counterclockwise and isn't
  flat.
- If the table gives a side a neighbor, that triangle has the same side running the other way, and
  names the first triangle as its own neighbor there.
- If the table gives a side no neighbor, the side lies along an edge of one of your rings. With
  `skip_straight_runs`, it may lie along several edges that are in line, with no gap between them.
- For `triangulate`, the triangles' areas add up exactly to the boundary's, less the holes'.
- For `triangulate_shape`, every ring is listed in some part, unless it's all at one point, and the
  parts' ranges follow one another from the first triangle to the last.

The test of which way three points turn is also proved to be exact for all coordinates.

**Checked on every call.** If a bug made any of these false, the call would panic, and not return
a wrong mesh:
- Before any cutting, your rings are traced into an outline, which has to be made of closed loops. For
  `triangulate`, it also has to have exactly the polygon's area. The check itself is proved to be exact,
  and it's proved that bridging and snipping then neither lose nor add any area.
- Snipping uses up the whole outline.
- For `triangulate_shape`, the areas in each part's range add up exactly to that of the outer ring
  that it names, less those of the holes that it names. This check is proved to be exact too.

**Where the proofs stop.** They don't say that a call returns a mesh, and so don't rule out a wrong
refusal or a panic. Nor do they say that invalid rings are refused, and equal areas don't by
themselves rule out an overlap.

The rules are proved for a few sample types of vertex, such as those of the demo and the benchmarks.
Your own type runs the same code, but the rules aren't proved again for it. They also suppose that
`position`, the function that gives a vertex's x and y, only reads that vertex. Your own `stet release`
does repeat some of the package's inner proofs, which can take half a minute the first time.

**Only tested,** against slow, plain geometry on hand-made and random polygons and shapes:
- The triangles cover just what they should, none overlaps another, and every point is used, apart from
  those that are skipped.
- `skip_straight_runs` leaves out all the points that only mark a run, and no others. The triangles are
  those that the rings would get without those points, and a refusal doesn't change.
- Triangles that share an edge are always neighbors, and a side on a ring never has one.
- Of several vertices at one point, only the first is used, even if they're in different rings.
- No bridge crosses an edge or an earlier bridge.
- The best-shaped ear is taken first within each part, with or without holes.
- Rings are refused exactly when they're invalid, and the ring or edges that a refusal names are really
  at fault. A vertex that it names is at the place of the fault.
- Loose rings are nested rightly, so each part has the right outer ring and holes, in order, and lies
  in the right hole. Its range fills it alone, and has no neighbor in another part.
- Reordering or reversing loose rings changes neither what's filled nor whether they're refused.
- Adding a one-point ring among loose rings changes nothing in a shape or a refusal but the numbering.
- Both calls give the same mesh for a boundary and its holes.

For `triangulate`, all but the bridges and the order of ears are also tested on every ring of five
vertices in a 3 by 3 grid.

Speed is only tested too, by timing the large shapes, and by counting the points that ears are checked
against in random steps, bars, teeth and spirals.
