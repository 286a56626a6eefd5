# earclip
Graphics hardware draws only triangles, so a filled shape, such as a letter or a lake on a map, has to
be cut into triangles before it can be drawn. This Stet package does the cutting. You give it the points
around a shape and around any holes, with whole-number coordinates, and it returns triangles that fill
the shape exactly. Their corners are your own points, and it also tells you which triangles share an
edge.

## A first example
Run these commands in the folder that holds this package, which is taken to be named `earclip`. They
make a new program, and add the package to it.

```sh
stet new garden tool empty
cd garden
stet add ../earclip shapes/earclip
```

Replace src/main.stet with this program, which cuts up a square lawn that has a triangular pond in it.

```stet
import shapes/earclip

data Pin { east: Int, north: Int }

fn pin(east: Int, north: Int) -> Pin { Pin { east, north } }

fn main() {
  lawn: List<Pin> = [pin(0, 0), pin(9, 0), pin(9, 9), pin(0, 9)]  // These are vertices 0 to 3.
  pond: List<Pin> = [pin(3, 3), pin(6, 3), pin(4, 6)]             // These are vertices 4 to 6.
  mesh = earclip.triangulate(lawn, [pond], vertex => (vertex.east, vertex.north))

  for number, corners in mesh.triangles {
    neighbors = mesh.neighbors[number].filter_map(neighbor => neighbor)
    Console.print("triangle {number} has vertices {corners}, and is next to {neighbors}")
  }
}
```

Then `stet run` prints:

```text
triangle 0 has vertices [4, 0, 1], and is next to [1, 5]
triangle 1 has vertices [3, 0, 4], and is next to [0, 2]
triangle 2 has vertices [3, 4, 6], and is next to [1, 3]
triangle 3 has vertices [2, 3, 6], and is next to [2, 4]
triangle 4 has vertices [1, 2, 6], and is next to [3, 6]
triangle 5 has vertices [5, 4, 1], and is next to [0, 6]
triangle 6 has vertices [1, 6, 5], and is next to [4, 5]
```

`triangulate` takes a boundary, a list of holes, and a function that gives a vertex's x and y, so your
vertices can be of any type. The boundary and each hole is a *ring*, which is a list of vertices whose
last is joined to its first. Vertices are numbered from 0 through the boundary, and then on through each
hole.

`mesh.triangles[t]` is the numbers of three vertices. They go counterclockwise if y points up, and so
clockwise on a screen where it points down. `mesh.neighbors[t][s]` is the triangle across the side that
starts at `mesh.triangles[t][s]`, or none if that side is on the boundary or a hole.

To see a picture, run this in the package's own folder, and open tmp/fish.svg in a browser.

```sh
stet build demo/main.stet -o tmp/demo && tmp/demo > tmp/fish.svg
```

## Loose rings
A font or a map often gives you rings without saying which of them are holes. `triangulate_shape` takes
one list of such rings, in any order, and fills what lies inside an odd number of them. A ring that's
inside an even number of others is an outer ring. Any other is a hole of the ring directly around it. An
outer ring, less its holes, is a *part*.

```stet
import shapes/earclip

fn square(low: Int, high: Int) -> List<(Int, Int)> {
  [(low, low), (high, low), (high, high), (low, high)]
}

fn main() {
  // An island, its lake and the shore. Indexes count through the rings as they're given.
  shape = earclip.triangulate_shape([square(4, 6), square(2, 8), square(0, 10)], spot => spot)
  for part in shape.parts {
    triangles = shape.mesh.triangles[part.start..part.end]
    Console.print("ring {part.outer_ring}, less {part.holes}, has {triangles.size} triangles")
    if part.in_hole is some(lake) { Console.print("  and is an island in ring {lake}") }
  }
}
```

This prints:

```text
ring 0, less [], has 2 triangles
  and is an island in ring 1
ring 2, less [1], has 8 triangles
```

Rings are named by their index in your list. The parts are in the order of their outer rings, each
part's holes are in ascending order, and the ranges follow one another through the whole mesh.
Triangles of different parts are never neighbors. No rings give no triangles and no parts. A boundary
and then its holes give the same mesh as they do from `triangulate`.

A ring that has one or more vertices, all at one point, is passed over, since fonts have such stray
contours. You get what the other rings would get alone, except that rings and vertices still count
through your whole list. Wherever it lies, it's in no part, touches nothing, and is never a corner or
named in a refusal. `triangulate` still refuses a boundary or a hole of one point.

## Leaving out straight runs
An outline that's traced from a bitmap has a vertex at every pixel, and each one costs a triangle. Pass
`skip_straight_runs: true` to either call, and it leaves out the points that only mark a place along a
straight run.

```stet
import shapes/earclip

fn main() {
  bar: List<(Int, Int)> = [(0, 0), (1, 0), (2, 0), (2, 1), (1, 1), (0, 1)]

  // Each call gives two triangles, and not four.
  mesh = earclip.triangulate(bar, [], spot => spot, skip_straight_runs: true)
  shape = earclip.triangulate_shape([bar], spot => spot, skip_straight_runs: true)
  Console.print("{mesh.triangles} and {shape.mesh.triangles}")
}
```

This prints `[[5, 0, 2], [2, 3, 5]] and [[5, 0, 2], [2, 3, 5]]`.

**Skipping runs can open a crack beside a shape from another call.** If that shape has a corner at a
point that this one left out, rounding can leave a hairline between them when they're drawn. So keep it
off for shapes that must meet others.

A vertex is on a straight run if its ring goes on through it in exactly the same direction, so the
slightest bend is a turn. A point that's repeated in a row counts once, and a ring wraps around. A point
is still used if another ring touches it, or its own ring comes back to it, so no crack opens within one
call. Indexes still count through all your vertices, and refusals are the same either way.

## What it accepts
- Coordinates can be any Int. Rounding only affects which of several valid cuts is preferred.
- Rings can wind either way, and can touch themselves or each other at points. A pocket that a ring
  closes off by touching itself is outside that ring.
- A vertex in the middle of another ring's edge is a corner on both sides, even of different parts.
- Unless you ask to skip them, vertices along a straight run are all used, so no crack opens beside a
  shape that shares them.
- Where several vertices are at one point, as when a ring ends by repeating its start, the first
  stands for them all.

Anything else fails with an `earclip.Problem`, where an edge is named by the vertex it starts from,
and the lower of two comes first:

| Problem | Meaning |
|-|-|
| `flat_boundary`, `flat_hole(hole)` | The ring is empty, or all on one line |
| `edges_cross(a, b)` | Two edges cross |
| `edges_overlap(a, b)` | Two edges share more than a point, as in a spike with no width |
| `misplaced_ring(vertex)` | A hole is outside the boundary or in another hole, or a ring goes around some area backward or twice |

`triangulate_shape` fails with an `earclip.ShapeProblem` instead:

| ShapeProblem | Meaning |
|-|-|
| `flat_ring(ring)` | This is the first ring that's empty, or has different points all on one line |
| `edges_cross(a, b)`, `edges_overlap(a, b)` | As above, in one part or between two |
| `misplaced_ring(vertex)` | A ring through that point goes around some area backward or twice, or lies partly inside another ring and partly outside it |

Rings can't share a stretch of edge, so regions of a map that share a border need a call each.

**In both calls, `misplaced_ring`'s vertex gives the place of the fault, and may belong to another ring
that touches there.** It's the first of your vertices at that point. The boundary (0,0) (2,0) (4,0) (4,4)
(0,4) with the stray hole (2,0) (3,-2) (4,-2) is refused at vertex 1, which is the boundary's. So don't
drop a ring just because it has that vertex, and look at each ring that goes through the point.

## How it works
The package first sweeps a line across your rings, to check them and to trace the outline of what has
to be filled. It joins each hole to the outline around it by a cut that's called a *bridge*. Then it
snips off one *ear* after another, which is a corner whose triangle holds no other vertex. It always
takes the ear whose smallest angle is largest, since that avoids thin triangles.

To read the code, start with earclip.stet, which calls each of those steps in core/.

## Speed
For most shapes, the time grows about in proportion to the number of vertices. A million vertices take
up to about 10 seconds and 400 MB, and many shapes take much less.

| Shape | Size | Time | Benchmark | Arguments |
|-|-|-|-|-|
| Discs, round spirals, combs and plates full of holes | A million vertices | Up to about 10 s | polygons | `1000000` |
| Steps along a slant, upright bar charts and square spirals | A million vertices | 1 to 3 s | right_angles | `square_spiral` |
| A traced square, with `skip_straight_runs` | A million vertices | About 0.25 s | straight_runs | `250000` |
| Loose squares in a grid | 100,000 rings | Well under 1 s | loose_rings | `grid 100000` |
| Loose squares, one inside the next | 50,000 rings | Well under 1 s | loose_rings | `nested 50000` |

To time a row, build its benchmark from bench/ and pass it those arguments, as in
`stet build bench/loose_rings.stet -o tmp/loose_rings && tmp/loose_rings grid 100000`.

**The worst case is quadratic.** It comes when many long, thin, slanted triangles each pass close to many
inward corners of the same polygon or part, whether their lengths are equal or not. These are the slow
shapes that we know of.

| Shape | Size | Slanted | How that grows | Level or upright |
|-|-|-|-|-|
| Packed slivers that pass the ends of others, as in a noisy chart | 100,000 vertices | 30 s | Quadratically | 0.25 s |
| A very thin blade with one finely divided edge that curves slightly inward | 100,000 vertices | 17 s | Quadratically, even if the curve is made of steps | 0.15 s |
| Packed, long, thin holes whose ends are scattered | 25,000 holes | 6 s | To 70 s for 200,000 holes | 2 to 3 s, which grows in proportion |
| A star of thin, random spikes | A million vertices | 20 s | Faster than its size | It always slants |

A slant isn't slow by itself. Slivers whose inward corners are in straight rows stay quick, so a comb of
25,000 equal teeth or a plate with 25,000 equal slots takes under half a second when it's turned by 45
degrees.

## What's proved, and what's tested
Stet's compiler proves some of the package's rules for every input, and the others are tested on many
inputs. To repeat both, run `stet prove --thorough` and then `stet test --thorough --scripts`.

**These rules are proved** of both calls whenever they return a mesh, with or without
`skip_straight_runs`. The proofs rely on the checks that are listed next.
- Every index is that of one of your vertices, and every triangle winds counterclockwise and isn't
  flat.
- If the table gives a side a neighbor, that triangle has the same side running the other way, and
  names the first triangle as its own neighbor there.
- If the table gives a side no neighbor, the side lies along an edge of one of your rings. With
  `skip_straight_runs`, it may lie along several edges that are in line, with no gap between them.
- For `triangulate`, the triangles' areas add up exactly to the boundary's, less the holes'.
- For `triangulate_shape`, every ring is listed in some part, unless it's all at one point, and the
  parts' ranges follow one another from the first triangle to the last.

The test of which way three points turn is also proved to be exact for all coordinates.

**These rules are checked on every call.** If a bug made any of them false, the call would panic, and
not return a wrong mesh.
- Before any cutting, your rings are traced into an outline, which has to be made of closed loops. For
  `triangulate`, it also has to have exactly the polygon's area. The check itself is proved to be exact,
  and it's proved that bridging and snipping then neither lose nor add any area.
- Snipping uses up the whole outline.
- For `triangulate_shape`, the areas in each part's range add up exactly to that of the outer ring
  that it names, less those of the holes that it names. This check is proved to be exact too.

**The proofs stop there.** They don't say that a call returns a mesh, and so don't rule out a wrong
refusal or a panic. Nor do they say that invalid rings are refused, and equal areas don't by
themselves rule out an overlap.

The rules are proved for a few sample types of vertex, such as those of the demo and the benchmarks.
Your own type runs the same code, but the rules aren't proved again for it. They also suppose that
`position`, the function that gives a vertex's x and y, only reads that vertex. Your own `stet release`
does repeat some of the package's inner proofs, which can take half a minute the first time.

**These rules are only tested.** Slow, simple geometry that shares no code with the package judges its
answers for hand-made and random rings.
- The triangles cover just what they should, none overlaps another, and every point is used, apart from
  those that are skipped.
- `skip_straight_runs` leaves out all the points that only mark a run, and no others. The triangles are
  those that the rings would get without those points, and a refusal doesn't change.
- Triangles that share an edge are always neighbors, and a side on a ring never has one.
- Of several vertices at one point, only the first is used, even if they're in different rings.
- No bridge crosses an edge or an earlier bridge.
- The best-shaped ear is taken first within each part, with or without holes.
- Rings are refused exactly when they're invalid, and the ring or edges that a refusal names are really
  at fault. A vertex that it names is at the place of the fault.
- Loose rings are nested rightly, so each part has the right outer ring and holes, in order, and lies
  in the right hole. Its range fills it alone, and has no neighbor in another part.
- Reordering or reversing loose rings changes neither what's filled nor whether they're refused.
- Adding a one-point ring among loose rings changes nothing in a shape or a refusal but the numbering.
- Both calls give the same mesh for a boundary and its holes.

For `triangulate`, all but the bridges and the order of ears are also tested on every ring of five
vertices in a 3 by 3 grid.

Speed is only tested too, by timing the large shapes, and by counting the points that ears are checked
against in random steps, bars, teeth and spirals.
