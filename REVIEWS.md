# Reviews

## 2027-01-06, at 33dfbab
One bug, of speed. No wrong mesh, wrong refusal or panic was found.

### Bug: a square spiral takes quadratic time, though it has no slanted slivers
**Input.** One ring and no holes: a corridor 2 wide that winds outward. Its inner wall is (s,-s) (s,s)
(-s,s) (-s,-s-4) for each s = 4, 8, ... 4t. Its outer wall is the same for s = 6, 10, ... 4t+2. The ring
is the inner wall, and then the outer wall backward. Every edge is level or upright, but for the two
short ends.

**Right answer.** A mesh in seconds. The benchmark's round spiral of a million vertices takes 2.5 s.
README.md warns of quadratic time only for "slanted slivers of uneven length", and those are what the
owner accepted in the ticket on loose rings.

**What it did.** Twice the vertices take four times as long. These are for `triangulate`:

| t | Vertices | Time |
|-|-|-|
| 12,500 | 100,000 | 0.8 s |
| 25,000 | 200,000 | 3.0 s |
| 50,000 | 400,000 | 12 s |
| 125,000 | 1,000,000 | 85 s |

`triangulate_shape` with `skip_straight_runs` took 65 s on the last. The count of triangles is right.
It takes tens of thousands of turns to hurt, so few users will meet it.

### Known gaps, for the owner to decide
- **`misplaced_ring` can name a vertex of a ring that's fine,** as NOTES.md says and README.md doesn't.
  The boundary (0,0) (2,0) (4,0) (4,4) (0,4) with the stray hole (2,0) (3,-2) (4,-2) is refused at vertex
  1, the boundary's, and not at 5. A caller that drops the named vertex's ring would drop the wrong one.
- These behave as described, and the owner has accepted them in tickets:
  - The chart of 100,000 vertices takes 0.2 s, but 38 s when it's turned by 45 degrees.
  - Two squares that share a side are refused, so a map's adjoining regions need a call each.
  - With `skip_straight_runs`, that boundary above loses (2,0), where another call's shape may have a
    corner.

### What was tried
All of it went through a separate program that imports the package, and the meshes were judged by exact
geometry that shares no code with it.
- 40,900 random inputs, 31,549 of them valid shapes, by both calls, with runs skipped and kept: traced
  bitmaps, rings that touch or nest, repeated points, scribbles, and coordinates out to both ends of Int.
  The filling, the points used, the neighbors, the parts and what refusals name were all right.
- The order of ears in 1,500 simple rings, against exact angles.
- 28 kinds of polygon with about 40,000 vertices, upright and turned, judged in full.
- Times for 32 kinds at about 200,000 vertices, and for bench/main.stet and a maze at a million. After
  the spiral, the slowest upright shape was 250,000 long, thin holes at uneven heights. That takes 29 s,
  but grows about linearly.
- Vertices with floats and text, vertices that can't be copied, a `position` that changes something, no
  rings at all, the demo, and an importer's `stet release`.

Not tried: the JavaScript and Wasm targets.

### What's called proved
Each rule in README.md matches its claims. But "proved here for Int vertices" read as if it covered any
vertex with Int coordinates, where it means that the vertex type is Int itself. README.md now says that
the proofs aren't run for a caller's own type.
