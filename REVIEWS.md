# Reviews

## 2027-01-06, at 33dfbab
One bug, of speed. No wrong mesh, wrong refusal or panic was found.

### Bug: a square spiral takes quadratic time, though it has no slanted slivers
**Input.** One ring and no holes: a corridor 2 wide that winds outward. Its inner wall is (s,-s) (s,s)
(-s,s) (-s,-s-4) for each s = 4, 8, ... 4t. Its outer wall is the same for s = 6, 10, ... 4t+2. The ring
is the inner wall, and then the outer wall backward. Every edge is level or upright, but for the two
short ends.

**Right answer.** A mesh in seconds. The benchmark's round spiral of a million vertices takes 2.5 s.
README.md warns of quadratic time only for "slanted slivers of uneven length", and those are what the
owner accepted in the ticket on loose rings.

**What it did.** Twice the vertices take four times as long. These are for `triangulate`:

| t | Vertices | Time |
|-|-|-|
| 12,500 | 100,000 | 0.8 s |
| 25,000 | 200,000 | 3.0 s |
| 50,000 | 400,000 | 12 s |
| 125,000 | 1,000,000 | 85 s |

`triangulate_shape` with `skip_straight_runs` took 65 s on the last. The count of triangles is right.
It takes tens of thousands of turns to hurt, so few users will meet it.

### Known gaps, for the owner to decide
- **`misplaced_ring` can name a vertex of a ring that's fine,** as NOTES.md says and README.md doesn't.
  The boundary (0,0) (2,0) (4,0) (4,4) (0,4) with the stray hole (2,0) (3,-2) (4,-2) is refused at vertex
  1, the boundary's, and not at 5. A caller that drops the named vertex's ring would drop the wrong one.
- These behave as described, and the owner has accepted them in tickets:
  - The chart of 100,000 vertices takes 0.2 s, but 38 s when it's turned by 45 degrees.
  - Two squares that share a side are refused, so a map's adjoining regions need a call each.
  - With `skip_straight_runs`, that boundary above loses (2,0), where another call's shape may have a
    corner.

### What was tried
All of it went through a separate program that imports the package, and the meshes were judged by exact
geometry that shares no code with it.
- 40,900 random inputs, 31,549 of them valid shapes, by both calls, with runs skipped and kept: traced
  bitmaps, rings that touch or nest, repeated points, scribbles, and coordinates out to both ends of Int.
  The filling, the points used, the neighbors, the parts and what refusals name were all right.
- The order of ears in 1,500 simple rings, against exact angles.
- 28 kinds of polygon with about 40,000 vertices, upright and turned, judged in full.
- Times for 32 kinds at about 200,000 vertices, and for bench/main.stet and a maze at a million. After
  the spiral, the slowest upright shape was 250,000 long, thin holes at uneven heights. That takes 29 s,
  but grows about linearly.
- Vertices with floats and text, vertices that can't be copied, a `position` that changes something, no
  rings at all, the demo, and an importer's `stet release`.

Not tried: the JavaScript and Wasm targets.

### What's called proved
Each rule in README.md matches its claims. But "proved here for Int vertices" read as if it covered any
vertex with Int coordinates, where it means that the vertex type is Int itself. README.md now says that
the proofs aren't run for a caller's own type.

## 2027-01-06, a second review, at cb2c03d
Two more bugs of speed. No wrong mesh, wrong refusal or panic was found. The code hasn't changed, so the
square spiral above is still open. Like it, these need about 100,000 vertices to hurt.

### Bug: a thin diagonal strip with steps along one side takes quadratic time
**Input.** One ring and no holes: (i,i) (i,i+1) for each i from 0 to k-1, and then (k,k) (k,k-1) (0,-1).

**Right answer.** A mesh in about a second. Laid level, by taking (x,y) to (x+y,y-x), the largest strip
below takes 0.3 s. README.md warns of a polygon that "packs many slanted slivers of uneven length". This
is a single strip, whose steps are all alike and 1 long.

**What it did.** Twice the vertices take four times as long. The meshes are right.

| k | Vertices | `triangulate` |
|-|-|-|
| 50,000 | 100,003 | 12 s |
| 100,000 | 200,003 | 49 s |
| 200,000 | 400,003 | 201 s |

`triangulate_shape` with `skip_straight_runs` also takes 12 s on the first. A thicker strip is quicker:
10 s if it's 10 thick, 1.9 s if it's 100, and 0.4 s if it's 1,000.

Slivers of *even* length are quadratic too. When they're turned by 45 degrees, a comb of 100,000 equal
teeth, 1 by 1,000 and 1 apart, takes 200 s, and a plate with 50,000 equal slots, 2 by 200,000 and 2 apart,
takes 55 s. Upright, each takes 0.3 s. The owner accepted packed, slanted slivers "while the README says
so", and it says so only of uneven ones.

### Bug: two extra vertices on each wall make an upright bar chart 100 times slower
**Input.** The outline of k adjoining bars on y = 0, as one clockwise ring from (0,0). Bar i, from 0, spans
x = 10i to 10i+10, and its height is 100 * (1 + 7919 * i * i % 1000003). Each upright edge has two more
vertices, 1 from each of its ends. So it begins (0,0) (0,1) (0,99) (0,100) (10,100) (10,101) (10,791999)
(10,792000).

**Right answer.** A mesh in about twice the plain chart's time, since it has twice the vertices. SPEC.md
promises to cope with straight runs, and no edge is slanted.

**What it did.** These are for `triangulate`. The first two meshes were judged in full, and are right.

| k | Vertices | Time | Without the extra vertices | With `skip_straight_runs` |
|-|-|-|-|-|
| 25,000 | 100,004 | 6.4 s | 0.07 s | 0.09 s |
| 100,000 | 400,004 | 42 s | 0.3 s | 0.4 s |
| 250,000 | 1,000,004 | 110 s | 0.8 s | 0.8 s |

### A known gap, for the owner to decide
**The letter u of DejaVu Sans is refused,** as `flat_ring(1)`, because the font gives it a second contour
that's the single point (637,1147). The ticket on loose rings asks for that refusal, but it was written
for fonts. In the 22 DejaVu fonts, flat rings cause 89 of the 119 refusals. The u is filled once the caller
drops that ring, but that shifts the indexes of any ring after it.

### What was tried
A separate program imported the package, and exact geometry that shares no code with it judged the meshes.
- All 55,423 plain glyphs of those fonts, with runs skipped and kept. 55,304 were rightly filled, and each
  refusal named a real fault.
- About 12,200 shapes built from a known answer: some triangles of a random mesh, with their outline joined
  into rings at random where it touches itself, and then stretched or sheared. Each went through
  `triangulate_shape`, and its part with the most holes through `triangulate`, with runs skipped and kept.
  240 were large, and some of those used up the search for a short bridge.
- The order of ears in 12,388 of those meshes that have holes.
- JavaScript and Wasm. All 106 tests pass on both. JavaScript gave the native answer in all of 1,504 calls,
  with coordinates around 2^31, 2^53 and 2^63 among them. It takes 2 to 3 s on each of the tickets' three
  large cases. Wasm wasn't timed.
- Times for about 75 more kinds of polygon, at two sizes or more, from 50,000 to 400,000 vertices.
- README.md's three examples, a mesh made at build time as a constant, vertices that borrow text or are
  indexes into a buffer, and calls from several tasks.

What README.md calls proved wasn't checked again, as the issue asked.
