# Notes

## Open questions about the spec
None.

## Rules that must always hold
These hold for both calls. In a shape of loose rings, each part is a polygon.

1. The triangles fill my polygon exactly: their areas add up to its area, and none overlaps another.
2. No triangle covers any part of a hole, except to fill an island in it.
3. Every corner of a triangle is one of my vertices, and none of my points is left out, except by
   rules 15 and 17.
4. Every triangle winds counterclockwise, and none is flat.
5. A bridge never crosses an edge or an earlier bridge.
6. The table names two triangles as neighbors exactly when they share an edge.
7. A polygon or shape that makes sense is never refused, and one that doesn't is never silently
   filled.
8. A ring or an edge that a refusal names is really at fault, and a vertex is at the place of the fault.
9. Of the ears that are left in a part, the best-shaped is snipped first, to within rounding.
   Well-shaped means that the smallest angle is large.

These hold for a shape of loose rings.

10. The triangles cover exactly what lies inside an odd number of my rings, and none overlaps another.
11. Each part's range fills that part and nothing else: its areas add up exactly to the outer ring's,
    less its holes'. The ranges follow one another from the first triangle to the last.
12. Triangles of different parts are never neighbors.
13. Reordering or reversing rings never changes what's filled, or whether the shape is refused.
14. A boundary and then its holes, if `triangulate` accepts them, give the very same mesh, as one part.

These hold for the choice to skip straight runs, in both calls.

15. With the choice on, no triangle has a corner that merely marks a place along a straight run. One
    side of one triangle passes over each such point. A vertex is on a straight run if its ring goes on
    through it in exactly the same direction, where a point that's repeated in a row counts once.
16. The choice is off unless I ask for it, and then it changes no answer and costs no time.

This holds for a loose ring that has one or more vertices, all at one point.

17. Adding such a ring anywhere among my loose rings changes nothing in the answer but the numbering.
    So no other rule here counts it as a ring, or its vertices as being at that point.

## Other rules that a user would notice
- A polygon or shape with several faults is refused for one of them. The first flat ring is reported
  before any other fault.
- A ring may pass through itself at a vertex, as a pinwheel does, if all its lobes wind the same way.
  Two edges that cross where neither of them ends are always refused.
- A shared stretch of edge, or a slit of no width, is refused, even between parts.
- A ring that goes around another's pocket, from inside that other ring, is partly inside it and
  partly outside, and so is misplaced.
- The same input always gives the same mesh, and each part's triangles are in the order they were
  snipped.
- Rings that touch can split a part into pieces, and it's still one part. Triangles that meet only at
  a point aren't neighbors.
- A point on a straight run does more than mark a place if another ring touches it, even one of another
  part, or if its own ring comes back to it. It's kept on every side, and the first vertex there stands
  for it, even if that's the one on the run.
- Skipping straight runs changes no refusal, so a refusal can name a vertex on a run, or its edge.
