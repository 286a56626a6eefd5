# Notes

## Open questions about the spec
None.

## Rules that must always hold
These hold for both calls. A *part* is an outer ring less its holes, so a polygon is one part.

1. The triangles cover exactly what lies inside an odd number of my rings, and none overlaps another.
   So none covers any of a hole, except to fill an island in it.
2. Each part has a range of triangles that fills it and nothing else, and their areas add up exactly to
   its own. The ranges follow one another from the first triangle to the last.
3. Every corner of a triangle is one of my vertices, and none of my points is left out, with two
   exceptions:
   - If I ask to skip straight runs, no triangle has a corner that merely marks a place along one. One
     side of one triangle passes over each such point.
   - A loose ring that has one or more vertices, all at one point, changes nothing in the answer but the
     numbering. So no other rule here counts it as a ring, or its vertices as being at that point.
4. Every triangle winds counterclockwise, and none is flat.
5. A bridge never crosses an edge or an earlier bridge.
6. Of the ears that are left in a part, the one whose smallest angle is largest is snipped first, to
   within rounding.
7. The table names two triangles as neighbors exactly when they share an edge, which triangles of
   different parts never do.
8. Rings that make sense are never refused, and those that don't are never silently filled. A ring or an
   edge that a refusal names is really at fault, and a vertex is at the place of the fault.
9. Reordering or reversing loose rings never changes what's filled, or whether they're refused.
10. If `triangulate` accepts a boundary and its holes, then as loose rings in that order they give the
    very same mesh, as one part.

## Other rules that a user would notice
- Rings with several faults are refused for one of them. The first flat ring is reported before any
  other fault.
- A ring may pass through itself at a vertex, as a pinwheel does, if all its lobes wind the same way.
  Two edges that cross where neither of them ends are always refused.
- A ring that goes around another's pocket, from inside that other ring, is partly inside it and
  partly outside, and so is misplaced.
- The same input always gives the same mesh, and each part's triangles are in the order they were
  snipped.
- Rings that touch can split a part into pieces, and it's still one part. Triangles that meet only at
  a point aren't neighbors.
- A point on a straight run that's kept because a ring touches it is a corner on every side, even in
  another part. The first vertex there stands for it, even if that's the one on the run.
