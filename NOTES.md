# Notes

## Open questions about the spec
- **Do "separate holes" have to be apart?** We read it as "given separately". Rings may touch at
  single points, as they often do in maps and fonts. Rings that cross, or that share a stretch of
  edge, are refused.
- **What becomes of a vertex in the middle of a straight run?** It stays a corner of some triangle,
  since dropping it would open a crack against a neighboring shape that uses it.
- **What is "well-shaped"?** We take it to mean that the triangle's smallest angle is large.
- **Is a quadratic worst case acceptable?** The spec gives no sizes. Tightly packed, slanted slivers
  are slow (see Speed in README.md), which matters if strangers supply the polygons. A search tree
  whose boxes can slant should help, but is a good deal more code.

## Rules that must always hold
1. The triangles fill my polygon exactly: their areas add up to its area, and none overlaps another.
2. No triangle covers any part of a hole.
3. Every corner of a triangle is one of my vertices, and none of my points is left out.
4. Every triangle winds counterclockwise, and none is flat.
5. A bridge never crosses an edge or an earlier bridge.
6. The table names two triangles as neighbors exactly when they share an edge.
7. A polygon that makes sense is never refused, and one that doesn't is never silently filled.
8. Whatever a refusal names is really at fault.
9. Of the ears that are left, the best-shaped is snipped first, to within rounding.

## Other rules that a user would notice
- A polygon with several faults is refused for one of them. A flat ring is reported before any other.
- A ring may pass through itself at a vertex, as a pinwheel does, if all its lobes wind the same way.
  Two edges that cross where neither of them ends are always refused.
- The same input always gives the same mesh, and its triangles are in the order they were snipped.
- Rings that touch can part the polygon into pieces. Triangles that meet only at a point aren't
  neighbors.
