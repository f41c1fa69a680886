# Notes

## Open questions
- **Is the space between two layers "outside" where it runs off the side of the drawing?** Taken as yes. An edge between a shell and its lining is called exposed unless the drawing shows the stitches that shut it in.
- **Does a stitch catch cloth that ends right against it, as in `---|`?** Taken as no, since there's no cloth beyond the needle to hold. The report points out the near miss.
- **Is every loose end of a line a cut edge?** Taken as yes, unless it's marked `~` for cloth that carries on into the garment. The spec has no such mark, but without one every seam would have exposed edges.

## Rules that must always hold
1. A folded piece is still one piece, and cloth that no fold joins is never taken for one piece.
2. Each time a stitch passes through cloth counts as one layer, and nothing else does.
3. I'm never told that an edge is enclosed when there's a way to it from the outside that crosses no cloth and no stitch.
4. I'm never told that an edge is exposed when cloth and stitches shut it in.
5. Every piece that no stitch catches is reported, and no other.
6. The marked copy is my own drawing, with nothing moved, and it agrees with the description.
7. If my drawing breaks the notation, I'm shown where, and given no report that's built on a guess.
