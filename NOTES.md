# Notes

## Open questions
- **Is the space between two layers "outside" where it runs off the side of the drawing?** Taken as yes. An edge between a shell and its lining is called exposed unless the drawing shows the stitches that shut it in.
- **Does a stitch catch cloth that ends right against it, as in `---|`?** Taken as no, since there's no cloth beyond the needle to hold. The report points out the near miss.
- **Is every loose end of a line a cut edge?** Taken as yes, unless it's marked `~` for cloth that carries on into the garment. The spec has no such mark, but without one every seam would have exposed edges.
- **May a stitch's `|` hide a line's only dash, as in `(|~`?** Taken as no: a line needs at least one `-` or `+`, so that's refused as a fold with no line, and `(+~` is accepted. If it were allowed, `(|)` and `~|~` could each be either a line or a bare stitch.
- **Should a fold be refused if it may have been meant as one between the lines just above and below it?** Taken as no. Four rows `-----`, `-----)`, `-----)` and `-----` are read as a folded piece between two flat ones. But they're also what someone types who tucks two edges into a fold and forgets the spaces, and that person gets a report on a different seam. Refusing them would mean that the flat lines had to end elsewhere.

## Rules that must always hold
1. A folded piece is still one piece, and cloth that no fold joins is never taken for one piece.
2. Each time a stitch passes through cloth counts as one layer, and nothing else does.
3. I'm never told that an edge is enclosed when there's a way to it from the outside that crosses no cloth and no stitch.
4. I'm never told that an edge is exposed when cloth and stitches shut it in.
5. Every piece that no stitch catches is reported, and no other.
6. The marked copy is my own drawing, with nothing moved, and it agrees with the description.
7. If my drawing breaks the notation, I'm shown where, and given no report that's built on a guess.

## Other rules
- Pieces are lettered A to Z, then AA and so on, in the order that a reader meets them. Rows and columns count from 1, and include rows that are blank or hold notes.
- A row ends with LF or CR LF. Any other line break (a lone CR, U+000B, U+000C, U+0085, U+2028 or U+2029) is refused, even in a note.
- A line that has a stitch in it, `--|--`, is one line. Two edges that meet at a stitch need a space.
- Two folds that face the same way in one column need a blank between their brackets. Otherwise they'd look like one fold with two edges tucked in, so they're refused.
- A line that touches the back of a bracket, or a number, is refused.
- Each stitch has one number, and no two have the same. Numbers may skip, and must be below 2^63. A number between two stitches belongs to the lower one.
- Numbers, notes and `~` shut nothing in.
- The stitch that encloses an edge is the first after whose sewing the edge is shut in, with all the folds as they're drawn.
- A stitch just misses an edge if it goes through the very next column beyond it, on the edge's own row. That can be on either side.
- Cloth that's folded into a ring is a tube with no cut edges. It encloses what's inside it without any stitch.
- A piece is loose if no stitch passes through it, even when it's shut in, as a piping cord is. A piece that's stitched only to itself isn't loose, and that stitch is said to catch no other piece.
- A stitch that passes through no cloth is reported, and isn't a mistake. A drawing with no cloth is one.
- Only the first mistake that's found is shown.
- In the marked copy, a note stays in its column, unless it has to move right to make room for the letters. A note's tabs become spaces, and its other control characters are replaced.
- The letters beside the marked copy line up, but no row is padded past column 120 for that.
