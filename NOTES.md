# Notes

## Open questions
None.

## Rules that must always hold
Here a stitch is of either kind, `|` or sideways.

1. A folded piece is still one piece, and cloth that no fold joins is never taken for one piece.
2. Each time a stitch passes through cloth, at a line or sideways at a fold, counts as one layer, and nothing else does.
3. I'm told that an edge is enclosed exactly when cloth and stitches shut it in, so that every way to it from the outside crosses one of them.
4. Every piece that no stitch catches is reported, and no other.
5. The marked copy is my own drawing, with nothing moved, and it agrees with the description.
6. If my drawing breaks the notation, I'm shown where, and given no report that's built on a guess.
7. I'm told that pieces hold together exactly when a chain of stitches joins them, and never before the stitch that completes it.
8. In a drawing with no `#:` or `#፡` note, each piece is called by its letter.
9. Names never change which layers a stitch catches, which edges show, or the order of anything.
10. No two pieces are called the same, by the way that names are compared.

## Other rules
These are the ones that neither SPEC.md nor README.md gives.

### Rows, lines and folds
- Rows and columns count from 1, and include rows that are blank or hold notes.
- A row ends with LF or CR LF. Any other line break (a lone CR, U+000B, U+000C, U+0085, U+2028 or U+2029) is refused, even in a note.
- A line needs at least one `-` or `+`, so `(|~` is refused as a fold with no line.
- A line that has a stitch in it, `--|--`, is one line. Two edges that meet at a stitch need a space.
- Two folds that face the same way in one column need a blank between their brackets. Otherwise they'd look like one fold with two edges tucked in, so they're refused.
- A line that touches the back of a bracket, or a number, is refused.

### Stitches
- A sideways stitch has at least one `=`. It may pass through a fold on any of its rows, and from either side. A space ends its run, even where it stands for a fold's undrawn tip.
- Each stitch has one number, and no two have the same. Numbers may skip, may have several digits that touch the one stitch, and must be below 2^63. A number between two stitches belongs to the lower one.
- A stitch that passes through no cloth is reported, and isn't a mistake.

### Edges
- The space between two layers is outside where it runs off the side of the drawing. So an edge between a shell and its lining is exposed, unless the drawing shows the stitches that shut it in.
- Numbers, notes and `~` shut nothing in.
- A sideways stitch's thread shuts edges in from the first character of its run to the last. A `|` that ends just above or below a `=` leaves a gap, as it does at a line of cloth.
- The stitch that encloses an edge is the first after whose sewing the edge is shut in, with all the folds as they're drawn.
- Cloth that's folded into a ring is a tube with no cut edges. It encloses what's inside it without any stitch.
- The report says that a stitch just misses an edge if it goes through the very next column beyond it, on the edge's own row, as in `---|`. That can be on either side. A sideways stitch never just misses an edge.

### Names
- A note gives names only if its first two characters are `#:` or `#፡`. So `# hem #: back` is an ordinary note. A `፡` anywhere else is an ordinary character.
- The direction marks that are dropped from a name are U+061C, U+200E, U+200F, U+202A to U+202E and U+2066 to U+2069. Its tabs and other control characters are treated as a note's are. After that, spaces of any kind are dropped from round it, no-break spaces too.
- To compare a name, Unicode's default ignorable characters are left out, then the spaces round it. Any run of spaces counts as one, and the rest is put in NFC.
- A place with only invisible characters and spaces is empty. An empty place is never a mistake, even where there's no line for it.
- A name also keeps its letter if it's the way that `Pieces` gives another piece, such as `A (skirt)`.
- The word `and` counts in capitals or not. Words are parted by spaces, in the name as it's compared.

### The report
- Pieces are lettered A to Z, then AA and so on, in the order that a reader meets them.
- A piece that's shut in but not caught, as a piping cord is, is loose. A piece that's stitched only to itself isn't, and that stitch is said to catch no other piece.
- A sideways stitch's layers are listed from left to right, each by the column of its fold.
- A part is a set of pieces that stitches join, directly or through others, or else one piece alone. `Holding together` counts the parts if there's more than one, and then gives each a line, in the order of their first pieces. The line names the part's pieces in the order of their lettering.
- The Key explains `}` and `{` only when one is made.
- In the marked copy, a note stays in its column, unless it has to move right to make room for the letters. A note's tabs become spaces, and its other control characters are shown as `�`.
- The letters beside the marked copy line up, but no row is padded past column 120 for that.

### Mistakes
- Only the first mistake that's found is shown. A `=` that touches a line is looked for before any mistake in the folds, lines or numbers. A name with no line is looked for after every mistake in the drawing itself, and after a lack of cloth. A second name for a piece is looked for last of all.
- A `=` that touches a line is pointed out at the `=`, and a sideways stitch with no number at its first `=`. A name with no line, or a second name, is pointed out at the first `#` of the note that gives it.
