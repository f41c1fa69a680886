# Notes

## Open questions
None.

## Rules that must always hold
1. A folded piece is still one piece, and cloth that no fold joins is never taken for one piece.
2. Each time a stitch passes through cloth counts as one layer, and nothing else does.
3. I'm never told that an edge is enclosed when there's a way to it from the outside that crosses no cloth and no stitch.
4. I'm never told that an edge is exposed when cloth and stitches shut it in.
5. Every piece that no stitch catches is reported, and no other.
6. The marked copy is my own drawing, with nothing moved, and it agrees with the description.
7. If my drawing breaks the notation, I'm shown where, and given no report that's built on a guess.
8. I'm told that pieces hold together exactly when a chain of stitches joins them, and never before the stitch that completes it.
9. Each fold that a sideways stitch passes through counts as one layer, and nothing else does.
10. All that I'm told about enclosed edges, loose pieces and the marked copy is as true with sideways stitches as without.
11. A drawing with no `#:` or `#፡` note gets the report that it got before pieces had names, with each piece called by its letter.
12. Names never change which layers a stitch catches, or which edges show.
13. No two pieces are called the same, by the way that names are compared.

## Other rules
- Pieces are lettered A to Z, then AA and so on, in the order that a reader meets them. Rows and columns count from 1, and include rows that are blank or hold notes.
- A row ends with LF or CR LF. Any other line break (a lone CR, U+000B, U+000C, U+0085, U+2028 or U+2029) is refused, even in a note.
- Every loose end of a line is a cut edge, unless it's marked `~`.
- A line needs at least one `-` or `+`. So `(|~` is refused as a fold with no line, and `(+~` is accepted.
- A fold that's level with two lines joins those, even if others end just above and below it. The rows `-----`, `-----)`, `-----)` and `-----` are a folded piece between two flat ones.
- A stitch doesn't catch cloth that ends right against it, as in `---|`. The report points out the near miss.
- The space between two layers is outside where it runs off the side of the drawing. So an edge between a shell and its lining is exposed, unless the drawing shows the stitches that shut it in.
- A line that has a stitch in it, `--|--`, is one line. Two edges that meet at a stitch need a space.
- Two folds that face the same way in one column need a blank between their brackets. Otherwise they'd look like one fold with two edges tucked in, so they're refused.
- A line that touches the back of a bracket, or a number, is refused.
- A sideways stitch is an unbroken run of `=` and brackets along one row, with at least one `=`. It passes through every bracket in the run, on any row of a fold and from either side. A space ends the run, even where it stands for a fold's undrawn tip.
- A `=` with `-`, `+`, `|` or `~` next to it on its row is refused, at the `=`. That's looked for before any mistake in the folds, lines or numbers.
- A sideways stitch's number goes just above or below any `=` of it, and several digits may touch the one stitch. If it has no number, its first `=` is pointed out.
- Both kinds of stitch share one sewing order. Each stitch has one number, and no two have the same. Numbers may skip, and must be below 2^63. A number between two stitches belongs to the lower one.
- Numbers, notes and `~` shut nothing in.
- A sideways stitch's thread shuts edges in from the first character of its run to the last. A `|` that ends just above or below a `=` leaves a gap, as it does at a line of cloth.
- The stitch that encloses an edge is the first after whose sewing the edge is shut in, with all the folds as they're drawn.
- A stitch just misses an edge if it goes through the very next column beyond it, on the edge's own row. That can be on either side. A sideways stitch never just misses an edge.
- Cloth that's folded into a ring is a tube with no cut edges. It encloses what's inside it without any stitch.
- A piece is loose if no stitch passes through it, even when it's shut in, as a piping cord is. A piece that's stitched only to itself isn't loose, and that stitch is said to catch no other piece.
- A stitch that passes through no cloth is reported, and isn't a mistake. A drawing with no cloth is one.
- A sideways stitch's layers are listed from left to right, each by the column of its fold.
- A drawing with two or more pieces ends with the section `Holding together`. A stitch of either kind joins all the pieces that it catches, and being shut in joins nothing. A part is a set of pieces that are joined, directly or through others, or else one piece alone.
- That section counts the parts if there's more than one, and then gives each a line, in the order of their first pieces. The line names the part's pieces in the order of their lettering, and the first stitch after whose sewing they're all joined.
- A note gives names only if its first two characters are `#:` or `#፡`. So `# : back` and `# hem #: back` are ordinary notes. A `፡` anywhere else is an ordinary character.
- Direction marks (U+061C, U+200E, U+200F, U+202A to U+202E and U+2066 to U+2069) are dropped from a name. Its tabs and other control characters are treated as a note's are. After that, spaces of any kind are dropped from round it, no-break spaces too. It's printed as it then stands.
- Wherever a name is compared, Unicode's default ignorable characters are left out, then the spaces round it. Any run of spaces, of any kind, counts as one, and the rest is put in NFC. Nothing else makes names the same.
- A place with only invisible characters and spaces is empty. An empty place is never a mistake, even where there's no line for it.
- A name with no line is shown at its note's first `#`. That's looked for after every mistake in the drawing itself, and after a lack of cloth.
- A piece's name may be repeated on any of its lines, and the first in reading order is the one that's printed. A different name is refused, at the first `#` of the note that gives it. That's looked for last of all.
- `Pieces` gives a named piece as `A (skirt)`. Later sections give just its name, unless that's also another piece's name or letter, or the way that `Pieces` gives another, or one of its words is `and`, in capitals or not. Then they give it as `Pieces` does. Words are parted by spaces, in the name as it's compared. Names never change the order of anything.
- Only the first mistake that's found is shown.
- In the marked copy, a `)` that a sideways stitch passes through becomes `}`, a `(` becomes `{`, and the `=` stay. The Key explains those marks only when one is made.
- In the marked copy, a note stays in its column, unless it has to move right to make room for the letters. A note's tabs become spaces, and its other control characters and direction marks are shown as `�`.
- The letters beside the marked copy line up, but no row is padded past column 120 for that.
