# seam

Reads a seam that's typed as a cross section, and explains which layers each stitch catches, which cut edges show, and which pieces no stitch holds.

    stet build                       # writes tmp/main
    tmp/main examples/hem.txt        # or give it the drawing on standard input

That drawing is a hem:

```
# Hem, turned twice
          1
~---------|-------)
       (--|----   )
       (--|-------)
```

and this is its report:

```
Marked copy
  1  # Hem, turned twice
  2            1
  3  ~---------+-------)   A
  4         (--+---o   )   A
  5         (--+-------)   A

Key
  + needle through cloth   x exposed edge   o enclosed edge
  The letters name the lines of cloth on their row, from left to right.

Pieces
  A has 2 folds, and lies on rows 3, 4 and 5.

Stitch 1
  Passes through 3 layers:
    A on row 3
    A on row 4
    A on row 5
  Catches A 3 times, and no other piece.
  Encloses the edge of A at row 4, column 15.

Cut edges
  The edge of A at row 4, column 15 is enclosed, once stitch 1 is sewn.

Loose pieces
  None. Every piece is caught by a stitch.
```

examples/ also has plain, French, flat-felled, bound and piped seams, and a binding that has gone wrong.

## How to draw
Use plain text in a font of fixed width, with spaces and no tabs.

| Type | For |
|-|-|
| `-----` | Cloth. A space parts two lines. An end that has no fold and no `~` is a cut edge. |
| `~----` | Cloth that carries on into the garment, so that this end is no cut edge. |
| `(` or `)` | A fold. A column of brackets joins the two lines on its open side. |
| `\|` | A stitch. Draw it unbroken, through every line that it catches. You may type `+` where it crosses one. |
| `1`, `2` … | A stitch's number, just above or below it. Stitches are sewn in this order. |
| `#` | A note, in any language, to the end of the row. |

A fold's brackets may be level with its lines, as on the left, or between them, as in the middle. Leave a space after an edge that's tucked into a fold, as on the right.

```
-----)     -----      -----)
-----)          )     ---  )
           -----      -----)
```

A stitch catches a line only if there's cloth on both sides of it, as in `--|--` or `--|)`. An edge is enclosed only if every way to it from the outside crosses cloth or a stitch. Layers that merely lie on each other don't enclose anything.

The exit code is 0 for a report, whatever it finds. It's 1 for a mistake in the drawing, which is pointed out by row and column, 2 for a wrong option or input that can't be read, and 3 if the report couldn't be written.

## What's proved and what's tested
The proofs start from the lines, folds and stitches that were found in the text. For any of those, it's proved that:
- Two lines are one piece exactly when a chain of folds joins them. Matching each fold to its two lines is only tested.
- A stitch's layers are exactly the lines that it passes through, each counted once, from the top.
- A piece is found to be loose exactly when no stitch passes through any of its lines.
- An edge is found to be enclosed exactly when the space beside it is in a pocket that's walled by cloth and stitches, and no route out of such a pocket can avoid crossing one of them. That every cut edge is listed, and which space is beside it, are only tested.

That no two lines overlap, and that a line ends at each tip of a fold, are checked on every run.

The rest is only tested: reading the text and refusing mistakes, passing what's found from each step to the next, which stitch encloses or just misses an edge, the marked copy and the wording. Thousands of random seams are compared with a separate, slow model. Time and memory grow in step with the drawing: one of a million characters takes about half a second and 135 MB.
