Marked copy
  1       2
  2  ~----+--x    A
  3  ~----+--x    B
  4       1
  5  ~----+---    C
  6       |   )
  7     x-+---    C

<Key>

Pieces
  A lies flat on row 2.
  B lies flat on row 3.
  C has 1 fold, and lies on rows 5 and 7.

Stitch 1
  Passes through 2 layers:
    C on row 5
    C on row 7
  Catches C twice, and no other piece.

Stitch 2
  Passes through 2 layers:
    A on row 2
    B on row 3
  Catches A once and B once, and holds them together.

Cut edges
  The edge of A at row 2, column 9 is exposed.
  The edge of B at row 3, column 9 is exposed.
  The edge of C at row 7, column 4 is exposed.

Loose pieces
  None. Every piece is caught by a stitch.

Holding together
  The stitches leave 2 separate parts.
  A and B hold together, once stitch 2 is sewn.
  No stitch joins C to another piece.
