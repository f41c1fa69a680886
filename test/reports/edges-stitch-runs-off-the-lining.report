Marked copy
  1  # The stitch runs off the lining
  2         1     2
  3  ~------+--x  |   A
  4  ~-----x|     |   B (loose)

<Key>

Pieces
  A lies flat on row 3.
  B lies flat on row 4.

Stitch 1
  Passes through 1 layer:
    A on row 3
  Catches A once, and no other piece.
  Just misses the edge of B at row 4, column 7.

Stitch 2
  Passes through no cloth.

Cut edges
  The edge of A at row 3, column 11 is exposed.
  The edge of B at row 4, column 7 is exposed.

Loose pieces
  No stitch catches B.

Holding together
  The stitches leave 2 separate parts.
  No stitch joins A to another piece.
  No stitch joins B to another piece.
