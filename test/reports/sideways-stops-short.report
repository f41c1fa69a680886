Marked copy
  1  # The stitch stops short
  2  ~------)    (------~   A, B (loose)
  3        =}=== (
  4     x---)  1 (---x      A, B (loose)

<Key with braces>

Pieces
  A has 1 fold, and lies on rows 2 and 4.
  B has 1 fold, and lies on rows 2 and 4.

Stitch 1
  Passes through 1 layer:
    A at its fold in column 8
  Catches A once, and no other piece.

Cut edges
  The edge of A at row 4, column 4 is exposed.
  The edge of B at row 4, column 17 is exposed.

Loose pieces
  No stitch catches B.

Holding together
  The stitches leave 2 separate parts.
  No stitch joins A to another piece.
  No stitch joins B to another piece.
