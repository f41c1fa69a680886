Marked copy
  1  # A cord in a tube
  2  (-------)   A (loose)
  3  (   o   )   B (loose)
  4  (-------)   A (loose)

<Key>

Pieces
  A is a closed tube with 2 folds, and lies on rows 2 and 4.
  B lies flat on row 3.

Cut edges
  The edge of B at row 3, column 5 (left end) is enclosed, inside a tube.
  The edge of B at row 3, column 5 (right end) is enclosed, inside a tube.

Loose pieces
  No stitch catches A.
  No stitch catches B.

Holding together
  The stitches leave 2 separate parts.
  No stitch joins A to another piece.
  No stitch joins B to another piece.
