Marked copy
  1  # Topstitched, but never joined
  2       1           2
  3  ~----+----) (----+----~   A, B
  4     x-+----) (----+-x      A, B

<Key>

Pieces
  A has 1 fold, and lies on rows 3 and 4.
  B has 1 fold, and lies on rows 3 and 4.

Stitch 1
  Passes through 2 layers:
    A on row 3
    A on row 4
  Catches A twice, and no other piece.

Stitch 2
  Passes through 2 layers:
    B on row 3
    B on row 4
  Catches B twice, and no other piece.

Cut edges
  The edge of A at row 4, column 4 is exposed.
  The edge of B at row 4, column 20 is exposed.

Loose pieces
  None. Every piece is caught by a stitch.

Holding together
  The stitches leave 2 separate parts.
  No stitch joins A to another piece.
  No stitch joins B to another piece.
