Marked copy
  1     1        2
  2  ~--+---) (--+---~   A, B  #: , back,
  3    x+---) (--+x      A, B

<Key>

Pieces
  A has 1 fold, and lies on rows 2 and 3.
  B (back) has 1 fold, and lies on rows 2 and 3.

Stitch 1
  Passes through 2 layers:
    A on row 2
    A on row 3
  Catches A twice, and no other piece.

Stitch 2
  Passes through 2 layers:
    back on row 2
    back on row 3
  Catches back twice, and no other piece.

Cut edges
  The edge of A at row 3, column 3 is exposed.
  The edge of back at row 3, column 14 is exposed.

Loose pieces
  None. Every piece is caught by a stitch.

Holding together
  The stitches leave 2 separate parts.
  No stitch joins A to another piece.
  No stitch joins back to another piece.
