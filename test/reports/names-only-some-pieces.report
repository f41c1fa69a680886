Marked copy
  1            1
  2  ~---------+--x   A
  3            |
  4     (------+--x   B  #: bias strip
  5     (  oo  |      C (loose)  #: cord
  6     (------+--x   B
  7            |
  8  ~---------+--x   D  # : cushion

<Key>

Pieces
  A lies flat on row 2.
  B (bias strip) has 1 fold, and lies on rows 4 and 6.
  C (cord) lies flat on row 5.
  D lies flat on row 8.

Stitch 1
  Passes through 4 layers:
    A on row 2
    bias strip on row 4
    bias strip on row 6
    D on row 8
  Catches A once, bias strip twice and D once, and holds them together.
  Encloses the edge of cord at row 5, column 7.
  Encloses the edge of cord at row 5, column 8.

Cut edges
  The edge of A at row 2, column 14 is exposed.
  The edge of bias strip at row 4, column 14 is exposed.
  The edge of cord at row 5, column 7 is enclosed, once stitch 1 is sewn.
  The edge of cord at row 5, column 8 is enclosed, once stitch 1 is sewn.
  The edge of bias strip at row 6, column 14 is exposed.
  The edge of D at row 8, column 14 is exposed.

Loose pieces
  No stitch catches cord.

Holding together
  The stitches leave 2 separate parts.
  A, bias strip and D hold together, once stitch 1 is sewn.
  No stitch joins cord to another piece.
