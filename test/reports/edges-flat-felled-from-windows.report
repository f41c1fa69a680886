Marked copy
  1  # Flat-felled seam
  2           10      5
  3  ~--------+-------+---)        A
  4       (---+-------+-o )        B
  5       ( o-+-------+---)        A
  6       (---+-------+--------~   B

<Key>

Pieces
  A has 1 fold, and lies on rows 3 and 5.
  B has 1 fold, and lies on rows 4 and 6.

Stitch 5
  Passes through 4 layers:
    A on row 3
    B on row 4
    A on row 5
    B on row 6
  Catches A twice and B twice, and holds them together.
  Encloses the edge of B at row 4, column 20.
  Encloses the edge of A at row 5, column 8.

Stitch 10
  Passes through 4 layers:
    A on row 3
    B on row 4
    A on row 5
    B on row 6
  Catches A twice and B twice, and holds them together.

Cut edges
  The edge of B at row 4, column 20 is enclosed, once stitch 5 is sewn.
  The edge of A at row 5, column 8 is enclosed, once stitch 5 is sewn.

Loose pieces
  None. Every piece is caught by a stitch.

Holding together
  A and B hold together, once stitch 5 is sewn.
