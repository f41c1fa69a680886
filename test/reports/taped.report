Marked copy
  1  # Pressed open and taped
  2       3     1     2
  3  ~----+----}={----+----~   A, B
  4       |  o-) (-o  |        A, B
  5     x-+-----------+-x      C

<Key with braces>

Pieces
  A has 1 fold, and lies on rows 3 and 4.
  B has 1 fold, and lies on rows 3 and 4.
  C lies flat on row 5.

Stitch 1
  Passes through 2 layers:
    A at its fold in column 11
    B at its fold in column 13
  Catches A once and B once, and holds them together.

Stitch 2
  Passes through 2 layers:
    B on row 3
    C on row 5
  Catches B once and C once, and holds them together.

Stitch 3
  Passes through 2 layers:
    A on row 3
    C on row 5
  Catches A once and C once, and holds them together.
  Encloses the edge of A at row 4, column 9.
  Encloses the edge of B at row 4, column 15.

Cut edges
  The edge of A at row 4, column 9 is enclosed, once stitch 3 is sewn.
  The edge of B at row 4, column 15 is enclosed, once stitch 3 is sewn.
  The edge of C at row 5, column 4 is exposed.
  The edge of C at row 5, column 20 is exposed.

Loose pieces
  None. Every piece is caught by a stitch.

Holding together
  A, B and C hold together, once stitch 2 is sewn.
