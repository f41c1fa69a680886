Marked copy
  1  # French seam
  2         2
  3  ~------+------------)   A
  4         |       1    )
  5         |   o---+----)   A
  6         |       |
  7         |   o---+----)   B
  8         |            )
  9  ~------+------------)   B

<Key>

Pieces
  A has 1 fold, and lies on rows 3 and 5.
  B has 1 fold, and lies on rows 7 and 9.

Stitch 1
  Passes through 2 layers:
    A on row 5
    B on row 7
  Catches A once and B once, and holds them together.

Stitch 2
  Passes through 2 layers:
    A on row 3
    B on row 9
  Catches A once and B once, and holds them together.
  Encloses the edge of A at row 5, column 12.
  Encloses the edge of B at row 7, column 12.

Cut edges
  The edge of A at row 5, column 12 is enclosed, once stitch 2 is sewn.
  The edge of B at row 7, column 12 is enclosed, once stitch 2 is sewn.

Loose pieces
  None. Every piece is caught by a stitch.

Holding together
  A and B hold together, once stitch 1 is sewn.
