Marked copy
  1       3     1     2
  2  ~----+----}={----+----~   A, B  #: front, back
  3       |  o-) (-o  |        A, B  #: front,back
  4     x-+-----------+-x      C  #: Seam tape

<Key with braces>

Pieces
  A (front) has 1 fold, and lies on rows 2 and 3.
  B (back) has 1 fold, and lies on rows 2 and 3.
  C (Seam tape) lies flat on row 4.

Stitch 1
  Passes through 2 layers:
    front at its fold in column 11
    back at its fold in column 13
  Catches front once and back once, and holds them together.

Stitch 2
  Passes through 2 layers:
    back on row 2
    Seam tape on row 4
  Catches back once and Seam tape once, and holds them together.

Stitch 3
  Passes through 2 layers:
    front on row 2
    Seam tape on row 4
  Catches front once and Seam tape once, and holds them together.
  Encloses the edge of front at row 3, column 9.
  Encloses the edge of back at row 3, column 15.

Cut edges
  The edge of front at row 3, column 9 is enclosed, once stitch 3 is sewn.
  The edge of back at row 3, column 15 is enclosed, once stitch 3 is sewn.
  The edge of Seam tape at row 4, column 4 is exposed.
  The edge of Seam tape at row 4, column 20 is exposed.

Loose pieces
  None. Every piece is caught by a stitch.

Holding together
  front, back and Seam tape hold together, once stitch 2 is sewn.
