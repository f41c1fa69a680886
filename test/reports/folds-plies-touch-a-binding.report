Marked copy
  1       1
  2    x--+---x    A
  3  ~----+----)   B
  4  ~----+----)   B
  5    x--+---x    C

<Key>

Pieces
  A lies flat on row 2.
  B has 1 fold, and lies on rows 3 and 4.
  C lies flat on row 5.

Stitch 1
  Passes through 4 layers:
    A on row 2
    B on row 3
    B on row 4
    C on row 5
  Catches A once, B twice and C once, and holds them together.

Cut edges
  The edge of A at row 2, column 3 is exposed.
  The edge of A at row 2, column 10 is exposed.
  The edge of C at row 5, column 3 is exposed.
  The edge of C at row 5, column 10 is exposed.

Loose pieces
  None. Every piece is caught by a stitch.

Holding together
  A, B and C hold together, once stitch 1 is sewn.
