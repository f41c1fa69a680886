Marked copy
  1         1      #: <zero-width space>
  2  ~------+--x   A  #: <zero-width space>
  3  ~------+--x   B  #: A<zero-width space>

<Key>

Pieces
  A lies flat on row 2.
  B (A<zero-width space>) lies flat on row 3.

Stitch 1
  Passes through 2 layers:
    A on row 2
    B (A<zero-width space>) on row 3
  Catches A once and B (A<zero-width space>) once, and holds them together.

Cut edges
  The edge of A at row 2, column 11 is exposed.
  The edge of B (A<zero-width space>) at row 3, column 11 is exposed.

Loose pieces
  None. Every piece is caught by a stitch.

Holding together
  A and B (A<zero-width space>) hold together, once stitch 1 is sewn.
