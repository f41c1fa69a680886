Marked copy
  1         1
  2  ~------+--x   A  #: dublé
  3  ~------+--x   B  #: duble<combining acute>
  4  ~------+--x   C  #: Dublé

<Key>

Pieces
  A (dublé) lies flat on row 2.
  B (duble<combining acute>) lies flat on row 3.
  C (Dublé) lies flat on row 4.

Stitch 1
  Passes through 3 layers:
    A (dublé) on row 2
    B (duble<combining acute>) on row 3
    Dublé on row 4
  Catches A (dublé) once, B (duble<combining acute>) once and Dublé once, and holds them together.

Cut edges
  The edge of A (dublé) at row 2, column 11 is exposed.
  The edge of B (duble<combining acute>) at row 3, column 11 is exposed.
  The edge of Dublé at row 4, column 11 is exposed.

Loose pieces
  None. Every piece is caught by a stitch.

Holding together
  A (dublé), B (duble<combining acute>) and Dublé hold together, once stitch 1 is sewn.
