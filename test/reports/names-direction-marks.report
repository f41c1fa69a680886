Marked copy
  1         1
  2  ~------+--x   A  #: �بطانة
  3  ~------+--x   B  #: skirt�

<Key>

Pieces
  A (بطانة) lies flat on row 2.
  B (skirt) lies flat on row 3.

Stitch 1
  Passes through 2 layers:
    بطانة on row 2
    skirt on row 3
  Catches بطانة once and skirt once, and holds them together.

Cut edges
  The edge of بطانة at row 2, column 11 is exposed.
  The edge of skirt at row 3, column 11 is exposed.

Loose pieces
  None. Every piece is caught by a stitch.

Holding together
  بطانة and skirt hold together, once stitch 1 is sewn.
