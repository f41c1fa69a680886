Marked copy
  1         1
  2  ~------+--x   A  #: skirt
  3  ~------+--x   B  #: facing

<Key>

Pieces
  A (skirt) lies flat on row 2.
  B (facing) lies flat on row 3.

Stitch 1
  Passes through 2 layers:
    skirt on row 2
    facing on row 3
  Catches skirt once and facing once, and holds them together.

Cut edges
  The edge of skirt at row 2, column 11 is exposed.
  The edge of facing at row 3, column 11 is exposed.

Loose pieces
  None. Every piece is caught by a stitch.

Holding together
  skirt and facing hold together, once stitch 1 is sewn.
