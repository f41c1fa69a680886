Marked copy
  1         1
  2  ~------+--x   A  #፡ የፊት፡ገበር   # ማስታወሻ
  3  ~------+--x   B  # ፡ ቀሚስ

<Key>

Pieces
  A (የፊት፡ገበር) lies flat on row 2.
  B lies flat on row 3.

Stitch 1
  Passes through 2 layers:
    የፊት፡ገበር on row 2
    B on row 3
  Catches የፊት፡ገበር once and B once, and holds them together.

Cut edges
  The edge of የፊት፡ገበር at row 2, column 11 is exposed.
  The edge of B at row 3, column 11 is exposed.

Loose pieces
  None. Every piece is caught by a stitch.

Holding together
  የፊት፡ገበር and B hold together, once stitch 1 is sewn.
