Marked copy
  1         1
  2  ~------+---)   A  #: seam tape
  3      x--+---)   A  #: seam<no-break space> tape<zero-width space>

<Key>

Pieces
  A (seam tape) has 1 fold, and lies on rows 2 and 3.

Stitch 1
  Passes through 2 layers:
    seam tape on row 2
    seam tape on row 3
  Catches seam tape twice, and no other piece.

Cut edges
  The edge of seam tape at row 3, column 5 is exposed.

Loose pieces
  None. Every piece is caught by a stitch.
