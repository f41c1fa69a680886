Marked copy
  1  # Plain seam, pressed open
  2          1
  3  ~------}={------~   A, B
  4     x---) (---x      A, B

<Key with braces>

Pieces
  A has 1 fold, and lies on rows 3 and 4.
  B has 1 fold, and lies on rows 3 and 4.

Stitch 1
  Passes through 2 layers:
    A at its fold in column 8
    B at its fold in column 10
  Catches A once and B once, and holds them together.

Cut edges
  The edge of A at row 4, column 4 is exposed.
  The edge of B at row 4, column 14 is exposed.

Loose pieces
  None. Every piece is caught by a stitch.

Holding together
  A and B hold together, once stitch 1 is sewn.
