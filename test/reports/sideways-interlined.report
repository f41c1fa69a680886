Marked copy
  1  # Interlined, and tacked first
  2      1             2
  3  ~---+----) 3 (----+---~   A, B
  4  ~---+---}}==={{---+---~   C, D
  5        x-))   ((-x         C, D
  6        x--)   (--x         A, B

<Key with braces>

Pieces
  A has 1 fold, and lies on rows 3 and 6.
  B has 1 fold, and lies on rows 3 and 6.
  C has 1 fold, and lies on rows 4 and 5.
  D has 1 fold, and lies on rows 4 and 5.

Stitch 1
  Passes through 2 layers:
    A on row 3
    C on row 4
  Catches A once and C once, and holds them together.

Stitch 2
  Passes through 2 layers:
    B on row 3
    D on row 4
  Catches B once and D once, and holds them together.

Stitch 3
  Passes through 4 layers:
    C at its fold in column 9
    A at its fold in column 10
    B at its fold in column 14
    D at its fold in column 15
  Catches C once, A once, B once and D once, and holds them together.

Cut edges
  The edge of C at row 5, column 7 is exposed.
  The edge of D at row 5, column 17 is exposed.
  The edge of A at row 6, column 7 is exposed.
  The edge of B at row 6, column 17 is exposed.

Loose pieces
  None. Every piece is caught by a stitch.

Holding together
  A, B, C and D hold together, once stitch 3 is sewn.
