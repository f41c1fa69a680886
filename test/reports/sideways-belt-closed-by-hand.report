Marked copy
  1  # A belt, closed by hand
  2  (---------------)   A
  3  (   o-- 12 --o  )   A, A
  4  (     =}=={=    )
  5  (------    -----)   A, A

<Key with braces>

Pieces
  A has 4 folds, and lies on rows 2, 3 and 5.

Stitch 12
  Passes through 2 layers:
    A at its fold in column 8
    A at its fold in column 11
  Catches A twice, and no other piece.
  Encloses the edge of A at row 3, column 5.
  Encloses the edge of A at row 3, column 14.

Cut edges
  The edge of A at row 3, column 5 is enclosed, once stitch 12 is sewn.
  The edge of A at row 3, column 14 is enclosed, once stitch 12 is sewn.

Loose pieces
  None. Every piece is caught by a stitch.
