Marked copy
  1            1
  2  ~---------+-------)   A  # outside
  3         (--+---o   )   A
  4         (--+-------)   A  #:   trouser leg   # turned twice, then pressed

<Key>

Pieces
  A (trouser leg) has 2 folds, and lies on rows 2, 3 and 4.

Stitch 1
  Passes through 3 layers:
    trouser leg on row 2
    trouser leg on row 3
    trouser leg on row 4
  Catches trouser leg 3 times, and no other piece.
  Encloses the edge of trouser leg at row 3, column 15.

Cut edges
  The edge of trouser leg at row 3, column 15 is enclosed, once stitch 1 is sewn.

Loose pieces
  None. Every piece is caught by a stitch.
