Marked copy
  1         1
  2  ~------+--x   A  #: front and facing
  3  ~------+--x   B  #: waistband
  4
  5  ~---x         C (loose)  #: front

<Key>

Pieces
  A (front and facing) lies flat on row 2.
  B (waistband) lies flat on row 3.
  C (front) lies flat on row 5.

Stitch 1
  Passes through 2 layers:
    A (front and facing) on row 2
    waistband on row 3
  Catches A (front and facing) once and waistband once, and holds them together.

Cut edges
  The edge of A (front and facing) at row 2, column 11 is exposed.
  The edge of waistband at row 3, column 11 is exposed.
  The edge of front at row 5, column 5 is exposed.

Loose pieces
  No stitch catches front.

Holding together
  The stitches leave 2 separate parts.
  A (front and facing) and waistband hold together, once stitch 1 is sewn.
  No stitch joins front to another piece.
