Marked copy
  1          1
  2  ~------}={------~   A, B  #፡ ፊት፥ ጀርባ
  3     x---) (---x      A, B

<Key with braces>

Pieces
  A (ፊት) has 1 fold, and lies on rows 2 and 3.
  B (ጀርባ) has 1 fold, and lies on rows 2 and 3.

Stitch 1
  Passes through 2 layers:
    ፊት at its fold in column 8
    ጀርባ at its fold in column 10
  Catches ፊት once and ጀርባ once, and holds them together.

Cut edges
  The edge of ፊት at row 3, column 4 is exposed.
  The edge of ጀርባ at row 3, column 14 is exposed.

Loose pieces
  None. Every piece is caught by a stitch.

Holding together
  ፊት and ጀርባ hold together, once stitch 1 is sewn.
