# Pressed open and taped
     3     1     2
~----|----)=(----|----~
     |  --) (--  |
   --|-----------|--
