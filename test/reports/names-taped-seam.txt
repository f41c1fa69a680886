     3     1     2
~----|----)=(----|----~   #: front, back
     |  --) (--  |        #: front,back
   --|-----------|--      #: Seam tape
