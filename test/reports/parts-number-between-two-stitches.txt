     2
~----|---
~----|---
     1
~----|---
     |   )
   --|---
