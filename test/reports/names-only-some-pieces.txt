          1
~---------|---
          |
   (------|---   #: bias strip
   (  --  |      #: cord
   (------|---
          |
~---------|---   # : cushion
