# Piping: the cord is shut in, but no stitch catches it
          1
~---------|---   #: cushion top
          |
   (------|---   #: bias strip
   (  --  |      #: cord
   (------|---
          |
~---------|---   #: cushion side
