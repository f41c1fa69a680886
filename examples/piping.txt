# Piping: the cord is shut in, but no stitch catches it
          1
~---------|---
          |
   (------|---
   (  --  |
   (------|---
          |
~---------|---
