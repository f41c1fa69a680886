# The stitch stops short
~------)    (------~
      =)=== (
   ----)  1 (----
