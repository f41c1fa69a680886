# Plain seam, pressed open
        1
~------)=(------~
   ----) (----
