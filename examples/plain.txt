# Plain seam
           1
~----------|-----
~----------|-----
