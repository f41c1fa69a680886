# Flat-felled seam
         1       2
~--------|-------|---)
     (---|-------|-- )
     ( --|-------|---)
     (---|-------|--------~
