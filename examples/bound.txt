# Bound edge
          1
       (--|------)
       (--|---   )
~---------|----- )
       (--|---   )
       (--|------)
