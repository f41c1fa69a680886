# Hem, turned twice
          1
~---------|-------)
       (--|----   )
       (--|-------)
