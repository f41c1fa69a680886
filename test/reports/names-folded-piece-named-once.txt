          1
~---------|-------)   # outside
       (--|----   )
       (--|-------)   #:   trouser leg   # turned twice, then pressed
