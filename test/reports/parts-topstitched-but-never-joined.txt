# Topstitched, but never joined
     1           2
~----|----) (----|----~
   --|----) (----|--
