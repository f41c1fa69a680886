# A cord in a tube
(-------)
(   -   )
(-------)
