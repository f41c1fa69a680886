# French seam
       2
~------|------------)
       |       1    )
       |   ----|----)
       |       |
       |   ----|----)
       |            )
~------|------------)
