# The stitch runs off the lining
       1     2
~------|---  |
~------|     |
