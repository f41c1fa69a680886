# Interlined, and tacked first
    1             2
~---|----) 3 (----|---~
~---|---))===((---|---~
      --))   ((--
      ---)   (---
