# A binding whose stitch misses the cloth
          1
        --|------)
~-------  |      )
        --|------)
