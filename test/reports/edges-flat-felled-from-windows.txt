# Flat-felled seam<CR>
         10      5<CR>
~--------|-------|---)<CR>
     (---|-------|-- )<CR>
     ( --|-------|---)<CR>
     (---|-------|--------~<CR>
