       1      #: <zero-width space>
~------|---   #: <zero-width space>
~------|---   #: A<zero-width space>
