       1
~------|---)   #: seam tape
    ---|---)   #: seam<no-break space> tape<zero-width space>
