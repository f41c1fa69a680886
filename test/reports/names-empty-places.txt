   1        2
~--|---) (--|---~   #: , back,
  -|---) (--|-
