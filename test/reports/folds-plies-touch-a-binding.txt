     1
  ---|----
~----|----)
~----|----)
  ---|----
