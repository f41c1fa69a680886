       1
~------|---   #: skirt
~------|---   #: facing
