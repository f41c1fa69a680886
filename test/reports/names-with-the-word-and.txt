       1
~------|---   #: front and facing
~------|---   #: waistband

~----         #: front
