       1
~------|---   #: dublé
~------|---   #: duble<combining acute>
~------|---   #: Dublé
