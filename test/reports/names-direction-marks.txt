       1
~------|---   #: <right-to-left mark>بطانة
~------|---   #: skirt<left-to-right mark>
