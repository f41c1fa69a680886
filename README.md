# seam

Reads a typed cross section of a seam. SPEC.md says what it is for.
