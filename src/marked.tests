import ./helpers { seam_of }

test "passages, edges and pieces are marked where they're drawn" {
  expect rows(seam_of(["   1", "~--|----)", " --|- - )", "   |    )", "~--|----)"])) == [
    "1     1",
    "2  ~--+----)   A",
    "3   x-+o o )   B, C (loose)",
    "4     |    )",
    "5  ~--+----)   A",
  ]
}

test "a stitch that misses the cloth isn't marked as passing through it" {
  expect rows(seam_of(["  1", "--|"])) == ["1    1", "2  xx|   A (loose)"]
}

test "an edge inside a tube is marked as enclosed" {
  expect rows(seam_of(["(----)", "( -- )", "(----)"]))[1] == "2  ( oo )   B (loose)"
}

test "one very long row doesn't push the other rows' letters past column 120" {
  long = "~{"-".repeat(150)}~"
  expect rows(seam_of([long, "~-~"]))
    == ["1  {long}   A (loose)", "2  {"~-~".pad_end(120)}   B (loose)"]
}

test "notes are kept, without their control characters" {
  expect rows(seam_of(["  # ስፌት", "~-~ #\ttop\u{1b}"]))
    == ["1    # ስፌት", "2  ~-~   A (loose)  # top\u{fffd}"]
}

test "notes that are lined up clear of the letters stay lined up" {
  expect rows(seam_of([" 1          # needle", "~|-~        # shell"]))
    == ["1   1          # needle", "2  ~+-~   A    # shell"]
}

test "row numbers of any length leave the drawing lined up" {
  expect rows(seam_of(List.filled(10, "~-~")))[8..]
    == [" 9  ~-~   I (loose)", "10  ~-~   J (loose)"]
}

test "just the brackets that a sideways stitch passes through become braces" {
  expect rows(seam_of(["    1", "~--)=(--~", "~--) (--~"]))
    == ["1      1", "2  ~--}=\{--~   A, B", "3  ~--) (--~   A, B"]
}

test "the key explains braces only if one is made" {
  expect key(seam_of(["   1", "--)=", "--)"]))[1] == "} or \{ needle through a fold"
  expect key(seam_of(["    1", "--) =  # }", "--)"])) == key(seam_of(["--"]))
  expect key(seam_of([" 1", "-|)", "-|)"])).size == 2
}
