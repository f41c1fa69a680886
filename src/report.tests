import random
import ./helpers { seam_of }
import ./model { as_compared }

test "each piece is described by its folds and rows" {
  expect describe_pieces(seam_of(["--- --) (-)", "    --) (-)"])) == [
    "A lies flat on row 1.",
    "B has 1 fold, and lies on rows 1 and 2.",
    "C is a closed tube with 2 folds, and lies on rows 1 and 2.",
  ]
}

test "a named piece is listed by its letter and then its name" {
  expect describe_pieces(seam_of(["-- -- #: , yoke"]))
    == ["A lies flat on row 1.", "B (yoke) lies flat on row 1."]
}

test "a row that a piece comes back to is named once" {
  expect describe_pieces(seam_of(["(-----)", "(-- --)"]))
    == ["A has 2 folds, and lies on rows 1 and 2."]
}

fn first_stitch_in(rows: [Str]) -> List<Text> {
  seam = seam_of(rows)
  describe_layers(seam, seam.stitches[0])
}

test "a stitch is described by its layers, from the top" {
  expect first_stitch_in([" 1", "-|-)", "-| )", "-|-)"]) == [
    "Passes through 2 layers:",
    "  A on row 2",
    "  A on row 4",
    "Catches A twice, and no other piece.",
  ]
  expect first_stitch_in([" 1", "-|--)", "-|- )", "-|--)"]).last()
    == "Catches A twice and B once, and holds them together."
  expect first_stitch_in([" 1", " |", "---"]) == ["Passes through no cloth."]
}

test "a sideways stitch is described by its folds, from the left" {
  expect first_stitch_in(["    1 (--", "---)==(", "---)  (--"]) == [
    "Passes through 2 layers:",
    "  B at its fold in column 4",
    "  A at its fold in column 7",
    "Catches B once and A once, and holds them together.",
  ]
  expect first_stitch_in([" 1", "===", "---"]) == ["Passes through no cloth."]
}

test "each loose piece is named" {
  expect describe_loose_pieces(seam_of(["- 1 -", " -|-"]))
    == ["No stitch catches A.", "No stitch catches B."]
  expect describe_loose_pieces(seam_of([" 1", "-|-"]))
    == ["None. Every piece is caught by a stitch."]
}

test "each cut edge gets a verdict" {
  expect describe_edges(seam_of(["  1", "~-|--)", " -|- )", "~-|--)"])) == [
    "The edge of B at row 3, column 2 is exposed.",
    "The edge of B at row 3, column 4 is enclosed, once stitch 1 is sewn.",
  ]
  expect describe_edges(seam_of(["(---)", "( - )", "(---)"]))[0]
    == "The edge of B at row 2, column 3 (left end) is enclosed, inside a tube."
  expect describe_edges(seam_of(["~-~"])) == ["None."]
}

test "a stitch is told which edges it encloses, and which it just misses" {
  expect edge_remarks(seam_of(["  4", "~-|--)", "~-|  )", "~-|--)"]))[4]
    == ["Just misses the edge of B at row 3, column 2."]
  expect edge_remarks(seam_of(["  4", "~-|--)", "~-|- )", "~-|--)"]))[4]
    == ["Encloses the edge of B at row 3, column 4."]
}

test "a stitch just misses an edge on either side, and on any of its rows" {
  expect edge_remarks(seam_of(["  4", "  |-~", "~-|", "  |-~"]))[4] == [
    "Just misses the edge of A at row 2, column 4.",
    "Just misses the edge of B at row 3, column 2.",
    "Just misses the edge of C at row 4, column 4.",
  ]
}

test "a stitch doesn't just miss an edge that it's short of, a space from or sewn behind" {
  expect edge_remarks(seam_of(["   4", "~- |", "  -|-", "~--"])).is_empty()
}

fn parts_in(rows: [Str]) -> List<Text> { describe_parts(seam_of(rows)) }

test "a part is complete at the stitch that brings in its last piece, and not at a later one" {
  expect parts_in([" 0 7", "-|-|-", "-|-|-"]) == ["A and B hold together, once stitch 0 is sewn."]
  expect parts_in([" 1   2", "-|- -|-", "-|---|-"])
    == ["A, B and C hold together, once stitch 2 is sewn."]
  expect parts_in([" 3 1", "-|-|-", "-|-|-", "-|---"])
    == ["A, B and C hold together, once stitch 3 is sewn."]
}

test "two parts become one at the stitch that joins them" {
  expect parts_in([" 2", "-|- 3", "-|--|-", " 1  |", "-|--|-", "-|-"])
    == ["A, B, C and D hold together, once stitch 3 is sewn."]
}

test "separate parts are counted, and come in the order of their first pieces" {
  expect parts_in([" 2    1", "-|- - |", "-|-  -|-", "-|-  -|-"]) == [
    "The stitches leave 3 separate parts.",
    "A, C and E hold together, once stitch 2 is sewn.",
    "No stitch joins B to another piece.",
    "D and F hold together, once stitch 1 is sewn.",
  ]
}

test "being shut in joins nothing" {
  expect parts_in([" 1", "-|---)", " | - )", "-|---)"]) == [
    "The stitches leave 2 separate parts.",
    "No stitch joins A to another piece.",
    "No stitch joins B to another piece.",
  ]
}

test "Z comes before AA in a part" {
  expect parts_in([" 1"] + List.filled(27, "-|-"))[0].contains("Y, Z and AA hold together")
}

test "names leave the pieces in the order of their letters" {
  expect parts_in([" 1", "-|- #: yoke", "-|- #: back"])
    == ["yoke and back hold together, once stitch 1 is sewn."]
  expect describe_loose_pieces(seam_of(["- - #: yoke, back"]))
    == ["No stitch catches yoke.", "No stitch catches back."]
}

test "pieces that share a name are counted apart, and the loose one can be told from the others" {
  rows = [" 1", "-|- - #: lining, lining", "-|- #: lining"]
  expect first_stitch_in(rows).last()
    == "Catches A (lining) once and C (lining) once, and holds them together."
  expect describe_loose_pieces(seam_of(rows)) == ["No stitch catches B (lining)."]
  expect parts_in(rows)[1..] == [
    "A (lining) and C (lining) hold together, once stitch 1 is sewn.",
    "No stitch joins B (lining) to another piece.",
  ]
}

// Counts a list's items as a reader would. A comma or an "and" parts them, unless it's in brackets.
fn count_items(list: Str) -> Int {
  outside = list.split('(').map(part => copy (part.cut(')').1 else part)).join("")
  1
    + outside.count(",")
    + as_compared(outside).words().list().count(word => word.lower_ascii() == "and")
}

test "whatever they're named, a list of pieces reads as just that many" (seed: Int) {
  var rng = random.new(seed), rows: List<Text> = [" 1"]
  words: List<Str> = ["front", "band", "and", "And", "AND", "a\u{200b}nd", "once", "A", "ፊት"]
  spaces: List<Str> = [" ", "\u{a0}", "\t", " \u{200b} ", ""]
  count = rng.between(2, 5)
  for _ in 0..count {
    name = List.filled_by(
      rng.below(4),
      _ => "{words[rng.below(words.size)]}{spaces[rng.below(spaces.size)]}",
    )
    rows.push("-|- #: {name.join("")}")
  }

  seam = Seam.read(rows.join("\n"))
  expect count_items(describe_parts(seam)[0].cut_text(" hold together").0) == count
  expect count_items(describe_layers(seam, seam.stitches[0])[count + 1].cut_text(", and holds").0)
    == count
}

test "an edge that's just missed is called by its piece's name" {
  expect edge_remarks(seam_of(["  4", "~-| #: yoke"]))[4]
    == ["Just misses the edge of yoke at row 2, column 2."]
}

test "one piece alone gets no section on holding together" {
  expect not describe(seam_of([" 1", "-|-)", "-|-)"])).contains("Holding together")
}

expect listed(["A"]) == "A" and listed(["A", "B", "C"]) == "A, B and C"
