fn seam_of(rows: [Str]) -> Seam { Seam.read(rows.join("\n")) }

test "each piece is described by its folds and rows" {
  expect describe_pieces(seam_of(["--- --) (-)", "    --) (-)"])) == [
    "A lies flat on row 1.",
    "B has 1 fold, and lies on rows 1 and 2.",
    "C is a closed tube with 2 folds, and lies on rows 1 and 2.",
  ]
}

test "a row that a piece comes back to is named once" {
  expect describe_pieces(seam_of(["(-----)", "(-- --)"]))
    == ["A has 2 folds, and lies on rows 1 and 2."]
}

expect listed(["A"]) == "A" and listed(["A", "B", "C"]) == "A, B and C"
