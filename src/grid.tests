test "glyphs are found by row and column, and the paper around them is blank" {
  grid = Grid.read(" 1\n-|)")
  expect grid.at(Spot { row: 1, column: 2 }) == :digit
  expect grid.at(Spot { row: 2, column: 3 }) == :right_bracket
  expect grid.at(Spot { row: each(0, 3), column: 2 }) == :blank
  expect grid.at(Spot { row: 1, column: each(0, 1, 3) }) == :blank
  expect grid.spots_with([:bar]) == [Spot { row: 2, column: 2 }]
}

test "a note may be in any script, and is no part of the drawing" {
  expect Grid.read("---  # ስፌት |1|").rows == [Row { drawn: "---  ", note: "# ስፌት |1|" }]
}

test "a file from Windows reads the same" {
  expect Grid.read("\u{feff}--\r\n -\r\n").rows == Grid.read("--\n -").rows
}

expect Grid.read("--\n -*") fails Mistake {
  spot: Spot { row: 2, column: 3 },
  problem: :unknown('*'),
}

expect Grid.read("\t--") fails Mistake { spot: Spot { row: 1, column: 1 }, problem: :unknown('\t') }

test "a run goes as far as its glyphs do" {
  grid = Grid.read("-| -\n |")
  expect grid.runs(:across, [:dash, :bar]).map(run => run.size) == [2, 1, 1]
  expect grid.runs(:down, [:bar]) == [[Spot { row: 1, column: 2 }, Spot { row: 2, column: 2 }]]
}
