import ./fold
import ./helpers { grid_of, refusal }

// Sums up each strip as its row, and the column and ending of each end.
fn strips_in(rows: [Str]) -> List<Text> {
  grid = grid_of(rows)
  find_all(grid, fold.find_all(grid)).map(strip => {
    (left, right) = (strip.left, strip.right)
    "{strip.row}: {left.column} {left.ending.name}, {right.column} {right.ending.name}"
  })
}

test "a strip is cut, folds or carries on at each end" {
  expect strips_in(["~---)", "  --)"]) == ["1: 1 carries_on, 5 fold", "2: 3 cut, 5 fold"]
}

test "a space parts two strips, and a stitch doesn't" {
  expect strips_in(["- -|-+-"]) == ["1: 1 cut, 1 cut", "1: 3 cut, 7 cut"]
}

test "a stitch beside a cut edge isn't on the strip, but one beside a fold or a ~ is" {
  expect strips_in(["|--||"]) == ["1: 2 cut, 3 cut"]
  expect strips_in(["~|-|)", "  -|)"]) == ["1: 1 carries_on, 5 fold", "2: 3 cut, 5 fold"]
  expect strips_in(["||"]).is_empty()
}

test "an undrawn tip takes only the line on its open side" {
  expect strips_in(["-- --", "  )", "--"])
    == ["1: 1 cut, 3 fold", "1: 4 cut, 5 cut", "3: 1 cut, 3 fold"]
}

test "a ~ or a + in the wrong place is refused" {
  expect refusal(strips_in, ["--~--"]) == (1, 3, :stray_tilde)
  expect refusal(strips_in, ["~~--"]) == (1, 1, :stray_tilde)
  expect refusal(strips_in, ["-- ~"]) == (1, 4, :stray_tilde)
  expect refusal(strips_in, ["--+"]) == (1, 3, :plus_at_edge)
}
