import ./helpers { at, grid_of, refusal }

fn folds_in(rows: [Str]) -> List<Fold> { find_all(grid_of(rows)) }

test "a fold joins the lines at its top and bottom, and not one that's tucked in" {
  expect folds_in(["---)", "-- )", "---)"])
    == [Fold { top: at(1, 4), bottom: at(3, 4), open_side: :left }]
  expect folds_in(["(-", "(-"]) == [Fold { top: at(1, 1), bottom: at(2, 1), open_side: :right }]
}

test "brackets may stand between their lines" {
  expect folds_in(["---", "   )", "---"])
    == [Fold { top: at(1, 4), bottom: at(3, 4), open_side: :left }]
}

test "a line reaches its fold through a stitch" {
  expect folds_in(["-|)", " |)", "-+)"])
    == [Fold { top: at(1, 3), bottom: at(3, 3), open_side: :left }]
}

test "a stitch alone is no line" {
  expect refusal(folds_in, ["(|~", "(|-"]) == (1, 1, :unjoined_fold)
  expect refusal(folds_in, ["(+~", "(|-"]) is none
}

test "folds nest" {
  expect folds_in(["---)", "--))", "--))", "---)"]).map(fold => (fold.top, fold.bottom))
    == [(at(1, 4), at(4, 4)), (at(2, 3), at(3, 3))]
}

test "a fold needs a line at each tip, on its open side" {
  expect refusal(folds_in, ["--)"]) == (1, 3, :unjoined_fold)
  expect refusal(folds_in, ["--)", "  )"]) == (1, 3, :unjoined_fold)
  expect refusal(folds_in, ["--)", "--)", "  )"]) == (1, 3, :unjoined_fold)
  expect refusal(folds_in, ["--", "--)", "--"]) == (2, 3, :unjoined_fold)
  expect refusal(folds_in, ["--", "  (", "--"]) == (2, 3, :unjoined_fold)
  expect refusal(folds_in, ["---", "  )", "---"]) == (2, 3, :unjoined_fold)
}

test "a fold that could be read in two ways is refused" {
  expect refusal(folds_in, ["--)", "--)", "--)", "--)"]) == (2, 3, :too_many_lines_at_fold)
  expect refusal(folds_in, ["--)--", "--)"]) == (1, 3, :line_behind_fold)
  expect refusal(folds_in, ["--", "  )", "--", "  )", "--"]) == (3, 3, :crowded_fold)
}
