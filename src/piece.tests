import ./fold
import ./helpers { grid_of }
import ./strip

// For each strip, in reading order, its piece.
fn pieces_in(rows: [Str]) -> List<Piece> {
  grid = grid_of(rows)
  folds = fold.find_all(grid)
  strips = strip.find_all(grid, folds)
  find_all(strips, folds).of_strip
}

test "a piece is followed through all of its folds" {
  expect pieces_in([" ---)", "(-- )", "(---)"]) == [0, 0, 0]
}

test "pieces that hook into each other stay two" {
  expect pieces_in(["----)", " (- )", " ( -)", " (----"]) == [0, 1, 0, 1]
}

test "lines that only lie together are separate pieces" {
  expect pieces_in(["-- --", "-----"]) == [0, 1, 2]
}

test "a tube is one piece" { expect pieces_in(["(--)", "(--)"]) == [0, 0] }
