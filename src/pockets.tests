import ./fold
import ./helpers { grid_of }
import ./stitch
import ./strip

fn walls_in(rows: [Str]) -> Walls {
  grid = grid_of(rows)
  folds = fold.find_all(grid)
  Walls(strip.find_all(grid, folds), folds, stitch.find_all(grid))
}

fn places(gaps: [Gap]) -> List<(Int, Int)> { gaps.map(gap => (gap.row, gap.column)).sorted() }

fn pockets_in(rows: [Str]) -> List<(Int, Int)> { places(find(walls_in(rows)).keys()) }

test "a stitch closes a fold" {
  expect pockets_in([" 1", "-|-)", "-|-)"]) == [(2, 2), (2, 3)]
  expect pockets_in(["---)", "---)"]).is_empty()
}

test "two stitches close the space between two layers, and one doesn't" {
  expect pockets_in([" 1 2", "-|-|-", "-|-|-"]) == [(2, 2), (2, 3)]
  expect pockets_in([" 1", "-|---", "-|---"]).is_empty()
}

test "a break in the cloth lets the outside in" {
  expect pockets_in([" 1   2", "-|- -|-", "-|---|-"]).is_empty()
}

test "a stitch that only touches the cloth closes nothing" {
  expect pockets_in([" 1", "-|-)", " | )", "---)"]).is_empty()
  expect pockets_in([" 1", "-|-)", " |-)"]).is_empty()
}

test "a fold between its lines is as tight as any other" {
  expect pockets_in([" 1", "-|", " |)", "-|"]) == [(2, 2), (3, 2)]
}
