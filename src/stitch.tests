import ./helpers { at, grid_of, refusal }
import ./mistake { Problem }

fn stitches_in(rows: [Str]) -> List<Stitch> { find_all(grid_of(rows)) }

fn refused(rows: [Str]) -> (Int, Int, Problem)? {
  refusal(() => { _ = stitches_in(rows) })
}

test "stitches are numbered from above or below, and come in the order of their numbers" {
  expect stitches_in([" 10", "-|--+-", "    |", "    9"]) == [
    Stitch { number: 9, first: at(2, 5), last: at(3, 5) },
    Stitch { number: 10, first: at(2, 2), last: at(2, 2) },
  ]
}

test "a number between two stitches belongs to the lower one" {
  expect stitches_in(["2", "|", "1", "|"]).map(stitch => (stitch.number, stitch.first.row))
    == [(1, 4), (2, 2)]
}

test "stitches side by side can be numbered from opposite ends" {
  expect stitches_in(["1", "||", " 2"]).map(stitch => stitch.first.column) == [1, 2]
}

test "each stitch needs one number of its own" {
  expect refused(["-|-"]) == (1, 2, :unnumbered_stitch)
  expect refused([" 1", " |", "---", " |"]) == (4, 2, :unnumbered_stitch)
  expect refused(["1", "|", "2"]) == (3, 1, :second_number)
  expect refused(["1 01", "| |"]) == (1, 3, :repeated_number(1))
  expect refused(["12", "||"]) == (1, 1, :shared_number)
}

test "a number that's misplaced or too large is refused" {
  expect refused(["1", " |"]) == (1, 1, :stray_number)
  expect refused([each("--1", "  1--"), "--|--"]) == (1, 3, :number_on_cloth)
  expect refused(["9223372036854775808", "|"]) == (1, 1, :number_too_large)
}
