import ./helpers { at, grid_of, refusal, seam_of }

fn stitches_in(rows: [Str]) -> List<Stitch> { find_all(grid_of(rows)) }

test "stitches are numbered from above or below, and come in the order of their numbers" {
  expect stitches_in([" 10", "-|--+-", "    |", "    9"]) == [
    Stitch { number: 9, direction: :down, first: at(2, 5), last: at(3, 5) },
    Stitch { number: 10, direction: :down, first: at(2, 2), last: at(2, 2) },
  ]
}

test "a number between two stitches belongs to the lower one" {
  expect stitches_in(["2", "|", "1", "|"]).map(stitch => (stitch.number, stitch.first.row))
    == [(1, 4), (2, 2)]
}

test "stitches side by side can be numbered from opposite ends" {
  expect stitches_in(["1", "||", " 2"]).map(stitch => stitch.first.column) == [1, 2]
}

test "each stitch needs one number of its own" {
  expect refusal(stitches_in, ["-|-"]) == (1, 2, :unnumbered_stitch)
  expect refusal(stitches_in, [" 1", " |", "---", " |"]) == (4, 2, :unnumbered_stitch)
  expect refusal(stitches_in, ["1", "|", "2"]) == (3, 1, :second_number)
  expect refusal(stitches_in, ["1 01", "| |"]) == (1, 3, :repeated_number(1))
  expect refusal(stitches_in, ["12", "||"]) == (1, 1, :shared_number)
}

test "a number that's misplaced or too large is refused" {
  expect refusal(stitches_in, ["1", " |"]) == (1, 1, :stray_number)
  expect refusal(stitches_in, [each("--1", "  1--"), "--|--"]) == (1, 3, :number_on_cloth)
  expect refusal(stitches_in, ["9223372036854775808", "|"]) == (1, 1, :number_too_large)
}

test "a sideways stitch is a whole run of = and brackets, and a space ends it" {
  expect stitches_in(["1", "=))=(( ) =", "         2"]) == [
    Stitch { number: 1, direction: :across, first: at(2, 1), last: at(2, 6) },
    Stitch { number: 2, direction: :across, first: at(2, 10), last: at(2, 10) },
  ]
  expect stitches_in(["))(("]).is_empty()
}

test "a sideways stitch's number touches any = of it, with any number of digits" {
  expect stitches_in([each("123", "  123", "    123"), "=)==="]).map(stitch => stitch.number)
    == [123]
  expect stitches_in([")=(", " 7"]).map(stitch => stitch.number) == [7]
  expect refusal(stitches_in, ["1", ")=("]) == (1, 1, :stray_number)
  expect refusal(stitches_in, ["1=="]) == (1, 1, :stray_number)
  expect refusal(stitches_in, ["))=("]) == (1, 3, :unnumbered_sideways_stitch)
}

test "the rules for numbers hold across both kinds of stitch" {
  expect stitches_in(["3 2 1", "| = |"]).map(stitch => stitch.direction) == [:down, :across, :down]
  expect stitches_in(["2", "|", "1", "="]).map(stitch => stitch.direction) == [:across, :down]
  expect stitches_in(["2", "=", "1", "|"]).map(stitch => stitch.direction) == [:down, :across]
  expect refusal(stitches_in, ["1 1", "| ="]) == (1, 3, :repeated_number(1))
  expect refusal(stitches_in, ["123", each("= =", "| =", "=)|")]) == (1, 1, :shared_number)
  expect refusal(stitches_in, ["1 2", "==="]) == (1, 3, :second_number)
  expect refusal(stitches_in, ["===", "1 2"]) == (2, 3, :second_number)
}

test "a = that touches a line is shown, and not the mistakes that it causes" {
  neighbor = each("-", "+", "|", "~")
  expect refusal(seam_of, [" {neighbor}=="]) == (1, 3, :equals_on_line)
  expect refusal(seam_of, ["=={neighbor}"]) == (1, 2, :equals_on_line)
  expect refusal(seam_of, ["--=)", "---)"]) == (1, 3, :equals_on_line)
}
