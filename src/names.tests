import ./helpers { refusal, seam_of }
import ./seam { NoCloth }

fn full_names(rows: [Str]) -> List<Text> {
  seam = seam_of(rows)
  List.filled_by(seam.cloth.pieces.count, piece => seam.mentions.in_full(piece))
}

test "names go to the lines of their own row, from the left" {
  expect full_names(["- -", "- - - #: a, , c", "- - #: d"])
    == ["A", "B", "C (a)", "D", "E (c)", "F (d)", "G"]
}

test "a row's lines are counted from the left, whatever their letters" {
  expect full_names(["   (-", "-- (- #: cord, binding"]) == ["A (binding)", "B (cord)"]
}

test "a stitch that's beside the cloth isn't a line" {
  expect full_names(["1", "| -- #: tape"]) == ["A (tape)"]
}

test "one name is enough for a folded piece, on any of its lines, and it may be repeated" {
  (top, bottom) = each(("#: hem", ""), ("", "#: hem"), ("", "#: , hem"), ("#:hem", "#: hem ,hem"))
  expect full_names(["(-----) {top}", "(-- --) {bottom}"]) == ["A (hem)"]
}

test "an empty place needs no line" { expect full_names(["#: , ", "-- #: a,,\t"]) == ["A (a)"] }

test "of the ways that a piece's name is typed, the first is printed" {
  expect full_names(["(-----) #: \u{200b}", "(-- --) #: a\u{a0}b, a b"]) == ["A (a\u{a0}b)"]
  expect full_names(["-) #: \u{200b} e\u{301}", "-) #: é"]) == ["A (\u{200b} e\u{301})"]
}

test "a name with no line is refused at its note's first #, and isn't given to the next row" {
  expect refusal(seam_of, ["-- #: a, b # c", "--"]) == (1, 4, :name_without_line("b"))
  expect refusal(seam_of, ["--", "-- #: , b"]) == (2, 4, :name_without_line("b"))
  expect refusal(seam_of, ["#: a", "--"]) == (1, 1, :name_without_line("a"))
  expect refusal(seam_of, ["--", "  ) #: a", "--"]) == (2, 5, :name_without_line("a"))
}

test "a piece can't have two names" {
  expect refusal(seam_of, ["--) #: front", "--) #: facing"]) == (2, 5, :second_name("front"))
  expect refusal(seam_of, ["(-----)", "(-- --) #: belt, Belt"]) == (2, 9, :second_name("belt"))
}

test "names are judged after the drawing, and a second name last of all" {
  expect refusal(seam_of, ["#: a", "-|-"]) == (2, 2, :unnumbered_stitch)
  expect seam_of(["#: a"]) fails NoCloth {}
  expect refusal(seam_of, ["-) #: a", "-) #: b", "#: c"]) == (3, 1, :name_without_line("c"))
}
