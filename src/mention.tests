import ./helpers { seam_of }

fn short_names(rows: [Str]) -> List<Text> {
  seam = seam_of(rows)
  List.filled_by(seam.cloth.pieces.count, piece => seam.mentions.in_short(piece))
}

test "a piece keeps its letter where its name could be taken for another piece" {
  expect short_names(["- - - #: lining, shell, lining"]) == ["A (lining)", "shell", "C (lining)"]
  expect short_names(["- - #: B"]) == ["A (B)", "B"]
  expect short_names(["- - #: B, A"]) == ["A (B)", "B (A)"]
  expect short_names(["- - #: B, shell"]) == ["A (B)", "shell"]
  expect short_names(["- - - #: a, a, A (a)"]) == ["A (a)", "B (a)", "C (A (a))"]
  expect short_names(["- - - #: A, D, b"]) == ["A", "D", "b"]
  expect short_names(["-) #: hem", "-) #: hem"]) == ["hem"]
}

test "a piece keeps its letter if its name only looks like a way to give another piece" {
  expect short_names(["- - #: \u{200b}B"]) == ["A (\u{200b}B)", "B"]
  expect short_names(["- - #: é, A  (e\u{301})"]) == ["é", "B (A  (e\u{301}))"]
  expect short_names(["- - #: \u{200b} a, A ( a)"]) == ["\u{200b} a", "B (A ( a))"]
}

test "a piece keeps its letter if a word of its name is and" {
  name = each("and", "AND back", "front aNd", "front\u{a0}a\u{ad}nd\u{3000}back")
  expect short_names(["- #: {name}"]) == ["A ({name})"]
  other = each("band", "andes", "front-and-back", "front\u{200b}and back", "a nd", "ፊት፡and")
  expect short_names(["- #: {other}"]) == [other]
}

test "in a name, & and እና don't count as the word and" {
  name = each("front & back", "ፊት እና ጀርባ")
  expect short_names(["- #: {name}"]) == [name]
}
