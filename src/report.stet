// The description that a trainee reads.
import ./piece
import ./seam { Seam }
import ./strip { Strip }

pub fn describe(seam: Seam) -> Text { section("Pieces", describe_pieces(seam)) }

fn section(title: Str, lines: [Text]) -> Text {
  var text = "{title}\n"
  for line in lines { text.add("  {line}\n") }
  text
}

fn describe_pieces(seam: Seam) -> List<Text> {
  var strips_of = Map<Size, List<Strip>>()
  for index, strip in seam.strips {
    strips_of.get_or_insert(seam.piece_of[index], []).push(strip)
  }

  strips_of.map((number, strips) => "{piece.name(number)} {describe_shape(strips)}.")
}

fn describe_shape(strips: [Strip]) -> Text {
  var rows = strips.map(strip => "{strip.row}")
  if rows is [row] { return "lies flat on row {row}" }
  rows.dedup()

  // Each fold ends two strips, and only a tube has as many folds as strips.
  folds = strips.sum(strip => [strip.left, strip.right].count(end => end.ending == :fold)) / 2
  shape = if folds == strips.size { "is a closed tube with" } else { "has" }
  "{shape} {folds.with_noun("fold", "folds")}, and lies on rows {listed(rows)}"
}

// Joins words as in "A, B and C".
fn listed(words: [Text]) -> Text {
  require words.size > 0

  last = words[words.size - 1]
  if words.size == 1 { last } else { "{words[..words.size - 1].join(", ")} and {last}" }
}
