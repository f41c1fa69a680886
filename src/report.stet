// The description that a trainee reads.
import ./edge { Edge, Verdict, near_misses }
import ./marked
import ./piece { Piece }
import ./seam { Seam }
import ./stitch { Stitch }
import ./strip { Strip }

pub fn describe(seam: Seam) -> Text {
  var sections: List<Text> = [
    section("Marked copy", marked.rows(seam)),
    section("Key", marked.key(seam)),
    section("Pieces", describe_pieces(seam)),
  ]

  remarks = edge_remarks(seam)
  for stitch in seam.stitches {
    sentences = describe_layers(seam, stitch) + (remarks.get(stitch.number) else [])
    sections.push(section("Stitch {stitch.number}", sentences))
  }

  sections.push(section("Cut edges", describe_edges(seam)))
  sections.push(section("Loose pieces", describe_loose_pieces(seam)))
  if seam.cloth.pieces.count > 1 {
    sections.push(section("Holding together", describe_parts(seam)))
  }

  sections.join("\n")
}

fn section(title: Str, rows: [Text]) -> Text {
  var text = "{title}\n"
  for row in rows { text.add("  {row}\n") }
  text
}

fn describe_pieces(seam: Seam) -> List<Text> {
  var strips_of = Map<Piece, List<Strip>>()
  for index, strip in seam.cloth.strips {
    strips_of.get_or_insert(seam.cloth.pieces.of_strip[index], []).push(strip)
  }

  strips_of.map((piece, strips) => "{seam.mentions.in_full(piece)} {describe_shape(strips)}.")
}

fn describe_shape(strips: [Strip]) -> Text {
  var rows = strips.map(strip => "{strip.row}")
  if rows is [row] { return "lies flat on row {row}" }
  rows.dedup()

  // Each fold ends two strips, and only a tube has as many folds as strips.
  folds = strips.sum(strip => [strip.left, strip.right].count(end => end.ending == :fold)) / 2
  shape = if folds == strips.size { "is a closed tube with" } else { "has" }
  "{shape} {folds.with_noun("fold", "folds")}, and lies on rows {listed(rows)}"
}

fn describe_layers(seam: Seam, stitch: Stitch) -> List<Text> {
  layers = seam.cloth.layers(stitch)
  if layers.is_empty() { return ["Passes through no cloth."] }

  var sentences: List<Text> = ["Passes through {layers.size.with_noun("layer", "layers")}:"]
  var passages = Map<Piece, Int>()
  for layer in layers {
    place = match stitch.direction {
      :down => "on row {layer.spot.row}"
      :across => "at its fold in column {layer.spot.column}"
    }

    sentences.push("  {seam.mentions.in_short(layer.piece)} {place}")
    passages.increment(layer.piece)
  }

  caught = listed(passages.map((piece, count) => "{seam.mentions.in_short(piece)} {times(count)}"))
  sentences.push(match passages.size {
    1 => "Catches {caught}, and no other piece."
    else => "Catches {caught}, and holds them together."
  })

  sentences
}

table times(count: Int) -> Text {
  1    => "once"
  2    => "twice"
  else => "{count.with_commas()} times"
}

// Says what the stitches do to the cut edges, by stitch number.
fn edge_remarks(seam: Seam) -> Map<Int, List<Text>> {
  missed_by = near_misses(seam.edges, seam.stitches)
  var remarks = Map<Int, List<Text>>()
  for index, edge in seam.edges {
    mention = mention_edge(seam, edge)
    if missed_by[index] is some(number) {
      remarks.get_or_insert(number, []).push("Just misses the {mention}.")
    }

    if edge.verdict is :enclosed_by_stitch(number) {
      remarks.get_or_insert(number, []).push("Encloses the {mention}.")
    }
  }

  remarks
}

fn describe_edges(seam: Seam) -> List<Text> {
  if seam.edges.is_empty() { return ["None."] }
  seam.edges.map(edge => "The {mention_edge(seam, edge)} is {verdict_words(edge.verdict)}.")
}

fn verdict_words(verdict: Verdict) -> Text {
  match verdict {
    :exposed => "exposed"
    :enclosed_by_stitch(number) => "enclosed, once stitch {number} is sewn"
    :enclosed_by_cloth => "enclosed, inside a tube"
  }
}

// A side is named only for a single dash, whose edges share a spot. To someone who sews, "right"
// suggests the right side of the fabric.
fn mention_edge(seam: Seam, edge: Edge) -> Text {
  strip = seam.cloth.strips[edge.strip]
  end = if strip.left.column == strip.right.column { " ({edge.side.name} end)" } else { "" }
  owner = seam.mentions.in_short(seam.cloth.pieces.of_strip[edge.strip])
  "edge of {owner} at row {edge.spot.row}, column {edge.spot.column}{end}"
}

fn describe_loose_pieces(seam: Seam) -> List<Text> {
  loose = seam.cloth.loose_pieces(seam.stitches).keys().sorted()
  if loose.is_empty() { return ["None. Every piece is caught by a stitch."] }
  loose.map(piece => "No stitch catches {seam.mentions.in_short(piece)}.")
}

fn describe_parts(seam: Seam) -> List<Text> {
  var mentions_in = Map<Piece, List<Text>>()
  for piece, part in seam.parts.of_piece {
    mentions_in.get_or_insert(part, []).push(seam.mentions.in_short(piece))
  }

  var sentences = List<Text>()
  if mentions_in.size > 1 {
    sentences.push("The stitches leave {mentions_in.size.with_commas()} separate parts.")
  }

  for part, mentions in mentions_in {
    sentences.push(match seam.parts.joined_by.get(part) {
      some(number) => "{listed(mentions)} hold together, once stitch {number} is sewn."
      none => "No stitch joins {listed(mentions)} to another piece."
    })
  }

  sentences
}

// Joins words as in "A, B and C".
fn listed(words: [Text]) -> Text {
  require words.size > 0

  last = words[words.size - 1]
  if words.size == 1 { last } else { "{words[..words.size - 1].join(", ")} and {last}" }
}
