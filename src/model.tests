// A slow model that writes the whole report on a sketch. It knows what was drawn, so it never has
// to read the text. To judge the edges, it paints the sketch at twice its size and pours water on.
import unicode
import ./sketch { Cell, Drawn, Sewn, Sketch }

// Paints the cloth and the stitches up to this number, and returns where the water gets to.
fn wet_points(sketch: Sketch, last_stitch: Int) -> Set<Cell> {
  sewn = sketch.stitches.filter(stitch => stitch.number <= last_stitch)
  var painted = Set<Cell>()
  for path in sketch.pieces.map(piece => copy piece.path) + sewn.map(stitch => copy stitch.path) {
    for i, cell in path {
      before = path[max(i - 1, 0)]
      painted.extend([(2 * cell.0, 2 * cell.1), (cell.0 + before.0, cell.1 + before.1)])
    }
  }

  var wet = Set<Cell>(), flowing: List<Cell> = [(-1, -1)]
  while flowing.pop() is some((y, x)) {
    if not (-1 <= y <= 2 * sketch.height and -1 <= x <= 2 * sketch.width) or painted.has((y, x)) {
      continue
    }

    if wet.add((y, x)) {
      flowing.extend([(y - 1, x), (y + 1, x), (y, x - 1), (y, x + 1)])
    }
  }

  wet
}

// Follows the rule for comparing names, a step at a time.
pub fn as_compared(name: Str) -> Text {
  visible = unicode.split_where(name, unicode.is_default_ignorable).join("")
  unicode.nfc(unicode.words(visible).join(" "))
}

pub const direction_marks =
  "\u{61c}\u{200e}\u{200f}\u{202a}\u{202b}\u{202c}\u{202d}\u{202e}\u{2066}\u{2067}\u{2068}\u{2069}"

pub fn replace_direction_marks(text: Str, replacement: Str) -> Text {
  var replaced = copy text
  for mark in direction_marks.chars { replaced = replaced.replace("{mark}", replacement) }
  replaced
}

// `title` is how Pieces gives it, and `called` is how the later sections do.
data Lettered { letter: Text, title: Text, called: Text, drawn: Drawn }

// Letters the pieces in the order that a reader first meets them.
fn lettered_pieces(sketch: Sketch) -> List<Lettered> {
  alphabet = "ABCDEFGHIJKLMNOPQRSTUVWXYZ".char_list().map(letter => "{letter}")
  letters = alphabet + alphabet.flat_map(first => alphabet.map(second => first + second))
  in_order = sketch.pieces.sorted_by(piece => piece.path.sorted())
  var pieces = List.filled_by(in_order.size, i => {
    title = if in_order[i].name is some(name) { "{letters[i]} ({name})" } else { copy letters[i] }
    Lettered { letter: letters[i], title, called: title, drawn: in_order[i] }
  })

  for i, drawn in in_order {
    name = drawn.name else continue
    meant = pieces.filter(other => {
      ways: List<Text> = [other.drawn.name else "", other.letter, other.title]
      ways.any(way => as_compared(way) == as_compared(name))
    })

    has_and = " {as_compared(name).lower_ascii()} ".contains(" and ")
    if meant.size == 1 and not has_and { pieces[i].called = name }
  }

  pieces
}

// `outward` is the change of column that leads away from the cloth.
data CutEnd { cell: Cell, outward: Int, name: Text, shut_after: Int? = none }

// No stitch has this number, so it stands for the cloth before any sewing.
const unsewn = -1

// Lists the cut ends in reading order, each with the stitch after which the water leaves it dry.
fn cut_ends(sketch: Sketch, pieces: [Lettered]) -> List<CutEnd> {
  var ends = List<CutEnd>()
  for piece in pieces {
    steps = piece.drawn.steps()
    for (row, column) in Set.of(piece.drawn.cut_ends) {
      for (outward, side) in [(-1, "left"), (1, "right")] {
        if steps.has(((row, column), (row, column + outward))) { continue }
        var name = "edge of {piece.called} at row {row + 1}, column {column + 1}"
        if steps.is_empty() { name.add(" ({side} end)") }
        ends.push(CutEnd { cell: (row, column), outward, name })
      }
    }
  }

  for number in [unsewn] + sketch.stitches.map(stitch => stitch.number).sorted() {
    wet = wet_points(sketch, number)
    for edit end in ends {
      is_wet = wet.has((2 * end.cell.0, 2 * end.cell.1 + end.outward))
      if end.shut_after is none and not is_wet { end.shut_after = number }
    }
  }

  ends.sorted_by(end => (end.cell, end.outward))
}

fn is_loose(sketch: Sketch, piece: Lettered) -> Bool {
  not sketch.stitches.any(stitch => stitch.path.any(cell => piece.drawn.path.has(cell)))
}

fn marked_copy(sketch: Sketch, pieces: [Lettered], ends: [CutEnd]) -> List<Text> {
  var marked = copy sketch
  for cell in sketch.stitches.flat_map(stitch => copy stitch.path) {
    if pieces.any(piece => piece.drawn.path.has(cell)) {
      marked.ink[cell] = match sketch.ink[cell] {
        ')' => '}'
        '(' => '{'
        else => '+'
      }
    }
  }

  for end in ends {
    marked.ink[end.cell] = if end.shut_after is none { 'x' } else { 'o' }
  }

  labels = pieces
    .flat_map(piece => {
      label = if is_loose(sketch, piece) { "{piece.letter} (loose)" } else { copy piece.letter }
      piece.drawn.line_starts().map(start => (start, copy label))
    })
    .sorted()

  text = replace_direction_marks(marked.text(), "\u{fffd}")
  rows = text.lines()
  width = rows.map(row => row.cut('#').0.trim_end().size).max() else 0
  List.filled_by(rows.size, i => {
    drawn = rows[i].cut('#').0
    letters = labels.filter(label => label.0.0 == i).map(label => copy label.1).join(", ")
    var lettered = "{drawn.trim_end().pad_end(width)}   {letters}  "
    while lettered.size < drawn.size { lettered.add(" ") }
    lettered.add(rows[i][drawn.size..])
    number = "{i + 1}".pad_start("{rows.size}".size)
    "{number}  {if letters.is_empty() { rows[i] } else { lettered[..] }}".trim_end()
  })
}

fn key_to(marked: [Text]) -> List<Text> {
  var key: List<Text> = ["+ needle through cloth   x exposed edge   o enclosed edge"]
  if marked.any(row => row.cut('#').0.bytes.any(byte => byte is '{' | '}')) {
    key.push("} or \{ needle through a fold")
  }

  key + ["The letters name the lines of cloth on their row, from left to right."]
}

fn piece_sentence(piece: Lettered) -> Text {
  starts = piece.drawn.line_starts()
  rows = in_words(Set.of(starts.map(start => start.0 + 1)).map(row => "{row}"))
  if starts.size == 1 { return "{piece.title} lies flat on row {rows}." }
  shape = if piece.drawn.path.first() == piece.drawn.path.last() {
    "is a closed tube with {starts.size} folds"
  } else {
    "has {(starts.size - 1).with_noun("fold", "folds")}"
  }

  "{piece.title} {shape}, and lies on rows {rows}."
}

fn layer_sentences(stitch: Sewn, pieces: [Lettered]) -> List<Text> {
  var layers = List<Text>(), names = List<Text>()
  for cell in stitch.path {
    piece = pieces.first_where(piece => piece.drawn.path.has(cell)) else continue
    layers.push(
      if stitch.is_sideways {
        "  {piece.called} at its fold in column {cell.1 + 1}"
      } else {
        "  {piece.called} on row {cell.0 + 1}"
      }
    )
    names.push(piece.called)
  }

  if layers.is_empty() { return ["Passes through no cloth."] }
  caught = Set.of(names).map(name => match names.count(other => other == name) {
    1 => "{name} once"
    2 => "{name} twice"
    count => "{name} {count} times"
  })

  ending = if caught.size == 1 { "no other piece" } else { "holds them together" }
  ["Passes through {layers.size.with_noun("layer", "layers")}:"]
    + layers
    + ["Catches {in_words(caught)}, and {ending}."]
}

fn edge_remarks(stitch: Sewn, ends: [CutEnd]) -> List<Text> {
  var remarks = List<Text>()
  for end in ends {
    (row, column) = end.cell
    is_near = not stitch.is_sideways and stitch.path.has((row, column + end.outward))
    if is_near { remarks.push("Just misses the {end.name}.") }
    if end.shut_after == stitch.number { remarks.push("Encloses the {end.name}.") }
  }

  remarks
}

fn edge_sentence(end: CutEnd) -> Text {
  number = end.shut_after else return "The {end.name} is exposed."
  if number == unsewn { return "The {end.name} is enclosed, inside a tube." }
  "The {end.name} is enclosed, once stitch {number} is sewn."
}

// Lists the pieces that come along when one is lifted, once the stitches up to that number are
// sewn.
fn lifted_with(
  lifted: Lettered,
  sketch: Sketch,
  pieces: [Lettered],
  last_stitch: Int,
) -> List<Text> {
  var cells = Set.of(lifted.drawn.path), size_before = 0
  while cells.size > size_before {
    size_before = cells.size
    for stitch in sketch.stitches {
      if stitch.number > last_stitch or not stitch.path.any(cell => cells.has(cell)) { continue }
      for piece in pieces {
        if stitch.path.any(cell => piece.drawn.path.has(cell)) { cells.extend(piece.drawn.path) }
      }
    }
  }

  pieces.filter(piece => cells.has(piece.drawn.path[0])).map(piece => copy piece.called)
}

fn part_sentences(sketch: Sketch, pieces: [Lettered]) -> List<Text> {
  numbers = sketch.stitches.map(stitch => stitch.number).sorted()
  var sentences = List<Text>()
  for piece in pieces {
    part = lifted_with(piece, sketch, pieces, Int.max_value())
    if part == [piece.called] {
      sentences.push("No stitch joins {piece.called} to another piece.")
    } else if part[0] == piece.called {
      enough = numbers.filter(number => lifted_with(piece, sketch, pieces, number) == part)
      sentences.push("{in_words(part)} hold together, once stitch {enough[0]} is sewn.")
    }
  }

  if sentences.size > 1 {
    sentences.insert(0, "The stitches leave {sentences.size} separate parts.")
  }

  sentences
}

fn in_words(items: [Text]) -> Text {
  var text = ""
  for i, item in items {
    text.add(if i == 0 { "" } else if i == items.size - 1 { " and " } else { ", " })
    text.add(item)
  }

  text
}

fn paragraph(title: Str, lines: [Text], if_empty: Str = "") -> Text {
  "{title}\n  {if lines.is_empty() { copy if_empty } else { lines.join("\n  ") }}\n"
}

pub fn expected_report(sketch: Sketch) -> Text {
  pieces = lettered_pieces(sketch)
  ends = cut_ends(sketch, pieces)
  marked = marked_copy(sketch, pieces, ends)
  var paragraphs: List<Text> = [
    paragraph("Marked copy", marked),
    paragraph("Key", key_to(marked)),
    paragraph("Pieces", pieces.map(piece_sentence)),
  ]

  for stitch in sketch.stitches.sorted_by(stitch => stitch.number) {
    lines = layer_sentences(stitch, pieces) + edge_remarks(stitch, ends)
    paragraphs.push(paragraph("Stitch {stitch.number}", lines))
  }

  paragraphs.push(paragraph("Cut edges", ends.map(edge_sentence), "None."))
  loose = pieces
    .filter(piece => is_loose(sketch, piece))
    .map(piece => "No stitch catches {piece.called}.")
  paragraphs.push(paragraph("Loose pieces", loose, "None. Every piece is caught by a stitch."))
  if pieces.size >= 2 {
    paragraphs.push(paragraph("Holding together", part_sentences(sketch, pieces)))
  }

  paragraphs.join("\n")
}
