// Compares the program with a slow model that paints a sketch at twice its size, and pours water
// over it. The model knows what was drawn, so it never has to read the text.
import ./edge { Verdict }
import ./marked
import ./mistake { Mistake }
import ./report
import ./seam { NoCloth, Seam }
import ./sketch { Cell, Sketch }

// Paints the cloth and the stitches up to this number, and returns where the water gets to.
fn wet_points(sketch: Sketch, last_stitch: Int) -> Set<Cell> {
  sewn = sketch.stitches.filter(stitch => stitch.number <= last_stitch)
  var painted = Set<Cell>()
  for path in sketch.pieces.map(piece => copy piece.path) + sewn.map(stitch => copy stitch.path) {
    for i, cell in path {
      before = path[max(i - 1, 0)]
      painted.extend([(2 * cell.0, 2 * cell.1), (cell.0 + before.0, cell.1 + before.1)])
    }
  }

  var wet = Set<Cell>(), flowing: List<Cell> = [(-1, -1)]
  while flowing.pop() is some((y, x)) {
    if not (-1 <= y <= 2 * sketch.height and -1 <= x <= 2 * sketch.width) or painted.has((y, x)) {
      continue
    }

    if wet.add((y, x)) {
      flowing.extend([(y - 1, x), (y + 1, x), (y, x - 1), (y, x + 1)])
    }
  }

  wet
}

fn expected_edges(sketch: Sketch) -> Map<Cell, Verdict> {
  var verdicts = Map<Cell, Verdict>()
  for piece in sketch.pieces {
    for end in piece.cut_ends { verdicts[end] = :exposed }
  }

  // No stitch has the number -1, so the first pouring is over the cloth alone.
  for number in [-1] + sketch.stitches.map(stitch => stitch.number).sorted() {
    wet = wet_points(sketch, number)
    for (row, column) in verdicts.keys() {
      touching = [(2 * row, 2 * column - 1), (2 * row, 2 * column + 1)]
      if verdicts[(row, column)] == :exposed and not touching.any(point => wet.has(point)) {
        verdicts[(row, column)] = if number < 0 {
          :enclosed_by_cloth
        } else {
          :enclosed_by_stitch(number)
        }
      }
    }
  }

  verdicts
}

// Returns each piece's cells, in the order that a reader first meets the pieces.
fn pieces_in_order(sketch: Sketch) -> List<List<Cell>> {
  sketch.pieces.map(piece => piece.path.sorted()).sorted()
}

// For each stitch in turn, the row and the piece of each layer.
fn expected_layers(sketch: Sketch) -> List<List<(Int, Int)>> {
  pieces = pieces_in_order(sketch)
  sketch.stitches.sorted_by(stitch => stitch.number).map(stitch => {
    stitch.path.filter_map(cell => (cell.0, try pieces.find_where(piece => piece.has(cell))))
  })
}

fn expected_marks(sketch: Sketch, verdicts: Map<Cell, Verdict>) -> Text {
  var marked_up = copy sketch
  for stitch in sketch.stitches {
    for cell in stitch.path {
      if sketch.pieces.any(piece => piece.path.has(cell)) { marked_up.ink[cell] = '+' }
    }
  }

  for cell, verdict in verdicts {
    marked_up.ink[cell] = if verdict == :exposed { 'x' } else { 'o' }
  }

  marked_up.text()
}

// Returns the verdicts that it compared.
fn compare_with_model(sketch: Sketch) -> List<Verdict> {
  if sketch.pieces.is_empty() { return [] }
  seam = Seam.read(sketch.text())
  cloth = seam.cloth

  layers = expected_layers(sketch)
  expect layers == seam.stitches.map(stitch => {
    cloth.layers(stitch).map(index => (cloth.strips[index].row - 1, Int(cloth.piece_of[index])))
  })

  loose = cloth.loose_pieces(seam.stitches)
  expect Set.of(cloth.piece_of).size == sketch.pieces.size
  for piece in 0..sketch.pieces.size {
    expect loose.has(piece) == not layers.any(caught => caught.any(layer => layer.1 == piece))
  }

  verdicts = expected_edges(sketch)
  expect seam.edges.size == sketch.pieces.sum(piece => piece.cut_ends.size)
  expect Map.of(seam.edges, edge => ((edge.spot.row - 1, edge.spot.column - 1), edge.verdict))
    == verdicts

  drawings = marked.rows(seam).map(drawing_in)
  expect drawings == expected_marks(sketch, verdicts).lines().map(row => row.trim_end())

  verdicts.values()
}

const capitals = ascii_set_where(c => c is 'A'..='Z')

// A marked row has its number, then the drawing, and then the capitals that name its pieces.
fn drawing_in(row: Str) -> Str {
  if row.size <= 4 { return "" }
  row[4..row.find_in(capitals) else row.size].trim_end()
}

test "any sketch is read as it was drawn" (seed: Int) { _ = compare_with_model(Sketch.of(seed)) }

fn has_plenty_of_each(verdicts: [Verdict], plenty: Int) -> Bool {
  verdicts.count(verdict => verdict == :exposed) > plenty
    and verdicts.count(verdict => verdict is :enclosed_by_stitch(_)) > plenty
    and verdicts.count(verdict => verdict == :enclosed_by_cloth) > plenty
}

test "the sketches have plenty of edges of each kind" {
  set_time_limit(120s)
  var verdicts = List<Verdict>()
  for seed in 0..1500 { verdicts.append(compare_with_model(Sketch.of(seed))) }
  expect has_plenty_of_each(verdicts, 200)
}

test "so do large sketches, with deep folds and long stitches" {
  set_time_limit(120s)
  var verdicts = List<Verdict>()
  for seed in 0..100 { verdicts.append(compare_with_model(Sketch.of(seed, 40, 60))) }
  expect has_plenty_of_each(verdicts, 20)
}

table Slip      | typed: Char {
  blank         | ' '
  dash          | '-'
  bar           | '|'
  plus          | '+'
  left_bracket  | '('
  right_bracket | ')'
  tilde         | '~'
  digit         | '1'
  note          | '#'
  new_line      | '\n'
  letter        | 'ስ'
}

fn report_or_mistake(text: Str) -> Text {
  seam = Seam.read(text) catch e {
    return match e {
      Mistake(mistake) => mistake.explain(text)
      NoCloth(_) => "no cloth"
    }
  }

  report.describe(seam)
}

test "a sketch with slips in it gets a report or an explanation" (
  seed: Int,
  slips: List<(u16, Slip)>,
) {
  var characters = Sketch.of(seed).text().char_list()
  for (position, slip) in slips { characters[Int(position) % characters.size] = slip.typed }
  answer = report_or_mistake(characters.map(character => "{character}").join(""))
  expect answer.starts_with("Marked copy\n") or answer.ends_with("^") or answer == "no cloth"
}

test "so does every drawing of three rows by two columns, and of two by three" {
  set_time_limit(120s)
  glyphs = " -|+()~1"
  for columns in [2, 3] {
    for code in 0..glyphs.size.pow(6) {
      var text = ""
      for place in 0..6 {
        text.push_char(Char(glyphs[code / glyphs.size.pow(place) % glyphs.size]))
        if (place + 1) % columns == 0 { text.add("\n") }
      }

      answer = report_or_mistake(text)
      expect answer.starts_with("Marked copy\n") or answer.ends_with("^") or answer == "no cloth"
    }
  }
}
