// The copy of the drawing that has the findings marked on it.
import ./cloth { Cloth, Layer }
import ./edge { Edge }
import ./grid { Glyph, Grid, Spot }
import ./lettering { letter }
import ./seam { Seam }
import ./stitch { Stitch }

const passage_mark: u8 = '+'
const exposed_mark: u8 = 'x'
const enclosed_mark: u8 = 'o'

// A bracket that a needle passes through becomes the brace that faces the same way.
const left_fold_mark: u8 = '{'
const right_fold_mark: u8 = '}'

pub fn key(seam: Seam) -> List<Text> {
  var key_rows: List<Text> = [
    "{Char(passage_mark)} needle through cloth   {Char(exposed_mark)} exposed edge   {Char(enclosed_mark)} enclosed edge",
    "The letters name the lines of cloth on their row, from left to right.",
  ]

  if seam.stitches.any(
    stitch => stitch.direction == :across and seam.cloth.layers(stitch).size > 0
  ) {
    key_rows.insert(1, "{Char(right_fold_mark)} or {Char(left_fold_mark)} needle through a fold")
  }

  key_rows
}

// The letters line up as far out as this column, so that one very long row doesn't pad all the
// rest.
const max_aligned_width = 120

// Returns the drawing's rows, each with its row number before it and its pieces after it.
pub fn rows(seam: Seam) -> List<Text> {
  drawn = with_marks(seam).map(row => row.into_text() else panic("the marks are ASCII"))
  labels = piece_labels(seam)
  margin = "{drawn.size}".size
  widest = drawn.map(row => row.trim_end().size).max() else panic("a seam has a row of cloth")
  width = min(widest, max_aligned_width)

  var printed = List<Text>()
  for index, row in drawn {
    note = grid.printable(seam.grid.rows[index].note)
    before_note = if labels.get(index + 1) is some(row_labels) {
      "{row.trim_end().pad_end(width)}   {row_labels.join(", ")}  ".pad_end(row.size)
    } else {
      row
    }

    printed.push("{"{index + 1}".pad_start(margin)}  {before_note}{note}".trim_end())
  }

  printed
}

spec fn is_passage(seam: Seam, spot: Spot) -> Bool {
  any stitch in seam.stitches { is_layer(seam.cloth, stitch, spot) }
}

spec fn passage_mark_for(glyph: Glyph) -> u8 {
  if glyph == :left_bracket { '{' } else if glyph == :right_bracket { '}' } else { '+' }
}

spec fn mark_at(drawn: [List<u8>], spot: Spot) -> u8? {
  if 1 <= spot.row <= drawn.size { drawn[spot.row - 1].get(spot.column - 1) } else { none }
}

spec fn typed_at(grid: Grid, spot: Spot) -> u8? {
  if 1 <= spot.row <= grid.rows.size {
    grid.rows[spot.row - 1].drawn.get(spot.column - 1)
  } else {
    none
  }
}

// Each mark takes the place of one glyph, so nothing moves.
fn with_marks(seam: Seam) -> List<List<u8>> {
  claim every edge in seam.edges {
    mark_at(result, edge.spot) == if edge.verdict == :exposed { 'x' } else { 'o' }
  }

  claim every spot: Spot {
    if is_passage(seam, spot) {
      mark_at(result, spot) == passage_mark_for(seam.grid.glyph(spot.row, spot.column))
    } else {
      mark_at(result, spot) == typed_at(seam.grid, spot)
        or any edge in seam.edges { edge.spot == spot }
    }
  }

  var drawn = seam.grid.rows.map(row => copy row.drawn.bytes)
  for stitch in seam.stitches { mark_layers(edit drawn, seam.grid, seam.cloth, stitch) }

  prove every edge in seam.edges { not is_passage(seam, edge.spot) }
  mark_edges(edit drawn, seam.edges)
  drawn
}

spec fn is_layer(cloth: Cloth, stitch: Stitch, spot: Spot) -> Bool {
  any layer: Layer { cloth.is_layer(stitch, layer) and layer.spot == spot }
}

fn mark_layers(edit drawn: List<List<u8>>, grid: Grid, cloth: Cloth, stitch: Stitch) {
  claim every spot: Spot {
    mark_at(drawn, spot)
      == if is_layer(cloth, stitch, spot) {
        passage_mark_for(grid.glyph(spot.row, spot.column))
      } else {
        mark_at(old drawn, spot)
      }
  }

  layers = cloth.layers(stitch)
  for done, layer in layers {
    invariant every spot: Spot {
      is_done = any earlier in layers[..done] { earlier.spot == spot }
      mark_at(drawn, spot)
        == if is_done {
          passage_mark_for(grid.glyph(spot.row, spot.column))
        } else {
          mark_at(old drawn, spot)
        }
    }

    put(edit drawn, layer.spot, match grid.at(layer.spot) {
      :left_bracket => left_fold_mark
      :right_bracket => right_fold_mark
      else => passage_mark
    })
  }
}

fn mark_edges(edit drawn: List<List<u8>>, edges: [Edge]) {
  proved require every a in edges {
    every b in edges {
      if a.spot == b.spot { (a.verdict == :exposed) == (b.verdict == :exposed) }
    }
  }

  claim every edge in edges {
    mark_at(drawn, edge.spot) == if edge.verdict == :exposed { 'x' } else { 'o' }
  }

  claim every spot: Spot {
    mark_at(drawn, spot) == mark_at(old drawn, spot) or any edge in edges { edge.spot == spot }
  }

  for edge in edges {
    put(edit drawn, edge.spot, if edge.verdict == :exposed { exposed_mark } else { enclosed_mark })
  }
}

fn put(edit drawn: List<List<u8>>, spot: Spot, mark: u8) {
  claim every other: Spot {
    mark_at(drawn, other) == if other == spot { mark } else { mark_at(old drawn, other) }
  }

  drawn[spot.row - 1][spot.column - 1] = mark
}

// Labels each strip with its piece's letter, by row.
fn piece_labels(seam: Seam) -> Map<Int, List<Text>> {
  loose = seam.cloth.loose_pieces(seam.stitches)
  var labels = Map<Int, List<Text>>()
  for index, strip in seam.cloth.strips {
    owner = seam.cloth.pieces.of_strip[index]
    label = if loose.has(owner) { "{letter(owner)} (loose)" } else { letter(owner) }
    labels.get_or_insert(strip.row, []).push(label)
  }

  labels
}
