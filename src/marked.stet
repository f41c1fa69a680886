// The copy of the drawing that has the findings marked on it.
import printf
import ./piece
import ./seam { Seam }

const passage_mark = '+'
const exposed_mark = 'x'
const enclosed_mark = 'o'

pub const key: List<Text> = [
  "{passage_mark} needle through cloth   {exposed_mark} exposed edge   {enclosed_mark} enclosed edge",
  "The letters name the lines of cloth on their row, from left to right.",
]

// The letters line up as far out as this column, so that one very long row doesn't pad all the
// rest.
const max_aligned_width = 120

// Returns the drawing's rows, each with its number before it and its pieces after it.
pub fn rows(seam: Seam) -> List<Text> {
  drawn = with_marks(seam)
  labels = piece_labels(seam)
  number_width = "{drawn.size}".size
  width = min(drawn.map(row => row.trim_end().size).max() else 0, max_aligned_width)

  var lines = List<Text>()
  for index, row in drawn {
    note = printf.replace_control_chars(seam.grid.rows[index].note.replace("\t", " "))
    body = if labels.get(index + 1) is some(names) {
      "{row.trim_end().pad_end(width)}   {names.join(", ")}  {note}"
    } else {
      row + note
    }

    lines.push("{"{index + 1}".pad_start(number_width)}  {body}".trim_end())
  }

  lines
}

// Each mark takes the place of one glyph, so nothing moves.
fn with_marks(seam: Seam) -> List<Text> {
  var drawn = seam.grid.rows.map(row => row.drawn.char_list())
  for stitch in seam.stitches {
    for index in seam.cloth.layers(stitch) {
      drawn[seam.cloth.strips[index].row - 1][stitch.column - 1] = passage_mark
    }
  }

  for edge in seam.edges {
    mark = if edge.verdict == :exposed { exposed_mark } else { enclosed_mark }
    drawn[edge.spot.row - 1][edge.spot.column - 1] = mark
  }

  drawn.map(row => row.map(character => "{character}").join(""))
}

// Names the piece of each strip, by row number.
fn piece_labels(seam: Seam) -> Map<Int, List<Text>> {
  loose = seam.cloth.loose_pieces(seam.stitches)
  var labels = Map<Int, List<Text>>()
  for index, strip in seam.cloth.strips {
    owner = seam.cloth.piece_of[index]
    label = if loose.has(owner) { "{piece.name(owner)} (loose)" } else { piece.name(owner) }
    labels.get_or_insert(strip.row, []).push(label)
  }

  labels
}
