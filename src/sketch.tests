// Draws random seams, and remembers what it drew. It uses none of the program's code.
import random

pub const height = 12
pub const width = 20

// Here rows and columns count from 0.
pub type Cell = (Int, Int)

// The path lists every cell of the piece, in order from one end to the other.
pub data Drawn { path: List<Cell>, cut_ends: List<Cell> }

pub data Sewn { number: Int, path: List<Cell> }

pub data Sketch {
  ink: Map<Cell, Char> = Map(),  // A fold's undrawn tip is held by a space.
  pieces: List<Drawn> = [],
  stitches: List<Sewn> = [],
}

pub fn Sketch.of(seed: Int) -> Sketch {
  var rng = random.new(seed), sketch = Sketch {}
  for _ in 0..rng.between(1, 60) { sketch.try_piece(edit rng) }
  var numbers: List<Int> = [1, 2, 3, 4, 5, 6, 7, 8, 9]
  rng.shuffle(edit numbers)
  for number in numbers {
    for _ in 0..rng.below(30) {
      if sketch.try_stitch(edit rng, number) { break }
    }
  }

  sketch
}

pub fn Sketch.text(self) -> Text {
  var text = ""
  for row in 0..height {
    for column in 0..width { text.push_char(@ink.get((row, column)) else ' ') }
    text.add("\n")
  }

  text
}

// Wanders to and fro, and keeps the piece if there's room for it.
fn Sketch.try_piece(edit self, edit rng: random.Rng) {
  var row = 1 + rng.below(height - 1), column = rng.below(width)
  var heading = if rng.chance(0.5) { 1 } else { -1 }
  var strokes: List<(Cell, Char)> = [((row, column), if rng.chance(0.2) { '~' } else { '-' })]
  for leg in 0..=rng.below(4) {
    if leg > 0 {
      rise = if rng.chance(0.5) { 1 } else { -1 }
      depth = 1 + rng.below(5)
      hides_tips = depth > 1 and rng.chance(0.3)
      bracket: Char = if heading == 1 { ')' } else { '(' }
      column += heading
      for step in 0..=depth {
        is_hidden = hides_tips and (step == 0 or step == depth)
        strokes.push(((row + rise * step, column), if is_hidden { ' ' } else { bracket }))
      }

      row += rise * depth
      heading = -heading
    }

    for _ in 0..2 + rng.below(14) {
      column += heading
      strokes.push(((row, column), '-'))
    }
  }

  if rng.chance(0.2) { strokes.push(((row, column + heading), '~')) }
  if not @has_room_for(strokes) { return }
  for (cell, glyph) in strokes { @ink[cell] = glyph }
  ends = [strokes[0], strokes[strokes.size - 1]].filter(stroke => stroke.1 == '-')
  @pieces.push(Drawn { path: strokes.map(stroke => stroke.0), cut_ends: ends.map(end => end.0) })
}

// Within a row, cloth may touch only what comes next along it, and so may a bracket in its column.
fn Sketch.has_room_for(self, strokes: [(Cell, Char)]) -> Bool {
  for i, ((row, column), glyph) in strokes {
    if not (1 <= row < height and 0 <= column < width) { return false }
    others = strokes[..max(i - 1, 0)] + @ink.map((cell, inked) => (cell, inked))
    for ((other_row, other_column), other) in others {
      if other_row == row and (other_column - column).abs() <= 1 { return false }
      is_stacked = other_column == column and (other_row - row).abs() == 1
      if is_stacked and glyph is '(' | ')' and other == glyph { return false }
    }
  }

  true
}

fn Sketch.try_stitch(edit self, edit rng: random.Rng, number: Int) -> Bool {
  (top, column) = (1 + rng.below(1 + rng.below(height - 1)), rng.below(width))
  if [-1, 0, 1].any(side => @ink.has((top - 1, column + side))) { return false }
  var path = List<Cell>()
  for row in top..min(top + 1 + rng.below(2 * height), height) {
    if not @has_room_for_needle(row, column) { break }
    path.push((row, column))
  }

  if path.is_empty() { return false }
  @ink[(top - 1, column)] = Char(u8('0' + number))
  for cell in path {
    @ink[cell] = if @ink.has(cell) and rng.chance(0.3) { '+' } else { '|' }
  }

  @stitches.push(Sewn { number, path })
  true
}

fn Sketch.has_room_for_needle(self, row: Int, column: Int) -> Bool {
  if @ink.get((row + 1, column)) is some('|' | '+') { return false }
  beside = [column - 1, column + 1].filter_map(side => @ink.get((row, side)))
  if beside.any(glyph => glyph is '|' | '+') { return false }
  match @ink.get((row, column)) {
    none => beside.size < 2  // It would bridge a gap.
    some(glyph) => glyph == '-' and not @pieces.any(piece => piece.cut_ends.has((row, column)))
  }
}
