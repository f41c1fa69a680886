// Draws random seams, and remembers what it drew. It uses none of the program's code.
import random

// Here rows and columns count from 0.
pub type Cell = (Int, Int)

type Stroke = (Cell, Char)

// The path lists every cell of the piece, in order from one end to the other. A tube's path ends
// with the cell that it began with.
pub data Drawn { path: List<Cell>, cut_ends: List<Cell>, name: Text? = none }

pub data Sewn { number: Int, path: List<Cell>, is_sideways: Bool = false }

pub data Sketch {
  height: Int,
  width: Int,
  ink: Map<Cell, Char> = Map(),  // A fold's undrawn tip is held by a space.
  pieces: List<Drawn> = [],
  stitches: List<Sewn> = [],
}

// Lines, folds and stitches all grow with the paper.
pub fn Sketch.of(seed: Int, height: Int = 12, width: Int = 20) -> Sketch {
  var rng = random.new(seed), sketch = Sketch { height, width }
  for _ in 0..rng.below(3) { sketch.try_tube(edit rng) }
  for _ in 0..rng.between(1, 60) { sketch.try_piece(edit rng, width - 4) }
  sketch.sew(edit rng, 9)
  sketch
}

// Slit tubes and short pieces put several folds on a row, for sideways stitches to join.
pub fn Sketch.with_many_folds(seed: Int, height: Int = 12, width: Int = 20) -> Sketch {
  var rng = random.new(seed), sketch = Sketch { height, width }
  for _ in 0..rng.below(6) { sketch.try_tube(edit rng, is_slit: true) }
  for _ in 0..rng.between(1, 3 * width) { sketch.try_piece(edit rng, 3) }
  sketch.sew(edit rng, rng.below(6))
  sketch
}

// Sideways stitches take the numbers that are left, so the two kinds are sewn in any order.
fn Sketch.sew(edit self, edit rng: random.Rng, most_downward: Int) {
  var numbers: List<Int> = [1, 2, 3, 4, 5, 6, 7, 8, 9]
  rng.shuffle(edit numbers)
  for number in numbers[..most_downward] {
    for _ in 0..rng.below(30) {
      if @try_stitch(edit rng, number) { break }
    }
  }

  if rng.chance(0.2) { return }
  for number in numbers + [0] {
    if @stitches.any(stitch => stitch.number == number) { continue }
    for _ in 0..rng.below(30) {
      if @try_sideways_stitch(edit rng, number) { break }
    }
  }
}

pub fn Sketch.text(self) -> Text {
  var text = ""
  for row in 0..@height {
    for column in 0..@width { text.push_char(@ink.get((row, column)) else ' ') }
    text.add("\n")
  }

  text
}

// Wanders to and fro, and keeps the piece if there's room for it.
fn Sketch.try_piece(edit self, edit rng: random.Rng, longest_line: Int) {
  var row = 1 + rng.below(@height - 1), column = rng.below(@width)
  var heading = if rng.chance(0.5) { 1 } else { -1 }
  var strokes: List<Stroke> = [((row, column), '-')]
  if rng.chance(0.2) { strokes.insert(0, ((row, column - heading), '~')) }
  for leg in 0..=rng.below(4) {
    if leg > 0 {
      drop = (1 + rng.below(@height / 2 - 1)) * if rng.chance(0.5) { 1 } else { -1 }
      column += heading
      strokes.append(fold_strokes(edit rng, (row, column), row + drop, heading))
      row += drop
      heading = -heading
    }

    length = if rng.chance(0.05) { 0 } else { rng.below(longest_line) }
    for _ in 0..min(leg, 1) + length {
      column += heading
      strokes.push(((row, column), '-'))
    }
  }

  if rng.chance(0.2) { strokes.push(((row, column + heading), '~')) }
  ends = [strokes[0], strokes[strokes.size - 1]].filter(stroke => stroke.1 == '-')
  @draw_if_it_fits(strokes, ends.map(end => end.0))
}

// Goes round two or four folds, and back to where it began.
fn Sketch.try_tube(edit self, edit rng: random.Rng, is_slit: Bool = false) {
  var turns = List<Cell>()
  for turn in 0..2 + 2 * rng.below(2) {
    from_side = rng.below(@width / 2 - 1)
    column = if turn % 2 == 0 { from_side } else { @width - 1 - from_side }
    turns.push((1 + rng.below(@height - 1), column))
  }

  var strokes = List<Stroke>()
  for turn, (row, start) in turns {
    (next_row, end) = turns[(turn + 1) % turns.size]
    if next_row == row { return }
    heading = (end - start).sign()
    for step in 1..(end - start).abs() { strokes.push(((row, start + heading * step), '-')) }
    strokes.append(fold_strokes(edit rng, (row, end), next_row, heading))
  }

  if not is_slit {
    @draw_if_it_fits(strokes + [strokes[0]], [])
    return
  }

  // A slit leaves out one dash of the first line.
  dashes = turns[1].1 - turns[0].1 - 1
  if dashes < 3 { return }
  slit = 1 + rng.below(dashes - 2)
  @draw_if_it_fits(strokes[slit + 1..] + strokes[..slit], [
    strokes[slit + 1].0,
    strokes[slit - 1].0,
  ])
}

fn fold_strokes(edit rng: random.Rng, tip: Cell, last_row: Int, heading: Int) -> List<Stroke> {
  (row, column) = tip
  depth = (last_row - row).abs()
  hides_tips = depth > 1 and rng.chance(0.3)
  bracket: Char = if heading == 1 { ')' } else { '(' }
  List.filled_by(depth + 1, step => {
    is_hidden = hides_tips and (step == 0 or step == depth)
    ((row + (last_row - row).sign() * step, column), if is_hidden { ' ' } else { bracket })
  })
}

// Within a row, cloth may touch only what comes next along it, and so may a bracket in its column.
fn Sketch.draw_if_it_fits(edit self, strokes: [Stroke], cut_ends: [Cell]) {
  path = strokes.map(stroke => stroke.0)
  is_tube = path.size > 1 and path[0] == path[path.size - 1] and cut_ends.is_empty()
  var ink = copy @ink
  for (cell, glyph) in strokes[if is_tube { 1 } else { 0 }..] {
    if not (1 <= cell.0 < @height and 0 <= cell.1 < @width) or ink.has(cell) { return }
    ink[cell] = glyph
  }

  piece = Drawn { path, cut_ends }
  steps = piece.steps()
  for ((row, column), glyph) in strokes {
    beside = [(row, column - 1), (row, column + 1)].filter(cell => ink.has(cell))
    stacked = [(row - 1, column), (row + 1, column)].filter(
      cell => glyph is '(' | ')' and ink.get(cell) == glyph
    )
    if not (beside + stacked).all(cell => steps.has(((row, column), cell))) { return }
  }

  @ink = ink
  @pieces.push(piece)
}

// Pairs each cell with those that come just before and after it along the cloth.
pub fn Drawn.steps(self) -> Set<(Cell, Cell)> {
  var steps = Set<(Cell, Cell)>()
  for i in 1..@path.size {
    steps.extend([(@path[i - 1], @path[i]), (@path[i], @path[i - 1])])
  }

  steps
}

// Returns the leftmost cell of each of the piece's lines, in reading order.
pub fn Drawn.line_starts(self) -> List<Cell> {
  steps = @steps()
  Set.of(@path).keys().sorted().filter(((row, column)) => {
    goes_right = steps.is_empty() or steps.has(((row, column), (row, column + 1)))
    goes_right and not steps.has(((row, column), (row, column - 1)))
  })
}

fn Sketch.try_stitch(edit self, edit rng: random.Rng, number: Int) -> Bool {
  (top, column) = (1 + rng.below(1 + rng.below(@height - 1)), rng.below(@width))
  if [-1, 0, 1].any(side => @ink.has((top - 1, column + side))) { return false }
  var path = List<Cell>()
  for row in top..min(top + 1 + rng.below(2 * @height), @height) {
    if not @has_room_for_needle(row, column) { break }
    path.push((row, column))
  }

  // It takes two layers to enclose anything, so most stitches with fewer are tried again.
  if path.is_empty() or (path.count(cell => @ink.has(cell)) < 2 and rng.chance(0.8)) {
    return false
  }

  @ink[(top - 1, column)] = Char(u8('0' + number))
  for (row, _) in path {
    // A bar over a line's only dash would leave no line to see.
    is_only_dash = [column - 1, column + 1].all(side => @ink.get((row, side)) != '-')
    is_plus = @ink.has((row, column)) and (is_only_dash or rng.chance(0.3))
    @ink[(row, column)] = if is_plus { '+' } else { '|' }
  }

  @stitches.push(Sewn { number, path })
  true
}

fn Sketch.has_room_for_needle(self, row: Int, column: Int) -> Bool {
  if @ink.get((row + 1, column)) is some('|' | '+') { return false }
  beside = [column - 1, column + 1].filter_map(side => @ink.get((row, side)))
  if beside.any(glyph => glyph is '|' | '+') { return false }
  match @ink.get((row, column)) {
    none => beside.size < 2  // It would bridge a gap.
    some(glyph) => glyph == '-' and not @pieces.any(piece => piece.cut_ends.has((row, column)))
  }
}

fn Sketch.try_sideways_stitch(edit self, edit rng: random.Rng, number: Int) -> Bool {
  brackets = @ink.keys().filter(cell => @ink[cell] is '(' | ')')
  anywhere = (1 + rng.below(@height - 1), rng.below(@width))
  (row, start) = if rng.chance(0.05) { anywhere } else { rng.choice(brackets) else anywhere }
  if not @has_room_for_sideways_needle(row, start) { return false }
  (left, right) = (@reach(edit rng, row, start, -1), @reach(edit rng, row, start, 1))
  path = List.filled_by(right - left + 1, step => (row, left + step))

  // A bracket or a = at either end would be part of the run.
  if [left - 1, right + 1].any(end => @ink.get((row, end)) is some('(' | ')' | '=')) {
    return false
  }

  // It takes two folds to enclose anything, so most stitches with fewer are tried again.
  thread = path.filter(cell => not @ink.has(cell))
  if thread.is_empty() or (path.size - thread.size < 2 and rng.chance(0.8)) { return false }

  (number_row, column) =
    (row + if rng.chance(0.5) { 1 } else { -1 }, thread[rng.below(thread.size)].1)
  if number_row == @height
      or [-1, 0, 1].any(side => @ink.has((number_row, column + side)))
      or @ink.get((number_row + 1, column)) is some('|' | '+' | '=') {
    return false
  }

  @ink[(number_row, column)] = Char(u8('0' + number))
  for cell in thread { @ink[cell] = '=' }
  @stitches.push(Sewn { number, path, is_sideways: true })
  true
}

// Returns the column at which a sideways stitch ends on that side, which is often a bracket's.
fn Sketch.reach(self, edit rng: random.Rng, row: Int, start: Int, side: Int) -> Int {
  var column = start
  while @has_room_for_sideways_needle(row, column + side) {
    if rng.chance(if @ink.has((row, column)) { 0.3 } else { 0.03 }) { break }
    column += side
  }

  column
}

fn Sketch.has_room_for_sideways_needle(self, row: Int, column: Int) -> Bool {
  if @ink.get((row, column)) is some(glyph) { return glyph is '(' | ')' }
  beside = [column - 1, column + 1].filter_map(side => @ink.get((row, side)))
  0 <= column < @width
    and @ink.get((row - 1, column)) is not some('0'..='9')
    and not beside.any(glyph => glyph is '-' | '+' | '|' | '~')
}
