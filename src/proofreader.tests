// A second reader of the notation, written from README.md and NOTES.md. It finds a drawing's
// mistakes, or else walks along each piece and gives back the sketch that was typed.
import unicode
import ./grid { Spot }
import ./mistake { Mistake, Problem }
import ./model { as_compared, replace_direction_marks }
import ./sketch { Cell, Drawn, Sewn, Sketch }

pub type Reading = sound(Sketch) | broken(List<Mistake>) | no_cloth

type Paper {
  rows: List<List<Char>>,                 // without their notes
  tips: Map<Cell, Int> = Map(),           // the change of column toward the fold's open side
  next_to: Map<Cell, Set<Cell>> = Map(),  // where the cloth goes from each of its cells
  mistakes: List<Mistake> = [],
}

// A mistake can cause false ones in what's read after it, so this stops at the first stage that
// finds any, and gives all of those.
pub fn proofread(text: Str) -> Reading {
  var paper = Paper { rows: text.lines().map(row => row.cut('#').0.char_list()) }
  paper.read_characters()
  if paper.mistakes.is_empty() { paper.read_equals_signs() }
  if paper.mistakes.is_empty() { paper.read_folds() }
  if paper.mistakes.is_empty() { paper.read_lines() }
  if not paper.mistakes.is_empty() { return :broken(paper.mistakes) }
  if paper.next_to.is_empty() { return :no_cloth }
  stitches = paper.read_stitches()
  if not paper.mistakes.is_empty() { return :broken(paper.mistakes) }
  var pieces = paper.pieces()
  paper.read_names(text, edit pieces)
  if not paper.mistakes.is_empty() { return :broken(paper.mistakes) }

  var sketch = Sketch { height: paper.rows.size, width: 0, pieces, stitches }
  for row, line in text.lines() {
    sketch.width = max(sketch.width, line.char_count())
    for column, character in line.char_list() { sketch.ink[(row, column)] = character }
  }

  :sound(sketch)
}

fn Paper.at(self, cell: Cell) -> Char { @rows.get(cell.0)?.get(cell.1) else ' ' }

fn Paper.cells_with(self, characters: Str) -> List<Cell> {
  var cells = List<Cell>()
  for row, typed in @rows {
    for column, character in typed {
      if characters.has(u8(character)) { cells.push((row, column)) }
    }
  }

  cells
}

// Lists the cells from this one on, in one direction, for as long as they have those characters.
fn Paper.streak(self, from: Cell, step: Cell, characters: Str) -> List<Cell> {
  var cells = List<Cell>(), cell = from
  while characters.has(u8(@at(cell))) {
    cells.push(cell)
    cell = (cell.0 + step.0, cell.1 + step.1)
  }

  cells
}

// The nearest cell to that side that isn't a bar.
fn Paper.past_bars(self, cell: Cell, side: Int) -> Cell {
  (cell.0, cell.1 + side * (1 + @streak((cell.0, cell.1 + side), (0, side), "|").size))
}

fn Paper.sees_cloth(self, cell: Cell, side: Int) -> Bool {
  @at(@past_bars(cell, side)) is '-' | '+'
}

fn Paper.flag(edit self, cell: Cell, problem: Problem) {
  @mistakes.push(Mistake { spot: Spot { row: cell.0 + 1, column: cell.1 + 1 }, problem })
}

fn Paper.join(edit self, a: Cell, b: Cell) {
  @next_to.get_or_insert(a, Set()).add(b)
  @next_to.get_or_insert(b, Set()).add(a)
}

fn Paper.read_characters(edit self) {
  for row, typed in copy @rows {
    for column, character in typed {
      if character is not ' ' | '-' | '|' | '+' | '=' | '(' | ')' | '~' | '0'..='9' {
        @flag((row, column), :unknown(character))
      }
    }
  }
}

fn Paper.read_equals_signs(edit self) {
  for (row, column) in @cells_with("-+|~") {
    for cell in [(row, column - 1), (row, column + 1)] {
      if @at(cell) == '=' { @flag(cell, :equals_on_line) }
    }
  }
}

fn Paper.read_folds(edit self) {
  for (top, column) in @cells_with("()") {
    bracket = @at((top, column))
    if @at((top - 1, column)) == bracket { continue }
    open = if bracket == '(' { 1 } else { -1 }
    brackets = @streak((top, column), (1, 0), "{bracket}")
    for (row, _) in brackets {
      if @at((row, column - open)) is '-' | '+' { @flag((row, column), :line_behind_fold) }
    }

    bottom = top + brackets.size - 1
    met = brackets.filter(cell => @sees_cloth(cell, open))
    around: List<Cell> = [(top - 1, column), (bottom + 1, column)]
    if met.size > 2 {
      @flag(met[1], :too_many_lines_at_fold)
    } else if met.size == 2 and met[0].0 == top and met[1].0 == bottom {
      @add_fold(column, top, bottom, open)
    } else if met.is_empty() and around.all(tip => @at(tip) == ' ' and @sees_cloth(tip, open)) {
      @add_fold(column, top - 1, bottom + 1, open)
    } else {
      @flag((top, column), :unjoined_fold)
    }
  }
}

fn Paper.add_fold(edit self, column: Int, top: Int, bottom: Int, open: Int) {
  for row in top..bottom { @join((row, column), (row + 1, column)) }
  for tip in [(top, column), (bottom, column)] {
    if @tips.has(tip) { @flag(tip, :crowded_fold) }
    @tips[tip] = open
  }
}

// Each dash or plus reaches past any bars to more cloth, a ~ or a fold that opens toward it.
fn Paper.read_lines(edit self) {
  for cell in @cells_with("-+") {
    _ = @next_to.get_or_insert(cell, Set())
    for side in [-1, 1] {
      reached = @past_bars(cell, side)
      if @at(reached) is '-' | '+' | '~' or @tips.get(reached) == -side {
        for column in min(cell.1, reached.1)..max(cell.1, reached.1) {
          @join((cell.0, column), (cell.0, column + 1))
        }
      } else if @at(cell) == '+' {
        @flag(cell, :plus_at_edge)
      }
    }
  }

  for cell in @cells_with("~") {
    if @next_to.get(cell)?.size != 1 { @flag(cell, :stray_tilde) }
  }
}

const digits = "0123456789"

// Lists the path of each stitch, of either kind.
fn Paper.needles(self) -> List<List<Cell>> {
  downward = @cells_with("|+")
    .filter(((row, column)) => @at((row - 1, column)) is not '|' | '+')
    .map(top => @streak(top, (1, 0), "|+"))
  sideways = @cells_with("=").map(cell => {
    @streak(cell, (0, -1), "=()").reversed() + @streak((cell.0, cell.1 + 1), (0, 1), "=()")
  })

  downward + Set.of(sideways).keys()
}

// Whether a part of the stitch that isn't a bracket is that many rows below one of the digits.
fn Paper.touches(self, path: [Cell], digit_cells: [Cell], rows: Int) -> Bool {
  path.any(cell => @at(cell) is not '(' | ')' and digit_cells.has((cell.0 - rows, cell.1)))
}

fn Paper.read_stitches(edit self) -> List<Sewn> {
  needles = @needles()
  var stitches = List<Sewn>()
  for (row, column) in @cells_with(digits) {
    if @at((row, column - 1)).is_digit() { continue }
    cells = @streak((row, column), (0, 1), digits)
    number = cells.map(cell => "{@at(cell)}").join("").to_int()
    below = needles.filter(path => @touches(path, cells, 1))
    above = needles.filter(path => @touches(path, cells, -1))
    touched = if below.is_empty() { above } else { below }
    problem: Problem? = if [column - 1, column + cells.size].any(side => @at((row, side)) == '-') {
      :number_on_cloth
    } else if number is none {
      :number_too_large
    } else if touched.size != 1 {
      if touched.is_empty() { :stray_number } else { :shared_number }
    } else if stitches.any(stitch => stitch.path == touched[0]) {
      :second_number
    } else {
      stitches
        .first_where(stitch => stitch.number == number)
        .map(stitch => Problem.repeated_number(stitch.number))
    }

    if problem is some(found) {
      @flag((row, column), found)
    } else if number is some(read_number) {
      is_sideways = touched[0].any(cell => @at(cell) == '=')
      stitches.push(Sewn { number: read_number, path: touched[0], is_sideways })
    }
  }

  if not @mistakes.is_empty() { return stitches }
  for path in needles {
    if stitches.any(stitch => stitch.path == path) { continue }
    match path.first_where(cell => @at(cell) == '=') {
      some(cell) => @flag(cell, :unnumbered_sideways_stitch)
      none => @flag(path[0], :unnumbered_stitch)
    }
  }

  stitches
}

// Walks from each loose end. Any cloth that's left after that is in tubes.
fn Paper.pieces(self) -> List<Drawn> {
  var pieces = List<Drawn>(), walked = Set<Cell>()
  for start in @next_to.keys().sorted_by(cell => @next_to[cell].size) {
    if not walked.add(start) { continue }
    var path: List<Cell> = [start], here = start
    while @next_to[here].keys().first_where(cell => not walked.has(cell)) is some(next) {
      here = next
      walked.add(here)
      path.push(here)
    }

    pieces.push(
      if @next_to[start].size == 2 {
        Drawn { path: path + [start], cut_ends: [] }
      } else {
        Drawn { path, cut_ends: [start, here].filter(end => @at(end) == '-') }
      }
    )
  }

  pieces
}

// Spells out each place of a #: or #፡ note, a character at a time.
fn places_on(line: Str) -> List<Text> {
  note = (line.cut('#').1 else "").char_list()
  [':' | '፡', ..] = note else return []
  var places: List<Text> = [""]
  for character in note[1..] {
    match character {
      '#' => break
      ',' | '፣' | '፥' => places.push("")
      else => places[places.size - 1].push_char(character)
    }
  }

  places.map(place => copy unicode.trim(replace_direction_marks(place, "")))
}

fn Paper.read_names(edit self, text: Str, edit pieces: List<Drawn>) {
  var lines = List<(Cell, Size)>(), clashes = List<(Cell, Text)>()
  for index, piece in pieces {
    lines.append(piece.line_starts().map(start => (start, index)))
  }

  for row, typed in text.lines() {
    note = (row, @rows[row].size)
    on_row = lines.filter(line => line.0.0 == row).sorted()
    for place, name in places_on(typed) {
      if as_compared(name) == "" { continue }
      if place >= on_row.size {
        @flag(note, :name_without_line(name))
        continue
      }

      edit piece = pieces[on_row[place].1]
      match piece.name {
        none => piece.name = name
        some(first) => if as_compared(first) != as_compared(name) { clashes.push((note, first)) }
      }
    }
  }

  if not @mistakes.is_empty() { return }
  for (note, first) in clashes { @flag(note, :second_name(first)) }
}
