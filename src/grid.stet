// A typed drawing as a grid of glyphs, before any of them is given a meaning.
import printf
import ./mistake { Mistake }

// A place in the drawing. Rows and columns count from 1, as they do in an editor.
pub data Spot { row: Int, column: Int }

pub fn Spot.moved(self, rows: Int, columns: Int) -> Spot {
  Spot { row: @row + rows, column: @column + columns }
}

pub type Glyph = blank | dash | bar | plus | equals | left_bracket | right_bracket | tilde | digit

table glyph_of(character: Char) -> Glyph? {
  ' '       => :blank
  '-'       => :dash
  '|'       => :bar
  '+'       => :plus
  '='       => :equals
  '('       => :left_bracket
  ')'       => :right_bracket
  '~'       => :tilde
  '0'..='9' => :digit
  else      => none
}

pub data Row {
  drawn: Text,  // This is ASCII, so each byte is one column.
  note: Text,   // The rest of the row from its #, if it has one.
}

// Makes a note, or a part of one, safe to print.
pub fn printable(note: Str) -> Text { printf.replace_control_chars(note.replace("\t", " ")) }

pub type Grid { pub readonly rows: List<Row> }

// Whether the row is that whole row of text, parted at its first #.
spec fn Row.is_typed_as(self, typed: Str) -> Bool {
  @drawn.bytes + @note.bytes == typed.bytes
    and not @drawn.has('#')
    and (@note.size == 0 or @note[0] == '#')
}

pub fn Grid.read(text: Str) -> Grid {
  claim if succeeds {
    result.rows.size == text.lines().size
      and every i, row in result.rows { row.is_typed_as(text.lines()[i]) }
  }

  var rows = List<Row>()
  for index, typed in text.lines() {
    invariant rows.size == index and every i, row in rows { row.is_typed_as(text.lines()[i]) }

    check_is_one_row(typed, index + 1)
    drawn = typed.cut('#').0
    for at, character in drawn.char_list() {
      if glyph_of(character) is none {
        fail Mistake { spot: Spot { row: index + 1, column: at + 1 }, problem: :unknown(character) }
      }
    }

    rows.push(Row { drawn, note: typed[drawn.size..] })
  }

  Grid { rows }
}

// Only some editors start a new row at these, so what follows one in a note might be cloth.
fn check_is_one_row(typed: Str, row: Int) {
  for at, character in typed.char_list() {
    if character is '\r' | '\u{b}' | '\u{c}' | '\u{85}' | '\u{2028}' | '\u{2029}' {
      fail Mistake { spot: Spot { row, column: at + 1 }, problem: :odd_row_end(character) }
    }
  }
}

// What's typed at a row and column, for claims. The paper is blank all around the drawing.
pub spec fn Grid.glyph(self, row: Int, column: Int) -> Glyph {
  opaque

  claim result == :blank or @covers(row, column)

  if not @covers(row, column) { return :blank }
  glyph_of(Char(@rows[row - 1].drawn[column - 1])) else :blank
}

spec fn Grid.covers(self, row: Int, column: Int) -> Bool {
  1 <= row <= @rows.size and 1 <= column <= @rows[row - 1].drawn.size
}

pub fn Grid.at(self, spot: Spot) -> Glyph {
  claim result == @glyph(spot.row, spot.column)

  row = @rows.get(spot.row - 1) else return :blank
  byte = row.drawn.get(spot.column - 1) else return :blank
  glyph_of(Char(byte)) else panic("a grid holds only known characters")
}

pub spec fn is_read_before(a: Spot, b: Spot) -> Bool {
  a.row < b.row or (a.row == b.row and a.column < b.column)
}

// Lists the spots that have one of the wanted glyphs, in reading order.
pub fn Grid.spots_with(self, wanted: [Glyph]) -> List<Spot> {
  require not wanted.has(:blank)

  claim every spot: Spot {
    result.has(spot) == wanted.has(@glyph(spot.row, spot.column))
  }

  claim every i in 0..result.size {
    every j in 0..i { is_read_before(result[j], result[i]) }
  }

  var spots = List<Spot>()
  for index, row in @rows {
    for at in 0..row.drawn.size {
      invariant every spot: Spot {
        spots.has(spot)
          == ((spot.row <= index or (spot.row == index + 1 and spot.column <= at))
            and wanted.has(@glyph(spot.row, spot.column)))
      }

      spot = Spot { row: index + 1, column: at + 1 }
      if wanted.has(@at(spot)) { spots.push(spot) }
    }
  }

  spots
}

// A run is an unbroken series of spots, along a row or down a column.
pub type Run = List<Spot> where it.size > 0

pub table Direction | rows: Int | columns: Int {
  across            | 0         | 1
  down              | 1         | 0
}

// Whether the glyph that many steps on from the spot is wanted.
spec fn Grid.wants(self, direction: Direction, wanted: [Glyph], from: Spot, steps: Int) -> Bool {
  wanted.has(
    if direction == :across {
      @glyph(from.row, from.column + steps)
    } else {
      @glyph(from.row + steps, from.column)
    }
  )
}

// How many steps it is from one spot to another on the same row or column.
spec fn steps_to(direction: Direction, from: Spot, to: Spot) -> Int? {
  if direction == :across {
    if to.row == from.row { to.column - from.column } else { none }
  } else {
    if to.column == from.column { to.row - from.row } else { none }
  }
}

// Whether the spots follow each other and have wanted glyphs, and those just beyond them don't.
pub spec fn Grid.is_run(self, direction: Direction, wanted: [Glyph], run: [Spot]) -> Bool {
  run.size > 0
    and (every i, spot in run {
      steps_to(direction, run[0], spot) == i and wanted.has(@glyph(spot.row, spot.column))
    })
    and not @wants(direction, wanted, run[0], -1)
    and not @wants(direction, wanted, run[0], run.size)
}

// Lists the longest runs of the wanted glyphs, in the reading order of their first spots.
pub fn Grid.runs(self, direction: Direction, wanted: [Glyph]) -> List<Run> {
  require not wanted.has(:blank)

  claim every run in result { @is_run(direction, wanted, run) }
  claim every i in 0..result.size {
    every j in 0..i { is_read_before(result[j][0], result[i][0]) }
  }

  claim every spot: Spot {
    if wanted.has(@glyph(spot.row, spot.column)) {
      any run in result { run.has(spot) }
    }
  }

  var runs = List<Run>()
  starts = @spots_with(wanted)
  for done, start in starts {
    invariant every run in runs {
      @is_run(direction, wanted, run) and starts[..done].has(run[0])
    }

    invariant every spot in starts[..done] {
      any run in runs { run.has(spot) }
    }

    before = start.moved(-direction.rows, -direction.columns)
    if wanted.has(@at(before)) {
      prove every run in runs {
        if run.has(before) { run.has(start) }
      } by {
        run_has_next(self, direction, wanted, run, before, start)
      }

      continue
    }

    runs.push(@run_from(start, direction, wanted))
  }

  runs
}

fn Grid.run_from(self, start: Spot, direction: Direction, wanted: [Glyph]) -> Run {
  proved require @wants(direction, wanted, start, 0) and not @wants(direction, wanted, start, -1)

  claim @is_run(direction, wanted, result) and result[0] == start

  var run = List<Spot>(), spot = start
  while wanted.has(@at(spot)) {
    invariant steps_to(direction, start, spot) == run.size
    invariant every i, earlier in run {
      steps_to(direction, start, earlier) == i and wanted.has(@glyph(earlier.row, earlier.column))
    }

    run.push(spot)
    spot = spot.moved(direction.rows, direction.columns)
  }

  run
}

proof fn run_has_next(
  grid: Grid,
  direction: Direction,
  wanted: [Glyph],
  run: [Spot],
  spot: Spot,
  next: Spot,
) {
  require grid.is_run(direction, wanted, run), run.has(spot)
  require steps_to(direction, spot, next) == 1, wanted.has(grid.glyph(next.row, next.column))

  claim run.has(next)

  if run.find(spot) is some(i) { prove run[i + 1] == next }
}
