// A typed drawing as a grid of glyphs, before any of them is given a meaning.
import ./mistake { Mistake }

// A place in the drawing. Rows and columns count from 1, as they do in an editor.
pub data Spot { row: Int, column: Int }

pub fn Spot.moved(self, rows: Int, columns: Int) -> Spot {
  Spot { row: @row + rows, column: @column + columns }
}

pub type Glyph = blank | dash | bar | plus | left_bracket | right_bracket | tilde | digit

table glyph_of(character: Char) -> Glyph? {
  ' '       => :blank
  '-'       => :dash
  '|'       => :bar
  '+'       => :plus
  '('       => :left_bracket
  ')'       => :right_bracket
  '~'       => :tilde
  '0'..='9' => :digit
  else      => none
}

pub data Row {
  drawn: Text,  // This is ASCII, so each byte is one column.
  note: Text,   // The rest of the row from its #, if it has one.
}

pub type Grid { pub readonly rows: List<Row> }

pub fn Grid.read(text: Str) -> Grid {
  var rows = List<Row>()
  for index, line in text.lines() {
    drawn = line.cut('#').0
    for at, character in drawn.char_list() {
      if glyph_of(character) is none {
        fail Mistake { spot: Spot { row: index + 1, column: at + 1 }, problem: :unknown(character) }
      }
    }

    rows.push(Row { drawn, note: line[drawn.size..] })
  }

  Grid { rows }
}

// The paper is blank all around the drawing.
pub fn Grid.at(self, spot: Spot) -> Glyph {
  row = @rows.get(spot.row - 1) else return :blank
  byte = row.drawn.get(spot.column - 1) else return :blank
  glyph_of(Char(byte)) else panic("a grid holds only known characters")
}

// Lists the spots whose glyphs are wanted, in reading order.
pub fn Grid.spots_where(self, is_wanted: fn(Glyph) -> Bool) -> List<Spot> {
  var spots = List<Spot>()
  for index, row in @rows {
    for column in 1..=row.drawn.size {
      spot = Spot { row: index + 1, column }
      if is_wanted(@at(spot)) { spots.push(spot) }
    }
  }

  spots
}

// A run is an unbroken line of spots, along a row or down a column.
pub type Run = List<Spot> where it.size > 0

pub table Direction | rows: Int | columns: Int {
  across            | 0         | 1
  down              | 1         | 0
}

// Lists the longest runs of the wanted glyphs, in the reading order of their first spots.
pub fn Grid.runs(self, direction: Direction, wanted: [Glyph]) -> List<Run> {
  require not wanted.has(:blank)

  var runs = List<Run>()
  for start in @spots_where(glyph => wanted.has(glyph)) {
    if wanted.has(@at(start.moved(-direction.rows, -direction.columns))) { continue }
    var run = List<Spot>(), spot = start
    while wanted.has(@at(spot)) {
      run.push(spot)
      spot = spot.moved(direction.rows, direction.columns)
    }

    runs.push(run)
  }

  runs
}
