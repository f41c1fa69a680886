// The names that `#:` notes give to pieces.
import unicode
import ./cloth { Cloth }
import ./grid { Grid, Row, Spot }
import ./mistake { Mistake }
import ./piece { Piece }
import ./strip { Strip }

pub type Names {
  pub readonly of_piece: Map<Piece, Text>,
  unclear: Set<Text>,  // the names that could be taken for more than one piece
}

// Lists the places of the row's note, from the left. An empty one names nothing.
fn places_in(row: Row) -> List<Text> {
  if not row.note.starts_with("#:") { return [] }
  listed = row.printable_note()[2..].cut('#').0.replace("፣", ",")
  listed.split(',').map(place => copy unicode.trim(place))
}

// A name, with the # of its note and the position of its line in the list of strips.
data Given { name: Text, note: Spot, strip: Size }

pub fn find_all(grid: Grid, cloth: Cloth) -> Names {
  var of_piece = Map<Piece, Text>()
  for given in match_to_lines(grid, cloth.strips) {
    known = of_piece.get_or_insert(cloth.pieces.of_strip[given.strip], given.name)
    if known != given.name {
      fail Mistake { spot: given.note, problem: :second_name(known) }
    }
  }

  Names { unclear: find_unclear(of_piece, cloth.pieces.count), of_piece }
}

fn match_to_lines(grid: Grid, strips: [Strip]) -> List<Given> {
  var matched = List<Given>()
  for index, row in grid.rows {
    note = Spot { row: index + 1, column: row.drawn.size + 1 }
    for place, name in places_in(row) {
      if name.is_empty() { continue }
      strip = line_at(strips, note.row, place)
        else fail Mistake { spot: note, problem: :name_without_line(name) }
      matched.push(Given { name, note, strip })
    }
  }

  matched
}

// Finds the line of the row that has that many others to its left.
fn line_at(strips: [Strip], row: Int, place: Size) -> Size? {
  index = strips.partition_point(strip => strip.row < row) + place
  if strips.get(index)?.row == row { index } else { none }
}

fn find_unclear(of_piece: Map<Piece, Text>, count: Size) -> Set<Text> {
  var unclear = Set<Text>(), owners = Map<Text, Piece>()
  if of_piece.is_empty() { return unclear }
  for number, name in of_piece { owners[name] = number }

  for number in 0..count {
    for word in words_for(of_piece, number) {
      if owners.get(word) is some(owner) and owner != number { unclear.add(word) }
    }
  }

  unclear
}

// All that a reader could take to mean the piece.
fn words_for(of_piece: Map<Piece, Text>, number: Piece) -> List<Text> {
  name = of_piece.get(number) else return [piece.letter(number)]
  [piece.letter(number), name, with_letter(number, name)]
}

fn with_letter(number: Piece, name: Str) -> Text { "{piece.letter(number)} ({name})" }

// Gives the piece's letter and then any name, as in "A (skirt)".
pub fn Names.in_full(self, number: Piece) -> Text {
  name = @of_piece.get(number) else return piece.letter(number)
  with_letter(number, name)
}

// What the description calls the piece, once it has been introduced.
pub fn Names.in_short(self, number: Piece) -> Text {
  if @of_piece.get(number) is some(name) and not @unclear.has(name) {
    name
  } else {
    @in_full(number)
  }
}
