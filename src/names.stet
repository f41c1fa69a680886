// Gives the names in each row's note to the lines on that row, and so to their pieces.
import ./cloth { Cloth }
import ./grid { Grid, Spot }
import ./look { Look, look_of }
import ./mistake { Mistake }
import ./notes { gives_names, places_in }
import ./piece { Piece }
import ./strip { Strip }

// A name is printed as it's typed, and compared by its look.
pub type Name { pub readonly typed: Text, pub readonly look: Look }
  claim @look == look_of(@typed)

fn Name.new(typed: Text) -> Name { Name { typed, look: look_of(typed) } }

spec fn is_typed(name: Name, grid: Grid, row: Int, place: Int) -> Bool {
  1 <= row <= grid.rows.size
    and gives_names(grid.rows[row - 1])
    and name.look.size > 0
    and places_in(grid.rows[row - 1]).get(place) == name.typed
}

// Whether the strip is on that row, with just that many lines to its left.
spec fn is_line_at(strips: [Strip], index: Int, row: Int, place: Int) -> Bool {
  0 <= index < strips.size
    and strips[index].row == row
    and strips[..index].count(other => other.row == row) == place
}

spec fn are_by_row(strips: [Strip]) -> Bool {
  every i in 0..strips.size {
    every j in 0..i { strips[j].row <= strips[i].row }
  }
}

// Whether the name is typed in the place that goes with the strip.
spec fn is_given_to(name: Name, grid: Grid, strips: [Strip], index: Int) -> Bool {
  0 <= index < strips.size and any place: Int {
    is_typed(name, grid, strips[index].row, place)
      and is_line_at(strips, index, strips[index].row, place)
  }
}

spec fn all_have_lines(grid: Grid, strips: [Strip]) -> Bool {
  every row: Int {
    every place: Int {
      every name: Name {
        if is_typed(name, grid, row, place) {
          any index in 0..strips.size { is_line_at(strips, index, row, place) }
        }
      }
    }
  }
}

pub spec fn is_name_of(name: Name, grid: Grid, cloth: Cloth, piece: Piece) -> Bool {
  any index in 0..cloth.strips.size {
    cloth.pieces.of_strip[index] == piece and is_given_to(name, grid, cloth.strips, index)
  }
}

// Whether the name is typed for a line of the piece, and none is for any line of it that's earlier.
spec fn is_first_name_of(name: Name, grid: Grid, cloth: Cloth, piece: Piece) -> Bool {
  any index in 0..cloth.strips.size {
    cloth.pieces.of_strip[index] == piece
      and is_given_to(name, grid, cloth.strips, index)
      and every earlier in 0..index {
        every other: Name {
          if is_given_to(other, grid, cloth.strips, earlier) {
            cloth.pieces.of_strip[earlier] != piece
          }
        }
      }
  }
}

// Whether no name is left over, and each piece has the first name that's typed for its lines, which
// all the others look like.
pub spec fn are_typed(name_of: Map<Piece, Name>, grid: Grid, cloth: Cloth) -> Bool {
  all_have_lines(grid, cloth.strips)
    and (every piece, name in name_of { is_first_name_of(name, grid, cloth, piece) })
    and every piece: Piece {
      every name: Name {
        if is_name_of(name, grid, cloth, piece) { name_of.get(piece)?.look == name.look }
      }
    }
}

// A name, with the # of its note and the position of its line in the list of strips.
data Given { name: Name, note: Spot, strip: Size }

pub fn find_all(grid: Grid, cloth: Cloth) -> Map<Piece, Name> {
  proved require are_by_row(cloth.strips)

  claim if succeeds { are_typed(result, grid, cloth) }
  claim if fails {
    not all_have_lines(grid, cloth.strips) or any piece: Piece {
      any a: Name {
        any b: Name {
          a.look != b.look
            and is_name_of(a, grid, cloth, piece)
            and is_name_of(b, grid, cloth, piece)
        }
      }
    }
  }

  var name_of = Map<Piece, Name>()
  matched = match_to_lines(grid, cloth.strips)
  for done, given in matched {
    invariant every earlier in matched[..done] {
      name_of.get(cloth.pieces.of_strip[earlier.strip])?.look == earlier.name.look
    }

    invariant every piece, name in name_of { is_first_name_of(name, grid, cloth, piece) }

    known = name_of.get_or_insert(cloth.pieces.of_strip[given.strip], given.name)
    if known.look != given.name.look {
      fail Mistake { spot: given.note, problem: :second_name(known.typed) }
    }
  }

  name_of
}

fn match_to_lines(grid: Grid, strips: [Strip]) -> List<Given> {
  proved require are_by_row(strips)

  claim succeeds == all_have_lines(grid, strips)
  claim if succeeds {
    every given in result { is_given_to(given.name, grid, strips, given.strip) }
  }

  claim if succeeds {
    every i in 0..result.size {
      every j in 0..i { result[j].strip < result[i].strip }
    }
  }

  claim if succeeds {
    every index: Int {
      every name: Name {
        if is_given_to(name, grid, strips, index) {
          any given in result { given.strip == index and given.name == name }
        }
      }
    }
  }

  var matched = List<Given>()
  for index, row in grid.rows {
    invariant every given in matched {
      given.strip < strips.size and strips[given.strip].row <= index
    }

    note = Spot { row: index + 1, column: row.drawn.size + 1 }
    for place, text in places_in(row) {
      invariant every given in matched {
        given.strip < strips.size
          and (strips[given.strip].row <= index
            or any at in 0..place { is_line_at(strips, given.strip, index + 1, at) })
      }

      invariant every note_row: Int {
        every at: Int {
          every typed: Name {
            is_done = note_row <= index or (note_row == index + 1 and at < place)
            if is_done and is_typed(typed, grid, note_row, at) {
              any given in matched {
                given.name == typed and is_line_at(strips, given.strip, note_row, at)
              }
            }
          }
        }
      }

      name = Name(text)
      if name.look.is_empty() { continue }
      prove is_typed(name, grid, note.row, place)
      strip = line_at(strips, note.row, place)
        else fail Mistake { spot: note, problem: :name_without_line(text) }

      prove every given in matched { given.strip < strip }
      matched.push(Given { name, note, strip })
    }
  }

  matched
}

// Finds the line of the row that has that many others to its left.
fn line_at(strips: [Strip], row: Int, place: Size) -> Size? {
  proved require are_by_row(strips)

  claim every index: Int { (result == index) == is_line_at(strips, index, row, place) }

  index = strips.partition_point(strip => strip.row < row) + place
  if strips.get(index)?.row == row { index } else { none }
}
