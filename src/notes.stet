// Reads the names from a `#:` note. An Amharic keyboard's `#፡` is the same.
import unicode
import ./grid { Row }

pub spec fn gives_names(row: Row) -> Bool {
  row.note.starts_with("#:") or row.note.starts_with("#፡")
}

fn is_direction_mark(character: Char) -> Bool {
  character is '\u{61c}' | '\u{200e}' | '\u{200f}' | '\u{202a}'..='\u{202e}'
    | '\u{2066}'..='\u{2069}'
}

// Lists the places of the row's note, from the left. One with nothing to see names nothing.
pub fn places_in(row: Row) -> List<Text> {
  claim result.size == 0 or gives_names(row)

  rest = (row.note.strip_prefix("#:") else row.note.strip_prefix("#፡")) else return []
  listed = grid.printable(unicode.split_where(rest.cut('#').0, is_direction_mark).join(""))
  unicode
    .split_where(listed, character => character is ',' | '፣' | '፥')
    .map(place => copy unicode.trim(place))
}
