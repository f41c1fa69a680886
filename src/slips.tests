// Tries drawings that may break the notation.
import ./mistake { Mistake }
import ./report
import ./seam { NoCloth, Seam }
import ./sketch { Sketch }

table Slip      | typed: Char {
  blank         | ' '
  dash          | '-'
  bar           | '|'
  plus          | '+'
  left_bracket  | '('
  right_bracket | ')'
  tilde         | '~'
  digit         | '1'
  note          | '#'
  new_line      | '\n'
  letter        | 'ስ'
}

fn report_or_mistake(text: Str) -> Text {
  seam = Seam.read(text) catch e {
    return match e {
      Mistake(mistake) => mistake.explain(text)
      NoCloth(_) => "no cloth"
    }
  }

  report.describe(seam)
}

test "a sketch with slips in it gets a report or an explanation" (
  seed: Int,
  slips: List<(u16, Slip)>,
) {
  var characters = Sketch.of(seed).text().char_list()
  for (position, slip) in slips { characters[Int(position) % characters.size] = slip.typed }
  answer = report_or_mistake(characters.map(character => "{character}").join(""))
  expect answer.starts_with("Marked copy\n") or answer.ends_with("^") or answer == "no cloth"
}

test "so does every drawing of three rows by two columns, and of two by three" {
  set_time_limit(120s)
  glyphs = " -|+()~1"
  for columns in [2, 3] {
    for code in 0..glyphs.size.pow(6) {
      var text = ""
      for place in 0..6 {
        text.push_char(Char(glyphs[code / glyphs.size.pow(place) % glyphs.size]))
        if (place + 1) % columns == 0 { text.add("\n") }
      }

      answer = report_or_mistake(text)
      expect answer.starts_with("Marked copy\n") or answer.ends_with("^") or answer == "no cloth"
    }
  }
}
