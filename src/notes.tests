import ./grid { Spot }
import ./marked
import ./mistake { Mistake }
import ./model { direction_marks }
import ./named_sketch { with_names }
import ./report
import ./seam { Seam }
import ./sketch { Sketch }

fn places_of(note: Str) -> List<Text> { places_in(Row { drawn: "", note }) }

test places_of {
  "#: skirt"                       => ["skirt"]
  "#:front,back"                   => ["front", "back"]
  "#: ፊት፣ ጀርባ, yoke"               => ["ፊት", "ጀርባ", "yoke"]
  "#:  Trouser  leg  # a, b"       => ["Trouser  leg"]
  "#: front #: back"               => ["front"]
  "#: , back,"                     => ["", "back", ""]
  "#:"                             => [""]
  "#:: -|- 1"                      => [": -|- 1"]
  "#:\tbias\tstrip\t,\t"           => ["bias strip", ""]
  "#: \u{1b}[2J, a\u{202e}"        => ["\u{fffd}[2J", "a"]
  "#:\u{a0}a\u{a0}b\u{3000}"       => ["a\u{a0}b"]
  ""                               => []
  "# : back"                       => []
  "# hem #: back"                  => []
  "#፡ ፊት፥ ጀርባ፣ ኪስ"                 => ["ፊት", "ጀርባ", "ኪስ"]
  "#፡፡ ፊት፡ #፡ ጀርባ"                 => ["፡ ፊት፡"]
  "#፡"                             => [""]
  "# ፡ ጀርባ"                        => []
  "#፥ ጀርባ"                         => []
  "#:\u{200f} a \u{2069} ,\u{61c}" => ["a", ""]
  "#\u{200f}: back"                => []
  "#\u{200b}: back"                => []
  "#: panel #1"                    => ["panel"]
  "##: back"                       => []
}

test "nothing in a name is changed but direction marks, tabs and other control characters" {
  for code in 0..0x1_0000 {
    character = Char.of(u32(code)) else continue
    if character is '#' | ',' | '፣' | '፥' { continue }
    printed: Text = match character {
      '\t' => " "
      '\u{0}'..='\u{1f}' | '\u{7f}'..='\u{9f}' | '\u{2028}' | '\u{2029}' => "\u{fffd}"
      else => if direction_marks.contains("{character}") { "" } else { "{character}" }
    }

    expect places_of("#: a{character}b") == ["a{printed}b"]
  }
}

// The rest tries notes on random seams, since a note is never judged as part of the drawing.

// All the ways to end a row that Unicode has.
table RowEnd          | typed: Str | is_usual: Bool {
  lf                  | "\n"       | true
  cr_lf               | "\r\n"     | true
  cr                  | "\r"       | false
  vertical_tab        | "\u{b}"    | false
  form_feed           | "\u{c}"    | false
  next_line           | "\u{85}"   | false
  line_separator      | "\u{2028}" | false
  paragraph_separator | "\u{2029}" | false
}

test "however its rows end, a drawing is read whole, or refused where it can't be" (
  seed: Int,
  changes: List<(u8, Bool, RowEnd)>,
) {
  sketch = Sketch.of(seed)
  if sketch.pieces.is_empty() { return }
  var rows = sketch.text().lines().map(row => (copy row, RowEnd.lf))
  for (position, has_note, end) in changes {
    edit row = rows[Int(position) % rows.size]
    if has_note { row.0.add("# ስፌት") }
    row.1 = end
  }

  text = rows.map(((row, end)) => "{row}{end.typed}").join("")
  if rows.find_where(row => not row.1.is_usual) is some(index) {
    (row, column) = (index + 1, rows[index].0.char_count() + 1)
    expect Seam.read(text) fails Mistake { spot: Spot { row, column }, .. }
  } else {
    usual = rows.map(row => "{row.0}\n").join("")
    expect report.describe(Seam.read(text)) == report.describe(Seam.read(usual))
  }
}

test "a note stays where it's typed, unless its row's letters need the room" (
  seed: Int,
  gaps: List<u8>,
) {
  sketch = Sketch.of(seed)
  if sketch.pieces.is_empty() { return }
  text = sketch.text()
  bare = text.lines().map(row => copy row.trim_end())
  var noted = copy bare
  for index, gap in gaps.first_items(bare.size) { noted[index].add("{" ".repeat(Int(gap))}# ስፌት") }

  without_notes = marked.rows(Seam.read(text))
  with_notes = marked.rows(Seam.read(noted.map(row => "{row}\n").join("")))
  margin = "{bare.size}  ".size
  for index, row in noted {
    typed_at = row.find('#') else continue
    (before, note) = with_notes[index].cut('#')
    expect before.trim_end() == without_notes[index] and note == " ስፌት"
    has_letters = before.bytes.any(byte => byte is 'A'..='Z')
    room_from = if has_letters { without_notes[index].size + 2 } else { 0 }
    expect before.size == max(margin + typed_at, room_from)
  }
}

test "names change no finding and no mark, and a space before each : takes them all away" (
  seed: Int,
) {
  sketch = each(Sketch.of(seed), Sketch.with_many_folds(seed))
  if sketch.pieces.is_empty() { return }
  text = with_names(sketch, seed).text()
  (plain, named) = (Seam.read(sketch.text()), Seam.read(text))
  expect named.stitches == plain.stitches and named.edges == plain.edges
  expect plain.stitches.all(stitch => named.cloth.layers(stitch) == plain.cloth.layers(stitch))
  expect marked.rows(named).map(row => copy row.cut('#').0.trim_end()) == marked.rows(plain)

  unnamed = Seam.read(text.replace("#:", "# :").replace("#፡", "# ፡"))
  expect report.describe(unnamed).cut_text("\nKey\n").1
    == report.describe(plain).cut_text("\nKey\n").1
}
