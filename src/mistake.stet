// The ways that a drawing can break the notation, and what its author is told about each.
import printf
import ./grid { Spot }

pub data Mistake { spot: Spot, problem: Problem }

pub type Problem =
  | unknown(Char)
  | odd_row_end(Char)
  | unjoined_fold
  | too_many_lines_at_fold
  | line_behind_fold
  | crowded_fold
  | stray_tilde
  | plus_at_edge
  | equals_on_line
  | unnumbered_stitch
  | unnumbered_sideways_stitch
  | second_number
  | repeated_number(Int)
  | shared_number
  | stray_number
  | number_on_cloth
  | number_too_large
  | name_without_line(Text)
  | second_name(Text)

fn Problem.advice(self) -> Text {
  match self {
    :unknown('\t') => "a tab has no fixed width. Line the drawing up with spaces"
    :unknown(character) => "{name_of(character)} isn't part of a drawing. Use - ( ) | + = ~ and the digits 0 to 9, and put # before a note"
    :odd_row_end(character) => "{name_of(character)} ends a row in only some editors. Save the drawing with Unix (LF) or Windows (CR LF) line endings"
    :unjoined_fold => "a fold joins two lines on its open side, which end level with its top and bottom, or just above and below it"
    :too_many_lines_at_fold => "more than two lines run into this fold. Leave a space after a cut edge that's tucked in, and draw two folds apart"
    :line_behind_fold => "a line touches the back of this fold. Leave a space between them"
    :crowded_fold => "two folds turn in this one spot. Draw them farther apart"
    :stray_tilde => "one ~ goes at the end of one line, to show that the cloth carries on"
    :plus_at_edge => "a + needs cloth on both sides of it"
    :equals_on_line => "a = can't have - + | or ~ next to it. A sideways stitch goes through the brackets of folds, so leave a space before anything else"
    :unnumbered_stitch => "this stitch has no number. Put one just above or below it, or if it's part of another stitch, draw the | through the cloth too"
    :unnumbered_sideways_stitch => "this stitch has no number. Put one just above or below any = of it, or if it's part of another stitch, fill the gap with ="
    :second_number => "this number's stitch already has a number above it, or to its left"
    :repeated_number(number) => "there's already a stitch {number}"
    :shared_number =>
      "this number touches more than one stitch. Number neighbors from opposite ends"
    :stray_number => "this number has no | just above or below it, and no = either"
    :number_on_cloth =>
      "this number touches a line of cloth. Move it off the line, or leave a space"
    :number_too_large => "this number is too large for a stitch"
    :name_without_line(name) => "the name '{name}' has no line of cloth to go with it. Names go to the lines on their own row, from left to right, and a second # begins an ordinary note"
    :second_name(name) => "this note gives a second name to the piece that's called '{name}'. Lines that folds join are one piece, so give them one name"
  }
}

// A character outside ASCII gets its code too, since it may look just like a dash or a space.
fn name_of(character: Char) -> Text {
  code = "U+{Int(character).hex(4).upper_ascii()}"
  if character.is_unsafe_to_print() { return code }
  if Int(character) < 128 { "'{character}'" } else { "'{character}' ({code})" }
}

// Says what's wrong, and points to the place in the text that was read.
pub fn Mistake.explain(self, text: Str) -> Text {
  row = printf.replace_control_chars(text.lines()[@spot.row - 1])
  pointer = "^".pad_start(@spot.column)
  "row {@spot.row}, column {@spot.column}: {@problem.advice()}\n  {row}\n  {pointer}"
}
