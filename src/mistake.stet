// The ways that a drawing can break the notation, and what its author is told about each.
import printf
import ./grid { Spot }

pub data Mistake { spot: Spot, problem: Problem }

pub type Problem = | unknown(Char)

fn Problem.advice(self) -> Text {
  match self {
    :unknown('\t') => "a tab has no fixed width. Line the drawing up with spaces"
    :unknown(character) => "{name_of(character)} isn't part of a drawing. Use - ( ) | + ~ and digits, and put # before a note"
  }
}

// A character outside ASCII gets its code too, since it may look just like a dash or a space.
fn name_of(character: Char) -> Text {
  code = "U+{Int(character).hex(4).upper_ascii()}"
  if character.is_unsafe_to_print() { return code }
  if Int(character) < 128 { "'{character}'" } else { "'{character}' ({code})" }
}

// Says what's wrong, and points to the place in the text that was read.
pub fn Mistake.explain(self, text: Str) -> Text {
  row = printf.replace_control_chars(text.lines()[@spot.row - 1])
  pointer = "^".pad_start(@spot.column)
  "row {@spot.row}, column {@spot.column}: {@problem.advice()}\n  {row}\n  {pointer}"
}
