// The drawings in test/reports/, each with the whole report that it has to get. To add one, save
// NAME.txt and NAME.report there. A report on one of the drawings in examples/ needs no NAME.txt.
import ./helpers { example }

const files = embed "../test/reports/"

// The files have these in place of the Key, and of characters that can't be seen in an editor.
const stand_ins: List<(Text, Text)> = [
  (
    "<Key>",
    """
      Key
        + needle through cloth   x exposed edge   o enclosed edge
        The letters name the lines of cloth on their row, from left to right.
      """,
  ),
  (
    "<Key with braces>",
    """
      Key
        + needle through cloth   x exposed edge   o enclosed edge
        } or \{ needle through a fold
        The letters name the lines of cloth on their row, from left to right.
      """,
  ),
  ("<CR>", "\r"),
  ("<no-break space>", "\u{a0}"),
  ("<combining acute>", "\u{301}"),
  ("<zero-width space>", "\u{200b}"),
  ("<left-to-right mark>", "\u{200e}"),
  ("<right-to-left mark>", "\u{200f}"),
]

// A drawing is listed even if its report is missing, so that its test fails.
pub fn case_names() -> List<Text> { Set.of(files.map(file => copy file.0.cut('.').0)).keys() }

pub fn drawing_for(name: Str) -> Text { filled_in("{name}.txt") else example(name) }

pub fn report_for(name: Str) -> Text {
  filled_in("{name}.report") else panic("each drawing has a report")
}

fn filled_in(file_name: Str) -> Text? {
  found = try files.first_where(file => file.0 == file_name)
  var text = found.1.utf8_lossy()
  for (stand_in, meant) in stand_ins { text = text.replace(stand_in, meant) }
  text
}
