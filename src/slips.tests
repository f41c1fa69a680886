// Tries drawings that may break the notation. Each has to get just what the proofreader says: the
// model's report if it's sound, or else one of its real mistakes, pointed out in the right place.
import random
import ./helpers { example_texts, expect_plenty_of_each }
import ./mistake { Mistake }
import ./model { expected_report, replace_direction_marks }
import ./named_sketch { with_names }
import ./proofreader { proofread }
import ./report
import ./seam { NoCloth, Seam }
import ./sketch { Sketch }

// Returns the report or the explanation that it checked.
fn compare_with_proofreader(text: Str) -> Text {
  reading = proofread(text)
  seam = Seam.read(text) catch e {
    Mistake(mistake) = e else {
      expect_of(text, reading is :no_cloth)
      return "no cloth"
    }

    expect_of(text, reading is :broken(mistakes) and mistakes.has(mistake))
    expect_pointer(text, mistake)
    return mistake.explain(text)
  }

  described = report.describe(seam)
  expect_of(text, reading is :sound(_))
  if reading is :sound(sketch) { expect described == expected_report(sketch) }
  described
}

// Shows the drawing if the program and the proofreader disagree.
fn expect_of(text: Str, they_agree: Bool) {
  if not they_agree { Console.print(text) }
  expect they_agree
}

fn expect_pointer(text: Str, mistake: Mistake) {
  (row, column) = (mistake.spot.row, mistake.spot.column)
  explanation = mistake.explain(text)
  expect explanation.starts_with("row {row}, column {column}: ")
  shown = replace_direction_marks(text.lines()[row - 1], "\u{fffd}")
  expect explanation.lines()[1..] == ["  {shown}", "  {" ".repeat(column - 1)}^"]
}

table Slip      | typed: Char {
  blank         | ' '
  dash          | '-'
  bar           | '|'
  plus          | '+'
  equals        | '='
  left_bracket  | '('
  right_bracket | ')'
  tilde         | '~'
  digit         | '1'
  note          | '#'
  colon         | ':'
  comma         | ','
  amharic_colon | '፡'
  amharic_comma | '፥'
  new_line      | '\n'
  letter        | 'ስ'
}

fn with_slips(text: Str, slips: [(Int, Slip)]) -> Text {
  var characters = text.char_list()
  for (position, slip) in slips { characters[position % characters.size] = slip.typed }
  characters.map(character => "{character}").join("")
}

test "a sketch with slips in it gets the right report or explanation" (
  seed: Int,
  slips: List<(u16, Slip)>,
) {
  text =
    each(Sketch.of(seed), Sketch.with_many_folds(seed), with_names(Sketch.of(seed), seed)).text()
  _ = compare_with_proofreader(with_slips(text, slips.map(((at, slip)) => (Int(at), slip))))
}

test "with just a slip or two, plenty of sketches are sound and plenty are broken" {
  set_time_limit(120s)
  var rng = random.new(0), sound = 0
  for seed in 0..3500 {
    text = Sketch.of(seed).text()
    slips = List.filled_by(rng.between(1, 2), _ => {
      (rng.below(text.size), Slip.all[rng.below(Slip.all.size)])
    })

    answer = compare_with_proofreader(with_slips(text, slips))
    if answer.starts_with("Marked copy") { sound += 1 }
  }

  expect 200 < sound < 2300
}

test "every slip in every place of each example gets the right answer" {
  set_time_limit(120s)
  for text in example_texts() {
    for position in 0..text.char_count() {
      for slip in Slip.all {
        _ = compare_with_proofreader(with_slips(text, [(position, slip)]))
      }
    }
  }
}

test "every drawing of three rows by two columns, or two by three, gets the right answer" {
  set_time_limit(120s)
  glyphs = " -|+=()~1"
  columns = each(2, 3)
  for code in 0..glyphs.size.pow(6) {
    var text = ""
    for place in 0..6 {
      text.push_char(Char(glyphs[code / glyphs.size.pow(place) % glyphs.size]))
      if (place + 1) % columns == 0 { text.add("\n") }
    }

    _ = compare_with_proofreader(text)
  }
}

// Slips seldom crowd folds or numbers together, but scribbles from a small kit of parts do.
test "scribbles get the right answer, and between them make each kind of mistake" {
  set_time_limit(120s)
  var rng = random.new(0), answers = ""
  kits: List<List<Str>> = [
    ["- ", " )", "-)", "  "],
    [" -", "( ", "(-", "  "],
    ["- -", " ) ", " ( ", "-) ", " (-", "---"],
    [" ", " ", "-", "|", "|", "1", "2"],
    [" ", " ", "-", "-", "|", "+", "~", ")", "1"],
    [" ", " ", " ", "=", "=", "|", "1", "2"],
    ["-)= ", "-) 1", "-)=(-", "-) (-", "  1", "   ="],
    ["-) ", "-) #:a", "-) #:b", "-  ", "-  ", "#:,a", "#:a፣b", "-) #፡a", "#፡a፥b"],
  ]

  for kit in kits {
    for _ in 0..10_000 {
      var text = ""
      across = rng.between(1, 4)
      for _ in 0..rng.between(3, 6) {
        for _ in 0..across { text.add(kit[rng.below(kit.size)]) }
        text.add("\n")
      }

      answers.add(compare_with_proofreader(text))
    }
  }

  kinds = [
    "Marked copy",
    "a fold joins two lines",
    "more than two lines",
    "the back of this fold",
    "two folds turn",
    "one ~ goes",
    "a + needs",
    "a = can't have",
    "draw the | through",
    "fill the gap with =",
    "at its fold",
    "already has a number",
    "already a stitch",
    "more than one stitch",
    "has no |",
    "touches a line of cloth",
    "no line of cloth to go with it",
    "a second name",
    "(a) has 1 fold",
  ]

  expect_plenty_of_each(kinds, 0, kind => answers.count(kind))
}
