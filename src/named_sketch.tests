// Puts random names on a sketch, typed in all the ways that the notation allows.
import random
import ./model { direction_marks }
import ./sketch { Cell, Sketch }

// Each row has ways to type one name.
const spellings: List<List<Text>> = [
  ["skirt", "skirt", "skirt\u{200b}", "\u{2060} sk\u{ad}irt"],
  ["bias strip", "bias\u{a0}strip", "bias \u{200b}\u{3000}strip"],
  ["dublé", "duble\u{301}", "duble\u{200d}\u{301}"],
  ["Dublé"],
  ["ፊት"],
  ["ጀርባ"],
  ["፡የፊት፡ገበር"],
  [":የፊት:ገበር"],
  ["skirt and band", "skirt\u{a0}a\u{200b}nd  band"],
  ["AND"],
  ["band andes"],
  ["-|- 1"],
  ["A", "\u{feff}A"],
  ["B", "B", "B\u{fe0f}"],
  ["A (skirt)", "A  (skirt\u{200c})"],
  ["A ( skirt)"],
]

const empty_places: List<Text> = ["", "", "\u{200b}", "\u{3164}\u{a0}\u{200b}"]

// Names most of the pieces, each on some of its lines. Some names are shared, and some are letters.
// Direction marks turn up anywhere in a note.
pub fn with_names(sketch: Sketch, seed: Int) -> Sketch {
  var rng = random.new(seed), named = copy sketch, places = List<(Cell, Text)>()
  for edit piece in named.pieces {
    ways = spellings[rng.below(spellings.size)]
    for start in piece.line_starts() {
      is_named_here = rng.chance(0.6)
      typed = one_of(edit rng, if is_named_here { ways } else { empty_places })
      if is_named_here and piece.name is none { piece.name = typed }
      places.push((start, typed))
    }
  }

  places.sort()
  for row in 0..sketch.height {
    var typed = places.filter(place => place.0.0 == row).map(place => copy place.1)
    if rng.chance(0.3) { typed.push(one_of(edit rng, empty_places)) }
    while typed.last() == "" and rng.chance(0.6) { _ = typed.pop() }
    if typed.is_empty() { continue }
    var note = one_of(edit rng, ["#:", "#፡"]) + " ".repeat(rng.below(3)) + typed[0]
    for place in typed[1..] {
      note.add(one_of(edit rng, [",", ", ", "፣", " ፣  ", "፥", "፥ "]) + place)
    }

    note.add(one_of(edit rng, ["", "  ", "# pressed, twice", " #: lining", "#፡ ገበር፥ ኪስ"]))
    var characters = note.char_list()
    marks = direction_marks.char_list()
    for _ in 0..rng.below(4) {
      characters.insert(2 + rng.below(characters.size - 1), marks[rng.below(marks.size)])
    }

    for at, character in characters {
      named.ink[(row, sketch.width + at)] = character
      named.width = max(named.width, sketch.width + at + 1)
    }
  }

  named
}

fn one_of(edit rng: random.Rng, choices: [Text]) -> Text { choices[rng.below(choices.size)] }
