import ./grid { Grid }
import ./helpers { at, refusal, seam_of }

// Returns the explanation up to the end of its first clause.
fn gist(text: Str) -> Text {
  (row, column, problem) = refusal(seam_of, [text]) else return "no mistake"
  (place, advice) = Mistake { spot: at(row, column), problem }.explain(text).lines()[0].cut(':')
  "{place}:{(advice else "").cut('.').0.cut(',').0}"
}

test gist {
  "-\t-"                      => "row 1, column 2: a tab has no fixed width"
  "\u{feff}--\r\n-*\r\n"      => "row 2, column 2: '*' isn't part of a drawing"
  "--\r--"                    => "row 1, column 3: U+000D ends a row in only some editors"
  "# ስፌት\u{2028}--"           => "row 1, column 6: U+2028 ends a row in only some editors"
  "# ስፌት\n\n--)"              => "row 3, column 3: a fold joins two lines on its open side"
  "-)\n-)\n-)"                => "row 2, column 2: more than two lines run into this fold"
  "-)\n-)-"                   => "row 2, column 2: a line touches the back of this fold"
  "-\n )\n-\n )\n-"           => "row 3, column 2: two folds turn in this one spot"
  "-- ~"                      => "row 1, column 4: one ~ goes at the end of one line"
  "+--"                       => "row 1, column 1: a + needs cloth on both sides of it"
  "~---=---~"                 => "row 1, column 5: a = can't have - + | or ~ next to it"
  "-)=\n-)"                   => "row 1, column 3: this stitch has no number"
  "-|-"                       => "row 1, column 2: this stitch has no number"
  " 1\n-|-\n 2"               => "row 3, column 2: this number's stitch already has a number above it"
  " 7 7\n-|-|-"               => "row 1, column 4: there's already a stitch 7"
  " 12\n-||-"                 => "row 1, column 2: this number touches more than one stitch"
  "1\n--"                     => "row 1, column 1: this number has no | just above or below it"
  "-1\n-|-"                   => "row 1, column 2: this number touches a line of cloth"
  " 9223372036854775808\n-|-" => "row 1, column 2: this number is too large for a stitch"
  "-- #: ፊት፣ ጀርባ"             => "row 1, column 4: the name 'ጀርባ' has no line of cloth to go with it"
  "-) #: a\n-) #: b"          => "row 2, column 4: this note gives a second name to the piece that's called 'a'"
  " 9223372036854775807\n-|-" => "no mistake"
}

test "the advice on an unknown character spells out just those that a drawing may have" {
  advice = Problem.unknown('*').advice()
  offered =
    (advice.cut_text("Use ").1 else "").cut(',').0.replace("and the digits 0 to 9", "0123456789")
  for code in 0..0x1_0000 {
    character = Char.of(u32(code)) else continue
    if character is '#' | '\n' { continue }
    is_accepted = {
      _ = Grid.read("-{character}-")
      true
    } catch _ {
      false
    }

    expect (character, offered.contains("{character}")) == (character, is_accepted)
  }
}
