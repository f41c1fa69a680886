import ./model { as_compared }

test look_of {
  ""                                   => []
  " \u{200b}\u{3000}\u{feff}\u{ad}"    => []
  "\u{200b} seam\u{a0} \u{200d} tape " => ["seam", "tape"]
  "seam\u{200b}tape\u{e0100}"          => ["seamtape"]
  "duble\u{301}"                       => ["dublé"]
  "duble\u{200b}\u{301}"               => ["dublé"]
  "e\u{302}\u{34f}\u{323}"             => ["\u{1ec7}"]
  "የፊት፡ገበር"                            => ["የፊት፡ገበር"]
}

test "capitals, accents, scripts and breaks between words all make names differ" {
  (a, b) = each(
    ("Tape", "tape"),
    ("duble", "dublé"),
    ("seam tape", "seamtape"),
    ("A", "\u{410}"),
    ("A", "\u{ff21}"),
    ("fit", "\u{fb01}t"),
    ("ሀ", "ሐ"),
  )
  expect look_of(a) != look_of(b)
}

test "any short text is compared as the model compares it" {
  parts: List<Str> = ["", "e", "é", "\u{301}", "\u{323}", " ", "\u{2000}", "\u{200b}", "\u{34f}"]
  for code in 0..parts.size.pow(5) {
    text = List.filled_by(5, place => parts[code / parts.size.pow(place) % parts.size]).join("")
    expect look_of(text).join(" ") == as_compared(text)
  }
}
