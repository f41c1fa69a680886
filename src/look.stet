// When two names count as the same.
import unicode
import ./lettering { are_capitals }

// The words that a reader sees, in NFC. Invisible characters and the spaces between words are gone.
pub type Look = List<Text>

pub fn look_of(text: Str) -> Look {
  // A piece's letter stays as it is, whatever name comes after it. The proof of
  // `mention.no_two_are_called_the_same` needs this, to tell `A (lining)` from `B (lining)`.
  spec first = text.bytes[..text.find_or_end(' ')]
  claim if are_capitals(first) { result.size > 0 and result[0].bytes == first }

  var words = List<Text>(), word = ""
  for character in text.chars {
    invariant if are_capitals(first) {
      if words.size > 0 {
        words[0].bytes == first
      } else {
        word.size <= first.size
          and word.bytes == text.bytes[..word.size]
          and _rest.bytes == text.bytes[word.size..]
      }
    }

    if character.is_space() {
      if not word.is_empty() { words.push(unicode.nfc(word)) }
      word.clear()
    } else if not unicode.is_default_ignorable(character) {
      word.push_char(character)
    }
  }

  if not word.is_empty() { words.push(unicode.nfc(word)) }
  words
}
