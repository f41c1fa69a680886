// The letters that pieces go by.
import ./piece { Piece }

// Pieces are lettered like a spreadsheet's columns: A to Z, then AA, AB and so on.
pub fn letter(piece: Piece) -> Text {
  claim result.bytes == spelling(piece)

  last = "{Char(u8('A' + piece % 26))}"
  if piece < 26 { last } else { letter(piece / 26 - 1) + last }
}

// The letter, for claims. It can be read back, so no two pieces have the same one.
pub spec fn spelling(piece: Piece) -> [u8] {
  claim are_capitals(result) and read_back(result) == piece + 1

  before: [u8] = if piece < 26 { [] } else { spelling(piece / 26 - 1) }
  before + [u8('A' + piece % 26)]
}

// A is 1, Z is 26 and AA is 27.
spec fn read_back(letters: [u8]) -> Int {
  last = letters.last() else return 0
  read_back(letters[..letters.size - 1]) * 26 + Int(last) - 'A' + 1
}

pub spec fn are_capitals(word: [u8]) -> Bool {
  word.size > 0 and every byte in word { 'A' <= byte <= 'Z' }
}
