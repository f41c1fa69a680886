// What the report calls each piece: its letter, its name or both.
import ./lettering { letter, spelling }
import ./look { Look, look_of }
import ./names { Name }
import ./piece { Piece }

pub type Mentions {
  pub readonly name_of: Map<Piece, Name>,
  pub readonly count: Size,  // how many pieces there are, with names or without
  unclear: Set<Look>,        // the names that could be taken for more than one piece
}
  claim has_all_unclear(@unclear, @name_of, @count)

pub fn Mentions.new(take name_of: Map<Piece, Name>, count: Size) -> Mentions {
  claim identical(result.name_of, old name_of) and result.count == count

  Mentions { unclear: find_unclear(name_of, count), name_of, count }
}

// Gives the piece's letter and then any name, as in "A (skirt)".
pub fn Mentions.in_full(self, piece: Piece) -> Text {
  claim result.bytes == full_spelling(@name_of, piece)

  name = @name_of.get(piece) else return letter(piece)
  with_letter(piece, name.typed)
}

// What the description calls the piece, once it has been introduced.
pub fn Mentions.in_short(self, piece: Piece) -> Text {
  if @name_of.get(piece) is some(name) and not @keeps_letter(name) {
    name.typed
  } else {
    @in_full(piece)
  }
}

// A name can't stand alone if it could mean another piece. Nor can one that would read as two
// pieces, since the report joins those in a list with "and".
fn Mentions.keeps_letter(self, name: Name) -> Bool {
  @unclear.has(name.look) or name.look.any(word => word.equals_no_case_ascii("and"))
}

// The harm to avoid: a trainee takes what's said of one piece to be about another.
pub proof fn no_two_are_called_the_same(mentions: Mentions, a: Piece, b: Piece) {
  require a < mentions.count, b < mentions.count, a != b

  claim look_of(mentions.in_short(a)) != look_of(mentions.in_short(b))
}

fn with_letter(piece: Piece, name: Str) -> Text { "{letter(piece)} ({name})" }

spec fn full_spelling(name_of: Map<Piece, Name>, piece: Piece) -> [u8] {
  name = name_of.get(piece) else return spelling(piece)
  spelling(piece) + " (".bytes + name.typed.bytes + ")".bytes
}

spec fn could_mean(look: Look, name_of: Map<Piece, Name>, piece: Piece) -> Bool {
  look == look_of(letter(piece))
    or (name_of.get(piece) is some(name)
      and (look == name.look or look == look_of(with_letter(piece, name.typed))))
}

// Whether the set has the look of each name that could mean another piece than its own.
spec fn has_all_unclear(unclear: Set<Look>, name_of: Map<Piece, Name>, count: Size) -> Bool {
  every piece, name in name_of {
    every other in 0..count {
      if piece < count and other != piece and could_mean(name.look, name_of, other) {
        unclear.has(name.look)
      }
    }
  }
}

fn find_unclear(name_of: Map<Piece, Name>, count: Size) -> Set<Look> {
  claim has_all_unclear(result, name_of, count)

  var unclear = Set<Look>(), owners = Map<Look, Piece>()
  if name_of.is_empty() { return unclear }
  for piece, name in name_of { owners[name.look] = piece }
  prove every _, name in name_of { owners.has(name.look) }

  for piece in 0..count {
    looks = looks_for(name_of, piece)
    for done, look in looks {
      invariant every owned_look, owner in owners {
        every other in 0..piece {
          if other != owner and could_mean(owned_look, name_of, other) { unclear.has(owned_look) }
        }
      }

      invariant every owned_look, owner in owners {
        if piece != owner and looks[..done].has(owned_look) { unclear.has(owned_look) }
      }

      if owners.get(look) is some(owner) and owner != piece { unclear.add(look) }
    }
  }

  unclear
}

// All that a reader could take to mean the piece.
fn looks_for(name_of: Map<Piece, Name>, piece: Piece) -> List<Look> {
  claim every look: Look { result.has(look) == could_mean(look, name_of, piece) }

  by_letter = look_of(letter(piece))
  name = name_of.get(piece) else return [by_letter]
  [by_letter, name.look, look_of(with_letter(piece, name.typed))]
}
