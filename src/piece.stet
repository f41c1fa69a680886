// Pieces: the strips that folds join into one length of cloth.
import graph
import ./fold { Fold }
import ./grid { Spot }
import ./strip { Strip }

// Pieces are numbered from 0, in the reading order of their first strips.
pub type Piece = Size

// The two strips that a fold joins, by their positions in the list of strips.
pub data Join { upper: Size, lower: Size }

pub fn joins(strips: [Strip], folds: [Fold]) -> List<Join> {
  var strip_at = Map<Spot, Size>()
  for index, strip in strips {
    for end in [strip.left, strip.right] {
      strip_at[Spot { row: strip.row, column: end.column }] = index
    }
  }

  folds.map(fold => Join {
    upper: strip_at.get(fold.top) else panic("a strip ends at each tip of a fold"),
    lower: strip_at.get(fold.bottom) else panic("a strip ends at each tip of a fold"),
  })
}

// Whether a dye for each strip leaves the two sides of every fold the same color.
spec fn dyes_evenly(dyes: [Int], joins: [Join]) -> Bool {
  every join in joins { dyes.get(join.upper) == dyes.get(join.lower) }
}

// Returns the piece that each strip belongs to.
pub fn trace(strip_count: Size, joins: [Join]) -> List<Piece> {
  require every join in joins { join.upper < strip_count and join.lower < strip_count }

  claim result.size == strip_count

  // A folded piece remains one piece.
  claim every join in joins { result[join.upper] == result[join.lower] }

  // Only folds make strips one piece. Strips that no chain of folds joins could be dyed
  // differently.
  claim every dyes: [Int] {
    if dyes.size == strip_count and dyes_evenly(dyes, joins) {
      every a in 0..strip_count {
        every b in 0..strip_count {
          if result[a] == result[b] { dyes[a] == dyes[b] }
        }
      }
    }
  }

  var sets = graph.UnionFind.new()
  for done, join in joins {
    invariant every earlier in joins[..done] {
      sets.smallest_in_set(earlier.upper) == sets.smallest_in_set(earlier.lower)
    }

    invariant every dyes: [Int] {
      if dyes_evenly(dyes, joins) {
        every index in 0..strip_count { dyes.get(sets.smallest_in_set(index)) == dyes.get(index) }
      }
    }

    _ = sets.union(join.upper, join.lower)
  }

  number_in_order(sets.labels(strip_count))
}

// Given the first strip of each strip's piece, gives the pieces numbers that leave no gaps.
fn number_in_order(first_strips: [Size]) -> List<Piece> {
  claim result.size == first_strips.size
  claim every a in 0..result.size {
    every b in 0..result.size {
      (result[a] == result[b]) == (first_strips[a] == first_strips[b])
    }
  }

  numbered = Set.of(first_strips)
  first_strips.map(first => numbered.position(first) else panic("every piece was numbered"))
}

// Pieces are lettered like a spreadsheet's columns: A to Z, then AA, AB and so on.
pub fn name(piece: Piece) -> Text {
  letter = "{Char(u8('A' + piece % 26))}"
  if piece < 26 { letter } else { name(piece / 26 - 1) + letter }
}
