// Pieces: the strips that folds join into one length of cloth.
//
// The claims say "a chain of folds joins these strips" by dyes, so that no proof has to build the
// chain. Give each strip a color, in any way that leaves the two sides of every fold alike. Strips
// that a chain joins always come out the same, and for any other two, some choice of colors tells
// them apart. part.stet and tie.stet make the same argument, of pieces and stitches.
import graph
import ./fold { Fold }
import ./grid { Spot }
import ./strip { Strip }

// Pieces count from 0, in the reading order of their first strips.
pub type Piece = Size

// The piece that each strip and each fold belongs to.
pub data Pieces { count: Size, of_strip: List<Piece>, of_fold: List<Piece> }

spec fn ends_at(strip: Strip, tip: Spot) -> Bool {
  strip.row == tip.row and (strip.left.column == tip.column or strip.right.column == tip.column)
}

spec fn is_joined_by(fold: Fold, upper: Strip, lower: Strip) -> Bool {
  ends_at(upper, fold.top) and ends_at(lower, fold.bottom)
}

// Whether the pieces that the strips and folds belong to are just those below the count.
pub spec fn Pieces.are_counted(self) -> Bool {
  @count <= @of_strip.size
    and (every piece: Piece { @of_strip.has(piece) == (piece < @count) })
    and every piece in @of_fold { piece < @count }
}

// Whether each fold joins two strips of its own piece.
pub spec fn keep_folds_whole(pieces: Pieces, strips: [Strip], folds: [Fold]) -> Bool {
  pieces.of_strip.size == strips.size
    and pieces.of_fold.size == folds.size
    and every i, fold in folds {
      any a in 0..strips.size {
        any b in 0..strips.size {
          is_joined_by(fold, strips[a], strips[b])
            and pieces.of_strip[a] == pieces.of_fold[i]
            and pieces.of_strip[b] == pieces.of_fold[i]
        }
      }
    }
}

// Whether only folds make strips one piece: a dye that spreads through the folds, and in no other
// way, still covers whole pieces.
pub spec fn join_only_by_folds(piece_of: [Piece], strips: [Strip], folds: [Fold]) -> Bool {
  piece_of.size == strips.size and every dyes: [Int] {
    if dyes.size == strips.size and spreads_through_folds(dyes, strips, folds) {
      every a in 0..strips.size {
        every b in 0..strips.size {
          if piece_of[a] == piece_of[b] { dyes[a] == dyes[b] }
        }
      }
    }
  }
}

spec fn spreads_through_folds(dyes: [Int], strips: [Strip], folds: [Fold]) -> Bool {
  every fold in folds {
    every a in 0..strips.size {
      every b in 0..strips.size {
        if is_joined_by(fold, strips[a], strips[b]) { dyes.get(a) == dyes.get(b) }
      }
    }
  }
}

pub fn find_all(strips: [Strip], folds: [Fold]) -> Pieces {
  claim result.are_counted()
  claim keep_folds_whole(result, strips, folds)
  claim join_only_by_folds(result.of_strip, strips, folds)

  joined = joins(strips, folds)
  of_strip = follow_joins(strips.size, joined)
  of_fold = joined.map(join => of_strip[join.upper])
  Pieces { count: (of_strip.max() else -1) + 1, of_strip, of_fold }
}

// The two strips that a fold joins, by their positions in the list of strips.
data Join { upper: Size, lower: Size }

fn joins(strips: [Strip], folds: [Fold]) -> List<Join> {
  claim result.size == folds.size
  claim every i, join in result {
    join.upper < strips.size
      and join.lower < strips.size
      and is_joined_by(folds[i], strips[join.upper], strips[join.lower])
  }

  var strip_at = Map<Spot, Size>()
  for index, strip in strips {
    invariant every tip, found in strip_at { found < strips.size and ends_at(strips[found], tip) }

    for end in [strip.left, strip.right] {
      strip_at[Spot { row: strip.row, column: end.column }] = index
    }
  }

  folds.map(fold => Join {
    upper: strip_at.get(fold.top) else panic("a strip ends at each tip of a fold"),
    lower: strip_at.get(fold.bottom) else panic("a strip ends at each tip of a fold"),
  })
}

// Whether a dye for each strip leaves the two sides of every fold the same color.
spec fn match_across_joins(dyes: [Int], joins: [Join]) -> Bool {
  every join in joins { dyes.get(join.upper) == dyes.get(join.lower) }
}

fn follow_joins(strip_count: Size, joins: [Join]) -> List<Piece> {
  require every join in joins { join.upper < strip_count and join.lower < strip_count }

  claim result.size == strip_count and skip_none(result)

  // A folded piece remains one piece.
  claim every join in joins { result[join.upper] == result[join.lower] }

  // Only folds make strips one piece. Strips that no chain of folds joins could be dyed
  // differently.
  claim every dyes: [Int] {
    if dyes.size == strip_count and match_across_joins(dyes, joins) {
      every a in 0..strip_count {
        every b in 0..strip_count {
          if result[a] == result[b] { dyes[a] == dyes[b] }
        }
      }
    }
  }

  var sets = graph.UnionFind.new()
  for done, join in joins {
    invariant every earlier in joins[..done] {
      sets.smallest_in_set(earlier.upper) == sets.smallest_in_set(earlier.lower)
    }

    invariant every dyes: [Int] {
      if match_across_joins(dyes, joins) {
        every index in 0..strip_count { dyes.get(sets.smallest_in_set(index)) == dyes.get(index) }
      }
    }

    _ = sets.union(join.upper, join.lower)
  }

  count_off(sets.labels(strip_count))
}

spec fn skip_none(pieces: [Piece]) -> Bool {
  every piece in pieces {
    piece < pieces.size and every lower in 0..piece { pieces.has(lower) }
  }
}

// Given the first strip of each strip's piece, counts the pieces off from 0.
fn count_off(first_strips: [Size]) -> List<Piece> {
  claim result.size == first_strips.size and skip_none(result)
  claim every a in 0..result.size {
    every b in 0..result.size {
      (result[a] == result[b]) == (first_strips[a] == first_strips[b])
    }
  }

  counted = Set.of(first_strips)
  first_strips.map(first => counted.position(first) else panic("every piece was counted"))
}
