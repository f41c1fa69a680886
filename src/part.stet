// Parts: the sets of pieces that the stitches hold together.
//
// The claims say "a chain of stitches joins these pieces" by dyes, as piece.stet explains. There
// the dye spreads through folds, and here through the stitches that are sewn so far.
import ./cloth { Cloth }
import ./piece { Piece }
import ./stitch { Stitch, are_in_order }
import ./tie { Tie, are_sorted, follow_ties, match_across_ties }

// A part goes by its first piece.
pub type Parts {
  pub readonly of_piece: List<Piece>,
  pub readonly joined_by: Map<Piece, Int>,  // the stitch that completes each part of several pieces
}
  claim every part, _ in @joined_by { @of_piece.get(part) == part }

// Whether each stitch up to number `last` catches pieces of just one color.
spec fn spreads_through_stitches(dyes: [Int], cloth: Cloth, stitches: [Stitch], last: Int) -> Bool {
  every stitch in stitches {
    every a: Piece {
      every b: Piece {
        if stitch.number <= last and cloth.catches(stitch, a) and cloth.catches(stitch, b) {
          dyes.get(a) == dyes.get(b)
        }
      }
    }
  }
}

// Whether a chain of the stitches up to number `last` joins two pieces: a dye that spreads through
// those stitches can't color one without the other.
spec fn are_chained(cloth: Cloth, stitches: [Stitch], last: Int, a: Int, b: Int) -> Bool {
  every dyes: [Int] {
    if spreads_through_stitches(dyes, cloth, stitches, last) { dyes.get(a) == dyes.get(b) }
  }
}

// Whether two pieces are in one part exactly when a chain of stitches joins them.
pub spec fn Parts.follow_chains(self, cloth: Cloth, stitches: [Stitch]) -> Bool {
  @of_piece.size == cloth.pieces.count and every a, part in @of_piece {
    every b, other in @of_piece {
      (part == other) == are_chained(cloth, stitches, Int.max_value(), a, b)
    }
  }
}

// Whether each part is whole from the stitch that's given for it, and at no time before. A part
// that's given none is a piece alone.
pub spec fn Parts.are_timed(self, cloth: Cloth, stitches: [Stitch]) -> Bool {
  every a, part in @of_piece {
    match @joined_by.get(part) {
      none => every b, other in @of_piece { other != part or b == a }
      some(number) => (any stitch in stitches { stitch.number == number }) and every last: Int {
        (number <= last) == every b, other in @of_piece {
          if other == part { are_chained(cloth, stitches, last, a, b) }
        }
      }
    }
  }
}

pub fn find_all(cloth: Cloth, stitches: [Stitch]) -> Parts {
  proved require are_in_order(stitches)

  claim result.follow_chains(cloth, stitches)
  claim result.are_timed(cloth, stitches)

  (of_piece, joined_by) = follow_ties(cloth.pieces.count, ties(cloth, stitches))
  Parts { of_piece, joined_by }
}

spec fn is_made_by(tie: Tie, cloth: Cloth, stitch: Stitch) -> Bool {
  tie.number == stitch.number
    and cloth.catches(stitch, tie.first)
    and cloth.catches(stitch, tie.other)
}

// Lists the ties in the order that they're sewn.
fn ties(cloth: Cloth, stitches: [Stitch]) -> List<Tie> {
  proved require are_in_order(stitches)

  claim are_sorted(result)
  claim every tie in result {
    any stitch in stitches { is_made_by(tie, cloth, stitch) }
  }

  claim every dyes: [Int] {
    every last: Int {
      match_across_ties(dyes, result, last) == spreads_through_stitches(dyes, cloth, stitches, last)
    }
  }

  var ties = List<Tie>()
  for done, stitch in stitches {
    invariant every tie in ties {
      any earlier in stitches[..done] { is_made_by(tie, cloth, earlier) }
    }

    ties.append(ties_of(cloth, stitch))
  }

  ties
}

fn ties_of(cloth: Cloth, stitch: Stitch) -> List<Tie> {
  claim every tie in result { is_made_by(tie, cloth, stitch) }
  claim every piece: Piece {
    if cloth.catches(stitch, piece) {
      any tie in result { tie.first == result[0].first and tie.other == piece }
    }
  }

  caught = cloth.pieces_caught_by(stitch)
  caught.map(other => Tie { number: stitch.number, first: caught[0], other })
}

// The harm to avoid: a trainee stops sewing at stitch `last`, trusting that two pieces hold
// together, and a heap of pieces comes away with one of them and not the other.
pub proof fn nothing_comes_away(
  parts: Parts,
  cloth: Cloth,
  stitches: [Stitch],
  last: Int,
  heap: Set<Piece>,
  a: Piece,
  b: Piece,
) {
  require parts.follow_chains(cloth, stitches), parts.are_timed(cloth, stitches)
  require a < cloth.pieces.count, b < cloth.pieces.count, parts.of_piece[a] == parts.of_piece[b]
  require parts.joined_by.get(parts.of_piece[a]) is some(number) and number <= last
  require every stitch in stitches {
    every inside in heap {
      every other: Piece {
        if stitch.number <= last
            and cloth.catches(stitch, inside)
            and cloth.catches(stitch, other) {
          heap.has(other)
        }
      }
    }
  }

  claim heap.has(a) == heap.has(b)

  dyes = range_list(0, cloth.pieces.count).map(piece => if heap.has(piece) { 1 } else { 0 })
  prove spreads_through_stitches(dyes, cloth, stitches, last)
  prove are_chained(cloth, stitches, last, a, b)
}
