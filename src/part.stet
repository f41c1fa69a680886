// Parts: the sets of pieces that the stitches hold together.
import graph
import ./cloth { Cloth }
import ./piece { Piece }
import ./stitch { Stitch, are_in_order }

// A part goes by its first piece. Look up only parts in `joined_by`, since it keeps those that were
// merged into others.
pub data Parts {
  of_piece: List<Piece>,
  joined_by: Map<Piece, Int>,  // the stitch that completes each part of more than one piece
}

// Whether each stitch up to number `last` catches pieces of just one color.
spec fn spreads_through(dyes: [Int], cloth: Cloth, stitches: [Stitch], last: Int) -> Bool {
  every stitch in stitches {
    every a: Piece {
      every b: Piece {
        if stitch.number <= last and cloth.catches(stitch, a) and cloth.catches(stitch, b) {
          dyes.get(a) == dyes.get(b)
        }
      }
    }
  }
}

// Whether a chain of the stitches up to number `last` joins two pieces: a dye that spreads through
// those stitches can't color one without the other.
spec fn are_chained(cloth: Cloth, stitches: [Stitch], last: Int, a: Int, b: Int) -> Bool {
  every dyes: [Int] {
    if spreads_through(dyes, cloth, stitches, last) { dyes.get(a) == dyes.get(b) }
  }
}

// Whether two pieces are in one part exactly when a chain of stitches joins them.
pub spec fn Parts.follow_chains(self, cloth: Cloth, stitches: [Stitch]) -> Bool {
  @of_piece.size == cloth.pieces.count and every a, part in @of_piece {
    every b, other in @of_piece {
      (part == other) == are_chained(cloth, stitches, Int.max_value(), a, b)
    }
  }
}

// Whether each part is whole from the stitch that's given for it, and at no time before. A part
// that's given none is a piece alone.
pub spec fn Parts.are_timed(self, cloth: Cloth, stitches: [Stitch]) -> Bool {
  every a, part in @of_piece {
    match @joined_by.get(part) {
      none => every b, other in @of_piece { other != part or b == a }
      some(number) => (any stitch in stitches { stitch.number == number }) and every last: Int {
        (number <= last) == every b, other in @of_piece {
          if other == part { are_chained(cloth, stitches, last, a, b) }
        }
      }
    }
  }
}

pub fn find_all(cloth: Cloth, stitches: [Stitch]) -> Parts {
  proved require are_in_order(stitches)

  claim result.follow_chains(cloth, stitches)
  claim result.are_timed(cloth, stitches)

  trace(cloth.pieces.count, ties(cloth, stitches))
}

// The stitch with this number ties each piece that it catches to the first of them.
data Tie { number: Int, first: Piece, other: Piece }

spec fn dyes_evenly(dyes: [Int], ties: [Tie], last: Int) -> Bool {
  every tie in ties {
    if tie.number <= last { dyes.get(tie.first) == dyes.get(tie.other) }
  }
}

spec fn are_sorted(ties: [Tie]) -> Bool {
  every i in 0..ties.size {
    every j in 0..i { ties[j].number <= ties[i].number }
  }
}

spec fn is_made_by(tie: Tie, cloth: Cloth, stitch: Stitch) -> Bool {
  tie.number == stitch.number
    and cloth.catches(stitch, tie.first)
    and cloth.catches(stitch, tie.other)
}

// Lists the ties in the order that they're sewn.
fn ties(cloth: Cloth, stitches: [Stitch]) -> List<Tie> {
  proved require are_in_order(stitches)

  claim are_sorted(result)
  claim every tie in result {
    any stitch in stitches { is_made_by(tie, cloth, stitch) }
  }

  claim every dyes: [Int] {
    every last: Int {
      dyes_evenly(dyes, result, last) == spreads_through(dyes, cloth, stitches, last)
    }
  }

  var ties = List<Tie>()
  for done, stitch in stitches {
    invariant every tie in ties {
      any earlier in stitches[..done] { is_made_by(tie, cloth, earlier) }
    }

    ties.append(ties_of(cloth, stitch))
  }

  ties
}

fn ties_of(cloth: Cloth, stitch: Stitch) -> List<Tie> {
  claim every tie in result { is_made_by(tie, cloth, stitch) }
  claim every piece: Piece {
    if cloth.catches(stitch, piece) {
      any tie in result { tie.first == result[0].first and tie.other == piece }
    }
  }

  caught = cloth.pieces_caught_by(stitch)
  caught.map(other => Tie { number: stitch.number, first: caught[0], other })
}

// Whether the ties that are sewn before this one leave its two pieces apart.
spec fn is_needed(tie: Tie, ties: [Tie]) -> Bool {
  opaque

  any dyes: [Int] {
    dyes_evenly(dyes, ties, tie.number - 1) and dyes.get(tie.first) != dyes.get(tie.other)
  }
}

// Each tie that merges two parts completes the new one, unless a later tie adds to it.
fn trace(piece_count: Size, ties: [Tie]) -> Parts {
  proved require piece_count <= Size.max_items() and are_sorted(ties)
  proved require every tie in ties { tie.first < piece_count and tie.other < piece_count }

  claim result.of_piece.size == piece_count
  claim every tie in ties { result.of_piece[tie.first] == result.of_piece[tie.other] }
  claim every a, part in result.of_piece { part == a or result.joined_by.has(part) }

  // A part is whole once its stitch is sewn.
  claim every dyes: [Int] {
    every last: Int {
      if dyes_evenly(dyes, ties, last) {
        every a, part in result.of_piece {
          if result.joined_by.get(part) is some(number) and number <= last {
            dyes.get(a) == dyes.get(part)
          }
        }
      }
    }
  }

  // Until then, two of its pieces are apart.
  claim every part in result.of_piece {
    if result.joined_by.get(part) is some(number) {
      any tie in ties {
        tie.number == number and result.of_piece[tie.first] == part and is_needed(tie, ties)
      }
    }
  }

  var sets = graph.UnionFind.new(), joined_by = Map<Piece, Int>()
  for done, tie in ties {
    invariant every earlier in ties[..done] {
      sets.smallest_in_set(earlier.first) == sets.smallest_in_set(earlier.other)
    }

    invariant every a in 0..piece_count {
      first = sets.smallest_in_set(a)
      0 <= first <= a
        and sets.smallest_in_set(first) == first
        and (first == a or joined_by.has(first))
    }

    invariant every dyes: [Int] {
      every last: Int {
        if dyes_evenly(dyes, ties, last) {
          every a in 0..piece_count {
            if joined_by.get(sets.smallest_in_set(a)) is some(number) and number <= last {
              dyes.get(a) == dyes.get(sets.smallest_in_set(a))
            }
          }
        }
      }
    }

    invariant every part, number in joined_by {
      any earlier in ties[..done] {
        earlier.number == number
          and sets.smallest_in_set(earlier.first) == sets.smallest_in_set(part)
          and is_needed(earlier, ties)
      }
    }

    // If each part so far had a color of its own, the earlier ties would leave them so.
    spec by_part = range_list(0, piece_count).map(a => sets.smallest_in_set(a))
    prove dyes_evenly(by_part, ties, tie.number - 1)
    prove by_part.get(tie.first) == sets.smallest_in_set(tie.first)
    prove by_part.get(tie.other) == sets.smallest_in_set(tie.other)
    spec before = sets
    if sets.union(tie.first, tie.other) {
      part = sets.find(tie.first)
      prove by_part.get(tie.first) != by_part.get(tie.other)
      proof is_shown_needed(tie, ties, by_part)
      prove ties[..done + 1].has(tie)
      prove sets.smallest_in_set(part) == sets.smallest_in_set(tie.first)
      prove every a: Int {
        every b: Int {
          if before.smallest_in_set(a) == before.smallest_in_set(b) {
            sets.smallest_in_set(a) == sets.smallest_in_set(b)
          }
        }
      }

      joined_by[part] = tie.number
    }
  }

  Parts { of_piece: sets.labels(piece_count), joined_by }
}

proof fn is_shown_needed(tie: Tie, ties: [Tie], dyes: [Int]) {
  require dyes.size <= Size.max_items()
  require dyes_evenly(dyes, ties, tie.number - 1), dyes.get(tie.first) != dyes.get(tie.other)

  claim is_needed(tie, ties)
}

// The harm to avoid: a trainee stops sewing at stitch `last`, trusting that two pieces hold
// together, and a heap of pieces comes away with one of them and not the other.
pub proof fn nothing_comes_away(
  parts: Parts,
  cloth: Cloth,
  stitches: [Stitch],
  last: Int,
  heap: Set<Piece>,
  a: Piece,
  b: Piece,
) {
  require parts.follow_chains(cloth, stitches), parts.are_timed(cloth, stitches)
  require a < cloth.pieces.count, b < cloth.pieces.count, parts.of_piece[a] == parts.of_piece[b]
  require parts.joined_by.get(parts.of_piece[a]) is some(number) and number <= last
  require every stitch in stitches {
    every inside in heap {
      every other: Piece {
        if stitch.number <= last
            and cloth.catches(stitch, inside)
            and cloth.catches(stitch, other) {
          heap.has(other)
        }
      }
    }
  }

  claim heap.has(a) == heap.has(b)

  dyes = range_list(0, cloth.pieces.count).map(piece => if heap.has(piece) { 1 } else { 0 })
  prove spreads_through(dyes, cloth, stitches, last)
  prove are_chained(cloth, stitches, last, a, b)
}
