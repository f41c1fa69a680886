// Parts: the sets of pieces that the stitches hold together.
import graph
import ./cloth { Cloth }
import ./piece { Piece }
import ./stitch { Stitch, are_in_order }

// A part goes by its first piece.
pub type Parts {
  pub readonly of_piece: List<Piece>,
  pub readonly joined_by: Map<Piece, Int>,  // the stitch that completes each part of several pieces
}
  claim every part, _ in @joined_by { @of_piece.get(part) == part }

// Whether each stitch up to number `last` catches pieces of just one color.
spec fn spreads_through(dyes: [Int], cloth: Cloth, stitches: [Stitch], last: Int) -> Bool {
  every stitch in stitches {
    every a: Piece {
      every b: Piece {
        if stitch.number <= last and cloth.catches(stitch, a) and cloth.catches(stitch, b) {
          dyes.get(a) == dyes.get(b)
        }
      }
    }
  }
}

// Whether a chain of the stitches up to number `last` joins two pieces: a dye that spreads through
// those stitches can't color one without the other.
spec fn are_chained(cloth: Cloth, stitches: [Stitch], last: Int, a: Int, b: Int) -> Bool {
  every dyes: [Int] {
    if spreads_through(dyes, cloth, stitches, last) { dyes.get(a) == dyes.get(b) }
  }
}

// Whether two pieces are in one part exactly when a chain of stitches joins them.
pub spec fn Parts.follow_chains(self, cloth: Cloth, stitches: [Stitch]) -> Bool {
  @of_piece.size == cloth.pieces.count and every a, part in @of_piece {
    every b, other in @of_piece {
      (part == other) == are_chained(cloth, stitches, Int.max_value(), a, b)
    }
  }
}

// Whether each part is whole from the stitch that's given for it, and at no time before. A part
// that's given none is a piece alone.
pub spec fn Parts.are_timed(self, cloth: Cloth, stitches: [Stitch]) -> Bool {
  every a, part in @of_piece {
    match @joined_by.get(part) {
      none => every b, other in @of_piece { other != part or b == a }
      some(number) => (any stitch in stitches { stitch.number == number }) and every last: Int {
        (number <= last) == every b, other in @of_piece {
          if other == part { are_chained(cloth, stitches, last, a, b) }
        }
      }
    }
  }
}

pub fn find_all(cloth: Cloth, stitches: [Stitch]) -> Parts {
  proved require are_in_order(stitches)

  claim result.follow_chains(cloth, stitches)
  claim result.are_timed(cloth, stitches)

  follow_ties(cloth.pieces.count, ties(cloth, stitches))
}

// The stitch with this number ties each piece that it catches to the first of them.
data Tie { number: Int, first: Piece, other: Piece }

spec fn dyes_evenly(dyes: [Int], ties: [Tie], last: Int) -> Bool {
  every tie in ties {
    if tie.number <= last { dyes.get(tie.first) == dyes.get(tie.other) }
  }
}

spec fn are_sorted(ties: [Tie]) -> Bool {
  every i in 0..ties.size {
    every j in 0..i { ties[j].number <= ties[i].number }
  }
}

spec fn is_made_by(tie: Tie, cloth: Cloth, stitch: Stitch) -> Bool {
  tie.number == stitch.number
    and cloth.catches(stitch, tie.first)
    and cloth.catches(stitch, tie.other)
}

// Lists the ties in the order that they're sewn.
fn ties(cloth: Cloth, stitches: [Stitch]) -> List<Tie> {
  proved require are_in_order(stitches)

  claim are_sorted(result)
  claim every tie in result {
    any stitch in stitches { is_made_by(tie, cloth, stitch) }
  }

  claim every dyes: [Int] {
    every last: Int {
      dyes_evenly(dyes, result, last) == spreads_through(dyes, cloth, stitches, last)
    }
  }

  var ties = List<Tie>()
  for done, stitch in stitches {
    invariant every tie in ties {
      any earlier in stitches[..done] { is_made_by(tie, cloth, earlier) }
    }

    ties.append(ties_of(cloth, stitch))
  }

  ties
}

fn ties_of(cloth: Cloth, stitch: Stitch) -> List<Tie> {
  claim every tie in result { is_made_by(tie, cloth, stitch) }
  claim every piece: Piece {
    if cloth.catches(stitch, piece) {
      any tie in result { tie.first == result[0].first and tie.other == piece }
    }
  }

  caught = cloth.pieces_caught_by(stitch)
  caught.map(other => Tie { number: stitch.number, first: caught[0], other })
}

// A tie that merges two parts completes the new one, unless a later tie adds to it.
fn follow_ties(piece_count: Size, ties: [Tie]) -> Parts {
  proved require piece_count <= Size.max_items() and are_sorted(ties)
  proved require every tie in ties { tie.first < piece_count and tie.other < piece_count }

  claim result.of_piece.size == piece_count
  claim are_parts_after(result.of_piece, result.joined_by, ties, ties.size)

  var sets = graph.UnionFind.new(), joined_by = Map<Piece, Int>()
  for done, tie in ties {
    invariant are_parts_after(parts_in(sets, piece_count), joined_by, ties, done)

    spec (was_part_of, was_joined_by) = (parts_in(sets, piece_count), joined_by)
    (a, b) = (sets.find(tie.first), sets.find(tie.other))
    if sets.union(a, b) {
      joined_by.swap_remove(max(a, b))
      joined_by[min(a, b)] = tie.number
    }

    proof keeps_parts(
      was_part_of,
      was_joined_by,
      parts_in(sets, piece_count),
      joined_by,
      ties,
      done,
    )
  }

  Parts { of_piece: sets.labels(piece_count), joined_by }
}

spec fn parts_in(sets: graph.UnionFind, piece_count: Size) -> [Int] {
  range_list(0, piece_count).map(piece => sets.smallest_in_set(piece))
}

// Whether these are the parts, and the stitches that complete them, once the first few ties are in.
spec fn are_parts_after(
  part_of: [Int],
  joined_by: Map<Piece, Int>,
  ties: [Tie],
  done: Size,
) -> Bool {
  done <= ties.size
    and go_by_first_pieces(part_of, joined_by)
    and (every tie in ties[..done] { part_of.get(tie.first) == part_of.get(tie.other) })
    and are_whole_once_joined(part_of, joined_by, ties)
    and are_apart_until_joined(part_of, joined_by, ties, done)
}

// Whether each part goes by its first piece, and has a stitch unless that piece is alone.
spec fn go_by_first_pieces(part_of: [Int], joined_by: Map<Piece, Int>) -> Bool {
  (every piece, part in part_of {
    0 <= part <= piece and part_of[part] == part and (part == piece or joined_by.has(part))
  }) and every part, _ in joined_by { part_of.get(part) == part }
}

// Whether a dye that spreads through the ties, as far as a part's stitch, colors all of that part.
spec fn are_whole_once_joined(part_of: [Int], joined_by: Map<Piece, Int>, ties: [Tie]) -> Bool {
  every dyes: [Int] {
    every last: Int {
      if dyes_evenly(dyes, ties, last) {
        every piece, part in part_of {
          if joined_by.get(part) is some(number) and number <= last {
            dyes.get(piece) == dyes.get(part)
          }
        }
      }
    }
  }
}

// Whether each part's stitch ties two of its pieces that were apart until then.
spec fn are_apart_until_joined(
  part_of: [Int],
  joined_by: Map<Piece, Int>,
  ties: [Tie],
  done: Size,
) -> Bool {
  done <= ties.size and every part, number in joined_by {
    any tie in ties[..done] {
      tie.number == number and part_of.get(tie.first) == part and is_needed(tie, ties)
    }
  }
}

// Whether the ties that are sewn before this one leave its two pieces apart.
spec fn is_needed(tie: Tie, ties: [Tie]) -> Bool {
  any dyes: [Int] {
    dyes_evenly(dyes, ties, tie.number - 1) and dyes.get(tie.first) != dyes.get(tie.other)
  }
}

// One turn of the loop in `follow_ties` keeps its invariant. The part `gone` merges into `kept`.
proof fn keeps_parts(
  was_part_of: [Int],
  was_joined_by: Map<Piece, Int>,
  part_of: [Int],
  joined_by: Map<Piece, Int>,
  ties: [Tie],
  done: Size,
) {
  require are_sorted(ties), done < ties.size, part_of.size <= Size.max_items()
  require are_parts_after(was_part_of, was_joined_by, ties, done), was_part_of.size == part_of.size
  require every tie in ties { tie.first < part_of.size and tie.other < part_of.size }

  spec next = ties[done]
  spec kept = min(was_part_of[next.first], was_part_of[next.other])
  spec gone = max(was_part_of[next.first], was_part_of[next.other])

  require every piece, part in part_of {
    part == if was_part_of[piece] == gone { kept } else { was_part_of[piece] }
  }

  require every part: Piece {
    joined_by.get(part)
      == if kept == gone or (part != kept and part != gone) {
        was_joined_by.get(part)
      } else if part == kept {
        next.number
      } else {
        none
      }
  }

  claim are_parts_after(part_of, joined_by, ties, done + 1)

  is_needed_if_apart(was_part_of, ties, done)
  prove go_by_first_pieces(part_of, joined_by)
  prove every tie in ties[..done + 1] { part_of.get(tie.first) == part_of.get(tie.other) }
  prove are_whole_once_joined(part_of, joined_by, ties)
  prove ties[..done + 1].has(next)
  prove are_apart_until_joined(part_of, joined_by, ties, done + 1)
}

// A tie between two parts is needed. The prover can't guess the dyes that show it, so this names
// them: each part so far gets a color of its own.
proof fn is_needed_if_apart(part_of: [Int], ties: [Tie], done: Size) {
  require are_sorted(ties), done < ties.size, part_of.size <= Size.max_items()
  require every tie in ties[..done] { part_of.get(tie.first) == part_of.get(tie.other) }

  spec next = ties[done]
  claim if part_of.get(next.first) != part_of.get(next.other) { is_needed(next, ties) }

  prove dyes_evenly(part_of, ties, next.number - 1)
}

// The harm to avoid: a trainee stops sewing at stitch `last`, trusting that two pieces hold
// together, and a heap of pieces comes away with one of them and not the other.
pub proof fn nothing_comes_away(
  parts: Parts,
  cloth: Cloth,
  stitches: [Stitch],
  last: Int,
  heap: Set<Piece>,
  a: Piece,
  b: Piece,
) {
  require parts.follow_chains(cloth, stitches), parts.are_timed(cloth, stitches)
  require a < cloth.pieces.count, b < cloth.pieces.count, parts.of_piece[a] == parts.of_piece[b]
  require parts.joined_by.get(parts.of_piece[a]) is some(number) and number <= last
  require every stitch in stitches {
    every inside in heap {
      every other: Piece {
        if stitch.number <= last
            and cloth.catches(stitch, inside)
            and cloth.catches(stitch, other) {
          heap.has(other)
        }
      }
    }
  }

  claim heap.has(a) == heap.has(b)

  dyes = range_list(0, cloth.pieces.count).map(piece => if heap.has(piece) { 1 } else { 0 })
  prove spreads_through(dyes, cloth, stitches, last)
  prove are_chained(cloth, stitches, last, a, b)
}
