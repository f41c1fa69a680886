// Merges pieces into parts, in the order that the stitches tie them together. This knows nothing of
// the drawing. piece.stet explains the dyes that its claims speak of.
import graph
import ./piece { Piece }

// The stitch with this number ties each piece that it catches to the first of them.
pub data Tie { number: Int, first: Piece, other: Piece }

// Whether each tie up to number `last` has the same color at both ends.
pub spec fn match_across_ties(dyes: [Int], ties: [Tie], last: Int) -> Bool {
  every tie in ties {
    if tie.number <= last { dyes.get(tie.first) == dyes.get(tie.other) }
  }
}

pub spec fn are_sorted(ties: [Tie]) -> Bool {
  every i in 0..ties.size {
    every j in 0..i { ties[j].number <= ties[i].number }
  }
}

// Returns the part of each piece, and the stitch that completes each part of several pieces. A tie
// that merges two parts completes the new one, unless a later tie adds to it.
pub fn follow_ties(piece_count: Size, ties: [Tie]) -> (List<Piece>, Map<Piece, Int>) {
  proved require piece_count <= Size.max_items() and are_sorted(ties)
  proved require every tie in ties { tie.first < piece_count and tie.other < piece_count }

  claim result.0.size == piece_count
  claim are_parts_after(result.0, result.1, ties, ties.size)

  var sets = graph.UnionFind.new(), joined_by = Map<Piece, Int>()
  for done, tie in ties {
    invariant are_parts_after(parts_in(sets, piece_count), joined_by, ties, done)

    spec (was_part_of, was_joined_by) = (parts_in(sets, piece_count), joined_by)
    (a, b) = (sets.find(tie.first), sets.find(tie.other))
    if sets.union(a, b) {
      joined_by.swap_remove(max(a, b))
      joined_by[min(a, b)] = tie.number
    }

    proof keeps_parts(
      was_part_of,
      was_joined_by,
      parts_in(sets, piece_count),
      joined_by,
      ties,
      done,
    )
  }

  (sets.labels(piece_count), joined_by)
}

spec fn parts_in(sets: graph.UnionFind, piece_count: Size) -> [Int] {
  range_list(0, piece_count).map(piece => sets.smallest_in_set(piece))
}

// Whether these are the parts, and the stitches that complete them, once the first few ties are in.
spec fn are_parts_after(
  part_of: [Int],
  joined_by: Map<Piece, Int>,
  ties: [Tie],
  done: Size,
) -> Bool {
  done <= ties.size
    and go_by_first_pieces(part_of, joined_by)
    and (every tie in ties[..done] { part_of.get(tie.first) == part_of.get(tie.other) })
    and are_whole_once_joined(part_of, joined_by, ties)
    and are_apart_until_joined(part_of, joined_by, ties, done)
}

// Whether each part goes by its first piece, and has a stitch unless that piece is alone.
spec fn go_by_first_pieces(part_of: [Int], joined_by: Map<Piece, Int>) -> Bool {
  (every piece, part in part_of {
    0 <= part <= piece and part_of[part] == part and (part == piece or joined_by.has(part))
  }) and every part, _ in joined_by { part_of.get(part) == part }
}

// Whether a dye that spreads through the ties, as far as a part's stitch, colors all of that part.
spec fn are_whole_once_joined(part_of: [Int], joined_by: Map<Piece, Int>, ties: [Tie]) -> Bool {
  every dyes: [Int] {
    every last: Int {
      if match_across_ties(dyes, ties, last) {
        every piece, part in part_of {
          if joined_by.get(part) is some(number) and number <= last {
            dyes.get(piece) == dyes.get(part)
          }
        }
      }
    }
  }
}

// Whether each part's stitch ties two of its pieces that were apart until then.
spec fn are_apart_until_joined(
  part_of: [Int],
  joined_by: Map<Piece, Int>,
  ties: [Tie],
  done: Size,
) -> Bool {
  done <= ties.size and every part, number in joined_by {
    any tie in ties[..done] {
      tie.number == number and part_of.get(tie.first) == part and is_needed(tie, ties)
    }
  }
}

// Whether the ties that are sewn before this one leave its two pieces apart.
spec fn is_needed(tie: Tie, ties: [Tie]) -> Bool {
  any dyes: [Int] {
    match_across_ties(dyes, ties, tie.number - 1) and dyes.get(tie.first) != dyes.get(tie.other)
  }
}

// One turn of the loop in `follow_ties` keeps its invariant. The part `gone` merges into `kept`.
proof fn keeps_parts(
  was_part_of: [Int],
  was_joined_by: Map<Piece, Int>,
  part_of: [Int],
  joined_by: Map<Piece, Int>,
  ties: [Tie],
  done: Size,
) {
  require are_sorted(ties), done < ties.size, part_of.size <= Size.max_items()
  require are_parts_after(was_part_of, was_joined_by, ties, done), was_part_of.size == part_of.size
  require every tie in ties { tie.first < part_of.size and tie.other < part_of.size }

  spec next = ties[done]
  spec kept = min(was_part_of[next.first], was_part_of[next.other])
  spec gone = max(was_part_of[next.first], was_part_of[next.other])

  require every piece, part in part_of {
    part == if was_part_of[piece] == gone { kept } else { was_part_of[piece] }
  }

  require every part: Piece {
    joined_by.get(part)
      == if kept == gone or (part != kept and part != gone) {
        was_joined_by.get(part)
      } else if part == kept {
        next.number
      } else {
        none
      }
  }

  claim are_parts_after(part_of, joined_by, ties, done + 1)

  prove go_by_first_pieces(part_of, joined_by)
  prove every tie in ties[..done + 1] { part_of.get(tie.first) == part_of.get(tie.other) }

  // If each part so far had a color of its own, the earlier ties would leave them so. Those are the
  // dyes that show a tie between two parts to be needed.
  prove match_across_ties(was_part_of, ties, next.number - 1)
  prove are_apart_until_joined(part_of, joined_by, ties, done + 1)
}
