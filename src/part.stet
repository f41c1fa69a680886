// Parts: the sets of pieces that the stitches hold together.
import graph
import ./cloth { Cloth }
import ./piece { Piece }
import ./stitch { Stitch }

// A part goes by its first piece.
pub data Parts {
  of_piece: List<Piece>,
  joined_by: Map<Piece, Int>,  // the stitch that completes each part of more than one piece
}

pub fn find_all(cloth: Cloth, stitches: [Stitch]) -> Parts {
  var sets = graph.UnionFind.new(), joined_by = Map<Piece, Int>()
  for stitch in stitches {
    if join(edit sets, cloth.pieces_caught_by(stitch)) is some(part) {
      joined_by[part] = stitch.number
    }
  }

  Parts { of_piece: sets.labels(cloth.piece_count()), joined_by }
}

// Puts the pieces in one part, and returns that part unless they were in one already.
fn join(edit sets: graph.UnionFind, pieces: [Piece]) -> Piece? {
  var has_grown = false
  for piece in pieces {
    if sets.union(pieces[0], piece) { has_grown = true }
  }

  if has_grown { sets.find(pieces[0]) } else { none }
}
