// The cloth of a drawing, and where a needle passes through it.
import ./fold { Fold }
import ./grid { Spot, is_read_before }
import ./piece { Piece, Pieces }
import ./stitch { Stitch }
import ./strip { Strip }

pub type Cloth {
  pub readonly strips: List<Strip>,
  pub readonly folds: List<Fold>,
  pub readonly pieces: Pieces,
  strip_at: Map<Spot, Size>,
  fold_at: Map<Spot, Size>,
}
  claim @pieces.of_strip.size == @strips.size and @pieces.of_fold.size == @folds.size
  claim @pieces.are_counted()
  claim every spot, index in @strip_at {
    index < @strips.size and runs_through(@strips[index], spot)
  }
  claim every index in 0..@strips.size {
    every spot: Spot {
      if runs_through(@strips[index], spot) { @strip_at.get(spot) == index }
    }
  }
  claim every spot, index in @fold_at { index < @folds.size and @folds[index].covers(spot) }
  claim every index in 0..@folds.size {
    every spot: Spot {
      if @folds[index].covers(spot) { @fold_at.get(spot) == index }
    }
  }

spec fn runs_through(strip: Strip, spot: Spot) -> Bool {
  spot.row == strip.row and strip.left.column < spot.column < strip.right.column
}

pub fn Cloth.new(take strips: List<Strip>, take folds: List<Fold>, take pieces: Pieces) -> Cloth {
  require pieces.of_strip.size == strips.size and pieces.of_fold.size == folds.size
  proved require pieces.are_counted()

  claim result.strips == old strips and result.folds == old folds and result.pieces == old pieces

  var strip_at = Map<Spot, Size>(), fold_at = Map<Spot, Size>()
  for index, strip in strips { lay_strip(edit strip_at, strip, index) }
  for index, fold in folds { lay_fold(edit fold_at, fold, index) }

  Cloth { strips, folds, pieces, strip_at, fold_at }
}

fn lay_strip(edit strip_at: Map<Spot, Size>, strip: Strip, index: Size) {
  claim every spot: Spot {
    if runs_through(strip, spot) {
      strip_at.get(spot) == index and not (old strip_at).has(spot)
    } else {
      strip_at.get(spot) == (old strip_at).get(spot)
    }
  }

  for column in strip.left.column + 1..strip.right.column {
    invariant every spot: Spot {
      if runs_through(strip, spot) and spot.column < column {
        strip_at.get(spot) == index and not (old strip_at).has(spot)
      } else {
        strip_at.get(spot) == (old strip_at).get(spot)
      }
    }

    inside = Spot { row: strip.row, column }
    if strip_at.has(inside) { panic("strips don't overlap") }
    strip_at[inside] = index
  }
}

fn lay_fold(edit fold_at: Map<Spot, Size>, fold: Fold, index: Size) {
  claim every spot: Spot {
    if fold.covers(spot) {
      fold_at.get(spot) == index and not (old fold_at).has(spot)
    } else {
      fold_at.get(spot) == (old fold_at).get(spot)
    }
  }

  for row in fold.top.row..fold.bottom.row + 1 {
    invariant every spot: Spot {
      if fold.covers(spot) and spot.row < row {
        fold_at.get(spot) == index and not (old fold_at).has(spot)
      } else {
        fold_at.get(spot) == (old fold_at).get(spot)
      }
    }

    inside = Spot { row, column: fold.top.column }
    if fold_at.has(inside) { panic("folds don't overlap") }
    fold_at[inside] = index
  }
}

// One passage of a needle through cloth.
pub data Layer { spot: Spot, piece: Piece }

// Going down, a needle passes through the lines that lie on both sides of it. Going sideways, it
// passes through the folds in its way.
pub spec fn Cloth.is_layer(self, stitch: Stitch, layer: Layer) -> Bool {
  stitch.covers(layer.spot) and match stitch.direction {
    :down => any index in 0..@strips.size {
      runs_through(@strips[index], layer.spot) and @pieces.of_strip[index] == layer.piece
    }
    :across => any index in 0..@folds.size {
      @folds[index].covers(layer.spot) and @pieces.of_fold[index] == layer.piece
    }
  }
}

// Lists the stitch's layers, from the top or from the left.
pub fn Cloth.layers(self, stitch: Stitch) -> List<Layer> {
  claim every layer: Layer { result.has(layer) == @is_layer(stitch, layer) }

  // No layer is counted twice.
  claim every i in 0..result.size {
    every j in 0..i { is_read_before(result[j].spot, result[i].spot) }
  }

  stitch.spots().filter_map(spot => @layer_at(stitch, spot))
}

fn Cloth.layer_at(self, stitch: Stitch, spot: Spot) -> Layer? {
  claim if stitch.covers(spot) {
    every layer: Layer {
      (result == layer) == (layer.spot == spot and @is_layer(stitch, layer))
    }
  }

  piece = match stitch.direction {
    :down => @pieces.of_strip[try @strip_at.get(spot)]
    :across => @pieces.of_fold[try @fold_at.get(spot)]
  }

  Layer { spot, piece }
}

// Returns the pieces that none of the stitches catches.
pub fn Cloth.loose_pieces(self, stitches: [Stitch]) -> Set<Piece> {
  claim every piece: Piece {
    result.has(piece)
      == (@pieces.of_strip.has(piece) and not any stitch in stitches { @catches(stitch, piece) })
  }

  var caught = Set<Piece>()
  for done, stitch in stitches {
    invariant every piece: Piece {
      caught.has(piece) == any earlier in stitches[..done] { @catches(earlier, piece) }
    }

    caught.extend(@pieces_caught_by(stitch))
  }

  Set.of(@pieces.of_strip).difference(caught)
}

// Lists the piece of each layer, in the same order.
pub fn Cloth.pieces_caught_by(self, stitch: Stitch) -> List<Piece> {
  claim every piece: Piece { result.has(piece) == @catches(stitch, piece) }

  @layers(stitch).map(layer => layer.piece)
}

pub spec fn Cloth.catches(self, stitch: Stitch, piece: Piece) -> Bool {
  any layer: Layer { @is_layer(stitch, layer) and layer.piece == piece }
}
