// The cloth of a drawing, and where a needle passes through it.
import ./grid { Spot, is_read_before }
import ./piece { Piece }
import ./stitch { Stitch }
import ./strip { Strip }

pub type Cloth {
  pub readonly strips: List<Strip>,
  pub readonly piece_of: List<Piece>,  // for each strip
  strip_at: Map<Spot, Size>,
}
  claim @piece_of.size == @strips.size
  claim every spot, index in @strip_at {
    index < @strips.size and runs_through(@strips[index], spot)
  }
  claim every index in 0..@strips.size {
    every spot: Spot {
      if runs_through(@strips[index], spot) { @strip_at.get(spot) == index }
    }
  }

spec fn runs_through(strip: Strip, spot: Spot) -> Bool {
  spot.row == strip.row and strip.left.column < spot.column < strip.right.column
}

pub fn Cloth.new(take strips: List<Strip>, take piece_of: List<Piece>) -> Cloth {
  require piece_of.size == strips.size

  claim result.strips == old strips and result.piece_of == old piece_of

  var strip_at = Map<Spot, Size>()
  for index, strip in strips { lay(edit strip_at, strip, index) }

  Cloth { strips, piece_of, strip_at }
}

fn lay(edit strip_at: Map<Spot, Size>, strip: Strip, index: Size) {
  claim every spot: Spot {
    if runs_through(strip, spot) {
      strip_at.get(spot) == index and not (old strip_at).has(spot)
    } else {
      strip_at.get(spot) == (old strip_at).get(spot)
    }
  }

  for column in strip.left.column + 1..strip.right.column {
    invariant every spot: Spot {
      if runs_through(strip, spot) and spot.column < column {
        strip_at.get(spot) == index and not (old strip_at).has(spot)
      } else {
        strip_at.get(spot) == (old strip_at).get(spot)
      }
    }

    inside = Spot { row: strip.row, column }
    if strip_at.has(inside) { panic("strips don't overlap") }
    strip_at[inside] = index
  }
}

pub fn Cloth.piece_count(self) -> Size {
  last = @piece_of.max() else return 0
  last + 1
}

// One passage of a needle through cloth.
pub data Layer { spot: Spot, piece: Piece }

// A needle passes through cloth that's within its reach, and lies on both sides of it.
pub spec fn Cloth.is_layer(self, stitch: Stitch, layer: Layer) -> Bool {
  stitch.covers(layer.spot) and any index in 0..@strips.size {
    runs_through(@strips[index], layer.spot) and @piece_of[index] == layer.piece
  }
}

// Lists the stitch's layers, from the top.
pub fn Cloth.layers(self, stitch: Stitch) -> List<Layer> {
  claim every layer: Layer { result.has(layer) == @is_layer(stitch, layer) }

  // No layer is counted twice.
  claim every i in 0..result.size {
    every j in 0..i { is_read_before(result[j].spot, result[i].spot) }
  }

  var layers = List<Layer>()
  for spot in stitch.spots() {
    if @strip_at.get(spot) is some(index) { layers.push(Layer { spot, piece: @piece_of[index] }) }
  }

  layers
}

// Returns the pieces that none of the stitches catches.
pub fn Cloth.loose_pieces(self, stitches: [Stitch]) -> Set<Piece> {
  claim every piece: Piece {
    result.has(piece)
      == (@piece_of.has(piece) and not any stitch in stitches { @catches(stitch, piece) })
  }

  var caught = Set<Piece>()
  for done, stitch in stitches {
    invariant every piece: Piece {
      caught.has(piece) == any earlier in stitches[..done] { @catches(earlier, piece) }
    }

    caught.extend(@pieces_caught_by(stitch))
  }

  Set.of(@piece_of).difference(caught)
}

// Lists the piece of each layer, from the top.
pub fn Cloth.pieces_caught_by(self, stitch: Stitch) -> List<Piece> {
  claim every piece: Piece { result.has(piece) == @catches(stitch, piece) }

  @layers(stitch).map(layer => layer.piece)
}

pub spec fn Cloth.catches(self, stitch: Stitch, piece: Piece) -> Bool {
  any layer: Layer { @is_layer(stitch, layer) and layer.piece == piece }
}
