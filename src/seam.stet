// All that a drawing shows about its seam.
import ./fold
import ./grid { Grid }
import ./piece { Piece }
import ./strip { Strip }

pub data Seam {
  grid: Grid,
  strips: List<Strip>,
  piece_of: List<Piece>,  // for each strip
}

pub data NoCloth {}

pub fn Seam.read(text: Str) -> Seam {
  grid = Grid.read(text)
  folds = fold.find_all(grid)
  strips = strip.find_all(grid, folds)
  if strips.is_empty() { fail NoCloth {} }
  piece_of = piece.trace(strips.size, piece.joins(strips, folds))
  Seam { grid, strips, piece_of }
}
