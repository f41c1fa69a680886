// All that a drawing shows about its seam.
import ./cloth { Cloth }
import ./edge { Edge }
import ./fold
import ./grid { Grid }
import ./piece
import ./stitch { Stitch }
import ./strip
import ./walls { Walls }

pub data Seam {
  grid: Grid,
  cloth: Cloth,
  stitches: List<Stitch>,  // in the order that they're sewn
  edges: List<Edge>,
}

pub data NoCloth {}

pub fn Seam.read(text: Str) -> Seam {
  grid = Grid.read(text)
  folds = fold.find_all(grid)
  strips = strip.find_all(grid, folds)
  if strips.is_empty() { fail NoCloth {} }
  stitches = stitch.find_all(grid)
  piece_of = piece.trace(strips.size, piece.joins(strips, folds))
  edges = edge.find_all(strips, Walls(strips, folds, stitches), stitches)
  Seam { grid, cloth: Cloth(strips, piece_of), stitches, edges }
}
