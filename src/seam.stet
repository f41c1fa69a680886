// All that a drawing shows about its seam.
import ./cloth { Cloth }
import ./edge { Edge }
import ./fold { Fold }
import ./grid { Grid }
import ./piece
import ./stitch { Stitch }
import ./strip
import ./walls

// The report is written from a Seam, so the rules are claimed here, of the whole of what was read.
pub type Seam {
  pub readonly grid: Grid,
  pub readonly cloth: Cloth,
  pub readonly folds: List<Fold>,
  pub readonly stitches: List<Stitch>,  // in the order that they're sewn
  pub readonly edges: List<Edge>,
}
  claim fold.are_drawn(@folds, @grid)
  claim strip.are_drawn(@cloth.strips, @grid, @folds)
  claim stitch.are_drawn(@stitches, @grid) and stitch.are_in_order(@stitches)
  claim piece.keep_folds_whole(@cloth.piece_of, @cloth.strips, @folds)
  claim piece.join_only_by_folds(@cloth.piece_of, @cloth.strips, @folds)
  claim edge.are_cut_ends(@edges, @cloth.strips)
  claim edge.are_judged(@edges, @cloth.strips, @folds, @stitches)
  claim edge.are_timed(@edges, @cloth.strips, @folds, @stitches)

pub data NoCloth {}

pub fn Seam.read(text: Str) -> Seam {
  // Nothing that's found in the text is left out or changed on its way here.
  claim if succeeds {
    identical(result.grid, Grid.read(text))
      and result.folds == fold.find_all(result.grid)
      and result.cloth.strips == strip.find_all(result.grid, result.folds)
      and result.stitches == stitch.find_all(result.grid)
  }

  grid = Grid.read(text)
  folds = fold.find_all(grid)
  strips = strip.find_all(grid, folds)
  if strips.is_empty() { fail NoCloth {} }
  stitches = stitch.find_all(grid)
  piece_of = piece.find_all(strips, folds)
  proof walls.drawn_apart(grid, folds, stitches)
  edges = edge.find_all(strips, folds, stitches)
  Seam { grid, cloth: Cloth(strips, piece_of), folds, stitches, edges }
}
