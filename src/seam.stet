// All that a drawing shows about its seam.
import ./cloth { Cloth, Layer }
import ./edge { Edge }
import ./fold
import ./grid { Grid, Spot }
import ./lettering { letter }
import ./mention { Mentions }
import ./names
import ./notes
import ./part { Parts }
import ./piece { Piece }
import ./pockets
import ./stitch { Stitch, sewn_by }
import ./strip
import ./walls { Gap, Wall, Walls }

// The report is written from a Seam, so the rules are claimed here, of the whole of what was read.
pub type Seam {
  pub readonly grid: Grid,
  pub readonly cloth: Cloth,
  pub readonly stitches: List<Stitch>,  // in the order that they're sewn
  pub readonly edges: List<Edge>,
  pub readonly parts: Parts,
  pub readonly mentions: Mentions,
}
  claim fold.are_drawn(@cloth.folds, @grid)
  claim strip.are_drawn(@cloth.strips, @grid, @cloth.folds) and strip.are_real(@cloth.strips, @grid)
  claim stitch.are_drawn(@stitches, @grid) and stitch.are_in_order(@stitches)
  claim piece.keep_folds_whole(@cloth.pieces, @cloth.strips, @cloth.folds)
  claim piece.join_only_by_folds(@cloth.pieces.of_strip, @cloth.strips, @cloth.folds)
  claim edge.are_cut_ends(@edges, @cloth.strips)
  claim edge.are_judged(@edges, @cloth.strips, @cloth.folds, @stitches)
  claim edge.are_timed(@edges, @cloth.strips, @cloth.folds, @stitches)
  claim @parts.follow_chains(@cloth, @stitches) and @parts.are_timed(@cloth, @stitches)
  claim names.are_typed(@mentions.name_of, @grid, @cloth) and @mentions.count == @cloth.pieces.count

pub data NoCloth {}

pub fn Seam.read(text: Str) -> Seam {
  // Nothing that's found in the text is left out or changed on its way here.
  claim if succeeds {
    identical(result.grid, Grid.read(text))
      and result.cloth.folds == fold.find_all(result.grid)
      and result.cloth.strips == strip.find_all(result.grid, result.cloth.folds)
      and result.stitches == stitch.find_all(result.grid)
  }

  grid = Grid.read(text)
  stitch.check_equals_signs(grid)
  folds = fold.find_all(grid)
  strips = strip.find_all(grid, folds)
  if strips.is_empty() { fail NoCloth {} }
  stitches = stitch.find_all(grid)
  pieces = piece.find_all(strips, folds)
  proof walls.drawn_apart(grid, strips, folds, stitches)
  edges = edge.find_all(strips, folds, stitches)
  cloth = Cloth(strips, folds, pieces)
  parts = part.find_all(cloth, stitches)
  mentions = Mentions(names.find_all(grid, cloth), cloth.pieces.count)
  Seam { grid, cloth, stitches, edges, parts, mentions }
}

// A sideways stitch has a layer at each bracket in its run, and nowhere else.
pub proof fn has_a_layer_at_each_bracket(seam: Seam, stitch: Stitch, spot: Spot) {
  require seam.stitches.has(stitch), stitch.direction == :across

  claim (any layer: Layer { seam.cloth.is_layer(stitch, layer) and layer.spot == spot })
    == (stitch.covers(spot)
      and seam.grid.glyph(spot.row, spot.column) is :left_bracket | :right_bracket)

  prove every index, fold in seam.cloth.folds {
    if stitch.covers(spot) and fold.covers(spot) {
      seam.cloth.is_layer(stitch, Layer { spot, piece: seam.cloth.pieces.of_fold[index] })
    }
  }
}

spec fn touches(gap: Gap, spot: Spot) -> Bool {
  spot.row - 1 <= gap.row <= spot.row and spot.column - 1 <= gap.column <= spot.column
}

// An edge is judged by one of the four gaps around it. The verdict holds for each of them.
pub proof fn is_judged_on_every_side(seam: Seam, walls: Walls, edge: Edge, gap: Gap) {
  require walls.are_of(seam.cloth.strips, seam.cloth.folds, seam.stitches)
  require seam.edges.has(edge), touches(gap, edge.spot)

  claim pockets.is_cut_off(walls, gap) == (edge.verdict != :exposed)

  (row, column) = (edge.spot.row, edge.spot.column)
  own = seam.cloth.strips[edge.strip]
  prove seam.grid.glyph(row, column) == :dash

  // No wall goes down from the edge, or comes down to it.
  prove not walls.has(Wall { spot: edge.spot, direction: :down })
  prove not walls.has(Wall { spot: Spot { row: row - 1, column }, direction: :down })
  outward = if edge.side == :left { column - 1 } else { column }
  prove every other in seam.cloth.strips {
    if other.row == row { not (other.left.column <= outward < other.right.column) }
  } by {
    strip.stops_at_cut_end(seam.grid, seam.cloth.folds, own, edge.side, other)
  }

  // So the only wall that can meet the edge is its own cloth.
  prove not walls.has(Wall { spot: Spot { row, column: outward }, direction: :across })

  prove walls.are_of(seam.cloth.strips, seam.cloth.folds, sewn_by(seam.stitches, Int.max_value()))
  pockets.step_keeps_cut_off(walls, Gap { row, column }, Gap { row, column: column - 1 })

  // The gaps below the edge lead to those above it, round the end of the cloth.
  pockets.step_keeps_cut_off(
    walls,
    Gap { row, column: outward },
    Gap { row: row - 1, column: outward },
  )

  // And the two above it lead to each other.
  pockets.step_keeps_cut_off(
    walls,
    Gap { row: row - 1, column },
    Gap { row: row - 1, column: column - 1 },
  )
}

// The harm to avoid: a trainee trusts an enclosed edge, and a way in from the outside lets it fray.
pub proof fn no_way_leads_to_an_enclosed_edge(seam: Seam, walls: Walls, edge: Edge, route: [Gap]) {
  require walls.are_of(seam.cloth.strips, seam.cloth.folds, seam.stitches)
  require seam.edges.has(edge), route.size > 0, touches(route[0], edge.spot)
  require every i in 1..route.size { walls.allow_step(route[i - 1], route[i]) }
  require walls.is_outside(route[route.size - 1])

  claim edge.verdict == :exposed

  is_judged_on_every_side(seam, walls, edge, route[0])
  prove every pocket: Set<Gap> {
    if pockets.is_pocket(walls, pocket) and pocket.has(route[0]) { edge.verdict == :exposed }
  } by {
    pockets.no_route_escapes(walls, pocket, route)
  }
}

// A drawing with no #: or #፡ note has all its pieces called by their letters.
pub proof fn has_only_letters_unless_named(seam: Seam, piece: Piece) {
  require every row in seam.grid.rows { not notes.gives_names(row) }

  claim seam.mentions.in_full(piece) == letter(piece)
  claim seam.mentions.in_short(piece) == letter(piece)

  if seam.mentions.name_of.get(piece) is some(name) {
    prove names.is_name_of(name, seam.grid, seam.cloth, piece)
  }
}
