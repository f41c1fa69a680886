// Cut edges, and whether each of them shows.
import ./fold { Fold, Side }
import ./grid { Spot }
import ./pockets
import ./stitch { Stitch, are_in_order, sewn_by }
import ./strip { Strip }
import ./walls { Gap, Walls, are_apart }

pub type Verdict =
  | exposed
  | enclosed_by_stitch(Int)  // It shows until the stitch with this number is sewn.
  | enclosed_by_cloth        // It's inside a tube.

pub data Edge { strip: Size, side: Side, spot: Spot, verdict: Verdict }

// Only one wall can meet a cut edge, so the gaps around it all lead to each other, and any will do.
fn gap_beside(spot: Spot) -> Gap { Gap { row: spot.row, column: spot.column } }

spec fn is_cut_off(walls: Walls, spot: Spot) -> Bool {
  pockets.is_cut_off(walls, Gap { row: spot.row, column: spot.column })
}

// Whether the edge is at the end of the strip that it names, and that end is cut.
spec fn is_cut_end(edge: Edge, strips: [Strip]) -> Bool {
  if edge.strip >= strips.size { return false }
  strip = strips[edge.strip]
  end = if edge.side == :left { strip.left } else { strip.right }
  end.ending == :cut and edge.spot.row == strip.row and edge.spot.column == end.column
}

spec fn has_end(edges: [Edge], strip: Int, side: Side) -> Bool {
  any edge in edges { edge.strip == strip and edge.side == side }
}

spec fn rank(edge: Edge) -> Int {
  2 * edge.strip + if edge.side == :left { 0 } else { 1 }
}

// Whether the edges are all the cut ends of the strips and nothing else, each once and in order.
pub spec fn are_cut_ends(edges: [Edge], strips: [Strip]) -> Bool {
  (every edge in edges { is_cut_end(edge, strips) })
    and (every index, strip in strips {
      (strip.left.ending != :cut or has_end(edges, index, :left))
        and (strip.right.ending != :cut or has_end(edges, index, :right))
    })
    and every i in 0..edges.size {
      every j in 0..i { rank(edges[j]) < rank(edges[i]) }
    }
}

// Whether just those edges are enclosed that the cloth and all the stitches cut off.
pub spec fn are_judged(edges: [Edge], strips: [Strip], folds: [Fold], stitches: [Stitch]) -> Bool {
  any walls: Walls {
    walls.are_of(strips, folds, stitches)
      and every edge in edges { (edge.verdict != :exposed) == is_cut_off(walls, edge.spot) }
  }
}

// Whether each edge is cut off from the time that its verdict gives, and at no time before.
pub spec fn are_timed(edges: [Edge], strips: [Strip], folds: [Fold], stitches: [Stitch]) -> Bool {
  (every edge in edges {
    if edge.verdict is :enclosed_by_stitch(number) {
      any stitch in stitches { stitch.number == number }
    }
  })
    and every last: Int {
      every walls: Walls {
        if walls.are_of(strips, folds, sewn_by(stitches, last)) {
          every edge in edges {
            is_cut_off(walls, edge.spot) == match edge.verdict {
              :exposed => false
              :enclosed_by_stitch(number) => number <= last
              :enclosed_by_cloth => true
            }
          }
        }
      }
    }
}

// Finds the cut edges, in reading order.
pub fn find_all(strips: [Strip], folds: [Fold], stitches: [Stitch]) -> List<Edge> {
  proved require are_in_order(stitches) and are_apart(strips, folds, stitches)

  claim are_cut_ends(result, strips)
  claim are_judged(result, strips, folds, stitches)
  claim are_timed(result, strips, folds, stitches)

  walls = Walls(strips, folds, stitches)
  shut_in = pockets.find(walls)
  closed_by = pockets.closing_stitches(walls, copy shut_in, strips, folds, stitches)
  list_cut_ends(strips, shut_in, closed_by)
}

fn list_cut_ends(strips: [Strip], shut_in: Set<Gap>, closed_by: Map<Gap, Int>) -> List<Edge> {
  claim are_cut_ends(result, strips)
  claim every edge in result { edge.verdict == verdict_at(edge.spot, shut_in, closed_by) }

  var edges = List<Edge>()
  for index, strip in strips {
    for side in Side.all {
      end = strip.end(side)
      if end.ending != :cut { continue }
      spot = Spot { row: strip.row, column: end.column }
      edges.push(Edge { strip: index, side, spot, verdict: verdict_at(spot, shut_in, closed_by) })
    }
  }

  edges
}

fn verdict_at(spot: Spot, shut_in: Set<Gap>, closed_by: Map<Gap, Int>) -> Verdict {
  gap = gap_beside(spot)
  if not shut_in.has(gap) { return :exposed }
  number = closed_by.get(gap) else return :enclosed_by_cloth
  :enclosed_by_stitch(number)
}

// Whether the needle goes down in the very next column beyond the cut edge.
spec fn just_misses(stitch: Stitch, edge: Edge) -> Bool {
  beyond = if edge.side == :left { edge.spot.column - 1 } else { edge.spot.column + 1 }
  stitch.direction == :down
    and stitch.first.row <= edge.spot.row <= stitch.last.row
    and stitch.first.column <= beyond <= stitch.last.column
}

// For each edge, gives the number of the stitch that just misses it.
pub fn near_misses(edges: [Edge], stitches: [Stitch]) -> List<Int?> {
  claim result.size == edges.size
  claim every i, edge in edges {
    match result[i] {
      some(number) => any stitch in stitches {
        stitch.number == number and just_misses(stitch, edge)
      }
      none => not any stitch in stitches { just_misses(stitch, edge) }
    }
  }

  number_at = stitch.numbers_by_spot(stitches.filter(stitch => stitch.direction == :down))
  edges.map(edge => number_at.get(edge.spot.moved(0, edge.side.step)))
}
