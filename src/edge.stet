// Cut edges, and whether each of them shows.
import ./fold { Side }
import ./grid { Spot }
import ./pockets
import ./stitch { Stitch }
import ./strip { Strip }
import ./walls { Gap, Walls }

pub type Verdict =
  | exposed
  | enclosed_by_stitch(Int)  // It shows until the stitch with this number is sewn.
  | enclosed_by_cloth        // It's inside a tube.

pub data Edge { strip: Size, side: Side, spot: Spot, verdict: Verdict }

// Only one wall can meet a cut edge, so the gaps around it all lead to each other, and any will do.
fn gap_beside(spot: Spot) -> Gap { Gap { row: spot.row, column: spot.column } }

spec fn is_cut_off(walls: Walls, spot: Spot) -> Bool {
  any region: Set<Gap> {
    pockets.is_pocket(walls, region) and region.has(gap_beside(spot))
  }
}

// Finds the cut edges, in reading order.
pub fn find_all(strips: [Strip], walls: Walls, stitches: [Stitch]) -> List<Edge> {
  claim every edge in result { (edge.verdict != :exposed) == is_cut_off(walls, edge.spot) }

  shut_in = pockets.find(walls)
  closed_by = pockets.closing_stitches(walls, copy shut_in, stitches)
  var edges = List<Edge>()
  for index, strip in strips {
    for side in Side.all {
      end = strip.end(side)
      if end.ending != :cut { continue }
      spot = Spot { row: strip.row, column: end.column }
      gap = gap_beside(spot)
      verdict: Verdict = if not shut_in.has(gap) {
        :exposed
      } else if closed_by.get(gap) is some(number) {
        :enclosed_by_stitch(number)
      } else {
        :enclosed_by_cloth
      }

      edges.push(Edge { strip: index, side, spot, verdict })
    }
  }

  edges
}
