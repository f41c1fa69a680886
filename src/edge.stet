// Cut edges, and whether each of them shows.
import ./fold { Side }
import ./grid { Spot }
import ./pockets
import ./strip { Strip }
import ./walls { Gap, Walls }

pub type Verdict = exposed | enclosed

pub data Edge { strip: Size, side: Side, spot: Spot, verdict: Verdict }

// Only one wall can meet a cut edge, so the gaps around it all lead to each other, and any will do.
fn gap_beside(spot: Spot) -> Gap { Gap { row: spot.row, column: spot.column } }

spec fn is_cut_off(walls: Walls, spot: Spot) -> Bool {
  any region: Set<Gap> {
    pockets.is_pocket(walls, region) and region.has(gap_beside(spot))
  }
}

// Finds the cut edges, in reading order.
pub fn find_all(strips: [Strip], walls: Walls) -> List<Edge> {
  claim every edge in result { (edge.verdict != :exposed) == is_cut_off(walls, edge.spot) }

  shut_in = pockets.find(walls)
  var edges = List<Edge>()
  for index, strip in strips {
    for side in Side.all {
      end = strip.end(side)
      if end.ending != :cut { continue }
      spot = Spot { row: strip.row, column: end.column }
      verdict: Verdict = if shut_in.has(gap_beside(spot)) { :enclosed } else { :exposed }
      edges.push(Edge { strip: index, side, spot, verdict })
    }
  }

  edges
}
