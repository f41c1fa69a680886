// The space that cloth and stitches cut off from the outside.
import ./grid { Spot }
import ./stitch { Stitch }
import ./walls { Gap, Walls }

// Whether no step from the gap leads out of the region.
spec fn is_tight(walls: Walls, region: Set<Gap>, gap: Gap) -> Bool {
  every to: Gap {
    if walls.allow_step(gap, to) { region.has(to) }
  }
}

spec fn is_sealed(walls: Walls, region: Set<Gap>) -> Bool {
  every gap in region { is_tight(walls, region, gap) }
}

// A pocket is a region that has no way out, and holds nothing of the outside.
pub spec fn is_pocket(walls: Walls, region: Set<Gap>) -> Bool {
  is_sealed(walls, region) and every gap in region { not walls.is_outside(gap) }
}

spec fn is_within(part: Set<Gap>, whole: Set<Gap>) -> Bool {
  every gap in part { whole.has(gap) }
}

// Returns all the gaps that are in pockets.
pub fn find(walls: Walls) -> Set<Gap> {
  claim is_pocket(walls, result)
  claim every region: Set<Gap> {
    if is_pocket(walls, region) { is_within(region, result) }
  }

  var gaps = walls.inner_gaps()
  _ = drain(walls, edit gaps, gaps.keys())
  gaps
}

// For each gap that's shut in, gives the number of the stitch whose sewing shuts it. A gap that
// cloth alone shuts in is left out. This unpicks the stitches from the last, and sees what opens.
pub fn closing_stitches(
  take walls: Walls,
  take shut_in: Set<Gap>,
  stitches: [Stitch],
) -> Map<Gap, Int> {
  proved require is_pocket(walls, shut_in)

  var closed_by = Map<Gap, Int>()
  for stitch in reverse stitches {
    for row in stitch.top..stitch.bottom {
      opened = unpick(edit walls, edit shut_in, Spot { row, column: stitch.column })
      for gap in opened { closed_by[gap] = stitch.number }
    }
  }

  closed_by
}

// Takes out one wall that goes down, and returns the gaps that this opens.
fn unpick(edit walls: Walls, edit shut_in: Set<Gap>, wall: Spot) -> List<Gap> {
  proved require is_sealed(walls, shut_in)

  claim is_sealed(walls, shut_in)

  walls.down.swap_remove(wall)
  beside: List<Gap> = [
    Gap { row: wall.row, column: wall.column - 1 },
    Gap { row: wall.row, column: wall.column },
  ]
  drain(walls, edit shut_in, beside)
}

// Removes and returns the gaps from which there's a way out of the region. Every gap that's one
// step from leaving it has to be among `suspects`.
fn drain(walls: Walls, edit region: Set<Gap>, take suspects: List<Gap>) -> List<Gap> {
  proved require every gap in region { suspects.has(gap) or is_tight(walls, region, gap) }

  claim is_sealed(walls, region) and is_within(region, old region)
  claim every part: Set<Gap> {
    if is_sealed(walls, part) and is_within(part, old region) { is_within(part, region) }
  }

  var drained = List<Gap>()
  while suspects.pop() is some(suspect) {
    invariant every gap in region { suspects.has(gap) or is_tight(walls, region, gap) }
    invariant is_within(region, old region)
    invariant every part: Set<Gap> {
      if is_sealed(walls, part) and is_within(part, old region) { is_within(part, region) }
    }

    if not region.has(suspect) { continue }
    steps = walls.steps_from(suspect)
    if steps.all(to => region.has(to)) { continue }
    region.swap_remove(suspect)
    drained.push(suspect)
    suspects.extend(steps)
  }

  drained
}

// However long a route is, if it starts in a pocket and crosses no wall, it never gets outside.
pub proof fn no_route_escapes(walls: Walls, pocket: Set<Gap>, route: [Gap]) {
  require is_pocket(walls, pocket), route.size > 0, pocket.has(route[0])
  require every i in 1..route.size { walls.allow_step(route[i - 1], route[i]) }

  claim pocket.has(route[route.size - 1]) and not walls.is_outside(route[route.size - 1])

  if route.size > 1 { no_route_escapes(walls, pocket, route[..route.size - 1]) }
}
