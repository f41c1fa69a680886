// The space that cloth and stitches cut off from the outside.
import ./fold { Fold }
import ./grid { Spot }
import ./stitch { Stitch, are_in_order, sewn_by }
import ./strip { Strip }
import ./walls { Gap, Wall, Walls, are_apart, thread_of }

// Whether no step from the gap leads out of the region.
spec fn is_tight(walls: Walls, region: Set<Gap>, gap: Gap) -> Bool {
  every to: Gap {
    if walls.allow_step(gap, to) { region.has(to) }
  }
}

spec fn is_sealed(walls: Walls, region: Set<Gap>) -> Bool {
  every gap in region { is_tight(walls, region, gap) }
}

// A pocket is a region that has no way out, and holds nothing of the outside.
pub spec fn is_pocket(walls: Walls, region: Set<Gap>) -> Bool {
  is_sealed(walls, region) and every gap in region { not walls.is_outside(gap) }
}

spec fn is_within(inner: Set<Gap>, whole: Set<Gap>) -> Bool {
  every gap in inner { whole.has(gap) }
}

pub spec fn is_cut_off(walls: Walls, gap: Gap) -> Bool {
  any region: Set<Gap> { is_pocket(walls, region) and region.has(gap) }
}

spec fn is_all_pockets(walls: Walls, gaps: Set<Gap>) -> Bool {
  is_pocket(walls, gaps) and every region: Set<Gap> {
    if is_pocket(walls, region) { is_within(region, gaps) }
  }
}

// Returns all the gaps that are in pockets.
pub fn find(walls: Walls) -> Set<Gap> {
  claim is_all_pockets(walls, result)

  var gaps = walls.inner_gaps()
  _ = drain(walls, edit gaps, gaps.keys())
  gaps
}

spec fn is_closed_by(closed_by: Map<Gap, Int>, gap: Gap, last: Int) -> Bool {
  closed_by.get(gap) is some(number) and number <= last
}

// For each gap that's shut in, gives the number of the stitch whose sewing shuts it. A gap that
// cloth alone shuts in is left out. This unpicks the stitches from the last, and sees what opens.
// Only the claims read `strips` and `folds`.
pub fn closing_stitches(
  take walls: Walls,
  take shut_in: Set<Gap>,
  strips: [Strip],
  folds: [Fold],
  stitches: [Stitch],
) -> Map<Gap, Int> {
  proved require walls.are_of(strips, folds, stitches) and is_all_pockets(walls, shut_in)
  proved require are_in_order(stitches) and are_apart(strips, folds, stitches)

  claim every _, number in result {
    any stitch in stitches { stitch.number == number }
  }

  claim every last: Int {
    every earlier: Walls {
      if earlier.are_of(strips, folds, sewn_by(stitches, last)) {
        every gap: Gap {
          is_cut_off(earlier, gap)
            == ((old shut_in).has(gap) and (not result.has(gap) or is_closed_by(result, gap, last)))
        }
      }
    }
  }

  proof holds_until_next_stitch(walls, shut_in, strips, folds, stitches, stitches.size)
  var closed_by = Map<Gap, Int>()
  for at, stitch in reverse stitches {
    invariant is_all_pockets(walls, shut_in)
    invariant walls.are_of(strips, folds, stitches[..at])
    invariant is_within(shut_in, old shut_in)
    invariant every gap: Gap {
      closed_by.has(gap) == ((old shut_in).has(gap) and not shut_in.has(gap))
    }

    invariant every _, number in closed_by {
      any later in stitches[at..] { later.number == number }
    }

    invariant every last: Int {
      every earlier: Walls {
        if earlier.are_of(strips, folds, sewn_by(stitches, last))
            and (at == 0 or stitches[at - 1].number <= last) {
          every gap: Gap {
            is_cut_off(earlier, gap) == (shut_in.has(gap) or is_closed_by(closed_by, gap, last))
          }
        }
      }
    }

    unpick_stitch(edit walls, edit shut_in, edit closed_by, stitch)
    prove walls.are_of(strips, folds, stitches[..at])
    proof holds_until_next_stitch(walls, shut_in, strips, folds, stitches, at)
  }

  closed_by
}

// What the first few stitches shut in is what's cut off at any time before the next one is sewn.
proof fn holds_until_next_stitch(
  walls: Walls,
  shut_in: Set<Gap>,
  strips: [Strip],
  folds: [Fold],
  stitches: [Stitch],
  sewn: Size,
) {
  require are_in_order(stitches), sewn <= stitches.size
  require walls.are_of(strips, folds, stitches[..sewn]), is_all_pockets(walls, shut_in)

  claim every last: Int {
    every earlier: Walls {
      if earlier.are_of(strips, folds, sewn_by(stitches, last))
          and (sewn == 0 or stitches[sewn - 1].number <= last)
          and (sewn == stitches.size or last < stitches[sewn].number) {
        every gap: Gap { is_cut_off(earlier, gap) == shut_in.has(gap) }
      }
    }
  } by {
    same_walls_cut_off_alike(walls, earlier, shut_in)
  }
}

// Takes out the stitch's walls, and notes its number for each gap that this opens.
fn unpick_stitch(
  edit walls: Walls,
  edit shut_in: Set<Gap>,
  edit closed_by: Map<Gap, Int>,
  stitch: Stitch,
) {
  proved require is_all_pockets(walls, shut_in)

  claim is_all_pockets(walls, shut_in) and is_within(shut_in, old shut_in)
  claim every wall: Wall {
    walls.has(wall) == ((old walls).has(wall) and not wall.is_thread_of(stitch))
  }

  claim every gap: Gap {
    closed_by.get(gap)
      == if (old shut_in).has(gap) and not shut_in.has(gap) {
        stitch.number
      } else {
        (old closed_by).get(gap)
      }
  }

  thread = thread_of(stitch)
  for at, spot in thread {
    invariant is_all_pockets(walls, shut_in) and is_within(shut_in, old shut_in)
    invariant every wall: Wall {
      is_unpicked = wall.direction == stitch.direction and thread[..at].has(wall.spot)
      walls.has(wall) == ((old walls).has(wall) and not is_unpicked)
    }

    invariant every gap: Gap {
      closed_by.get(gap)
        == if (old shut_in).has(gap) and not shut_in.has(gap) {
          stitch.number
        } else {
          (old closed_by).get(gap)
        }
    }

    opened = unpick(edit walls, edit shut_in, Wall { spot, direction: stitch.direction })
    spec before = closed_by
    for done, gap in opened {
      invariant every other: Gap {
        closed_by.get(other)
          == if opened[..done].has(other) { stitch.number } else { before.get(other) }
      }

      closed_by[gap] = stitch.number
    }
  }
}

// Takes out one wall, and returns the gaps that this opens.
fn unpick(edit walls: Walls, edit shut_in: Set<Gap>, wall: Wall) -> List<Gap> {
  proved require is_all_pockets(walls, shut_in)

  claim is_all_pockets(walls, shut_in) and is_within(shut_in, old shut_in)
  claim every other: Wall {
    walls.has(other) == ((old walls).has(other) and other != wall)
  }

  claim every gap: Gap {
    result.has(gap) == ((old shut_in).has(gap) and not shut_in.has(gap))
  }

  // The wall parts the gap at its spot from the one above it, or to its left.
  after = Gap { row: wall.spot.row, column: wall.spot.column }
  before = match wall.direction {
    :across => Gap { ..after, row: after.row - 1 }
    :down => Gap { ..after, column: after.column - 1 }
  }

  edit joined = if wall.direction == :across { walls.across } else { walls.down }
  joined.swap_remove(wall.spot)
  opened = drain(walls, edit shut_in, [before, after])

  // If the gap had come to be outside, then so would one beside the wall have been before.
  prove every gap in shut_in { not walls.is_outside(gap) } by {
    reaches_along_row(walls, shut_in, gap, before)
    reaches_along_row(walls, shut_in, gap, after)
  }

  prove every region: Set<Gap> {
    if is_pocket(walls, region) { is_pocket(old walls, region) }
  }

  opened
}

// A sealed region reaches along a row as far as the next wall.
proof fn reaches_along_row(walls: Walls, region: Set<Gap>, from: Gap, to: Gap) {
  require is_sealed(walls, region), region.has(from)
  decreases (to.column - from.column).abs()

  claim region.has(to) or to.row != from.row or any spot in walls.down {
    spot.row == from.row
      and min(from.column, to.column) < spot.column <= max(from.column, to.column)
  }

  if from.column == to.column { return }
  next = Gap { row: from.row, column: from.column + (to.column - from.column).sign() }
  if walls.allow_step(from, next) { reaches_along_row(walls, region, next, to) }
}

proof fn same_walls_cut_off_alike(walls: Walls, same: Walls, shut_in: Set<Gap>) {
  require is_all_pockets(walls, shut_in)
  require every wall: Wall { same.has(wall) == walls.has(wall) }

  claim every gap: Gap { is_cut_off(same, gap) == shut_in.has(gap) }

  prove every spot: Spot {
    same.down.has(spot) == walls.has(Wall { spot, direction: :down })
  }

  prove every region: Set<Gap> { is_pocket(same, region) == is_pocket(walls, region) }
}

// Removes and returns the gaps from which there's a way out of the region. Every gap that's one
// step from leaving it has to be among `suspects`.
fn drain(walls: Walls, edit region: Set<Gap>, take suspects: List<Gap>) -> List<Gap> {
  proved require every gap in region { suspects.has(gap) or is_tight(walls, region, gap) }

  claim is_sealed(walls, region) and is_within(region, old region)
  claim every inner: Set<Gap> {
    if is_sealed(walls, inner) and is_within(inner, old region) { is_within(inner, region) }
  }

  claim every gap: Gap {
    result.has(gap) == ((old region).has(gap) and not region.has(gap))
  }

  var drained = List<Gap>()
  while suspects.pop() is some(suspect) {
    invariant every gap in region { suspects.has(gap) or is_tight(walls, region, gap) }
    invariant is_within(region, old region)
    invariant every gap: Gap {
      drained.has(gap) == ((old region).has(gap) and not region.has(gap))
    }

    invariant every inner: Set<Gap> {
      if is_sealed(walls, inner) and is_within(inner, old region) { is_within(inner, region) }
    }

    if not region.has(suspect) { continue }
    steps = walls.steps_from(suspect)
    if steps.all(to => region.has(to)) { continue }
    region.swap_remove(suspect)
    drained.push(suspect)
    suspects.extend(steps)
  }

  drained
}

// However long a route is, if it starts in a pocket and crosses no wall, it never gets outside.
pub proof fn no_route_escapes(walls: Walls, pocket: Set<Gap>, route: [Gap]) {
  require is_pocket(walls, pocket), route.size > 0, pocket.has(route[0])
  require every i in 1..route.size { walls.allow_step(route[i - 1], route[i]) }

  claim pocket.has(route[route.size - 1]) and not walls.is_outside(route[route.size - 1])

  if route.size > 1 { no_route_escapes(walls, pocket, route[..route.size - 1]) }
}

pub proof fn step_keeps_cut_off(walls: Walls, from: Gap, to: Gap) {
  require walls.allow_step(from, to)

  claim is_cut_off(walls, from) == is_cut_off(walls, to)
}
