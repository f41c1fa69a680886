// Cloth and thread as thin walls, and the open space between them.
//
// A wall joins the middles of two neighboring spots, and space is measured at the corners of spots.
// So there's room to pass between two lines even when they're typed on neighboring rows.
import ./fold { Fold }
import ./grid { Direction, Grid, Spot }
import ./stitch { Stitch }
import ./strip { Strip }

// The point at the lower right corner of the spot with this row and column.
pub data Gap { row: Int, column: Int }

// A wall joins its spot to the next one in that direction, to the right or below.
pub data Wall { spot: Spot, direction: Direction }

// The spots of the walls that go in each direction.
pub data Walls { across: Set<Spot>, down: Set<Spot> }

pub spec fn Walls.has(self, wall: Wall) -> Bool {
  if wall.direction == :across { @across.has(wall.spot) } else { @down.has(wall.spot) }
}

// Whether there's a wall along all this cloth and thread, and nowhere else. For the walls at a
// stage of the sewing, pass just the stitches that are sewn by then.
pub spec fn Walls.are_of(self, strips: [Strip], folds: [Fold], sewn: [Stitch]) -> Bool {
  every wall: Wall {
    @has(wall) == (wall.is_cloth(strips, folds) or any stitch in sewn { wall.is_thread_of(stitch) })
  }
}

spec fn Wall.is_cloth(self, strips: [Strip], folds: [Fold]) -> Bool {
  if @direction == :across {
    any strip in strips { runs_across(strip, @spot) }
  } else {
    any fold in folds { runs_down(fold, @spot) }
  }
}

pub spec fn Wall.is_thread_of(self, stitch: Stitch) -> Bool {
  @direction == stitch.direction and stitch.covers(@spot) and @spot != stitch.last
}

spec fn runs_across(strip: Strip, spot: Spot) -> Bool {
  spot.row == strip.row and strip.left.column <= spot.column < strip.right.column
}

spec fn runs_down(fold: Fold, spot: Spot) -> Bool {
  spot.column == fold.top.column and fold.top.row <= spot.row < fold.bottom.row
}

// Whether no stitch shares a wall with cloth or with another stitch, so that each can be unpicked.
pub spec fn are_apart(strips: [Strip], folds: [Fold], stitches: [Stitch]) -> Bool {
  every wall: Wall {
    every a in stitches {
      if wall.is_thread_of(a) {
        not wall.is_cloth(strips, folds) and every b in stitches {
          if wall.is_thread_of(b) { a.number == b.number }
        }
      }
    }
  }
}

pub proof fn drawn_apart(grid: Grid, strips: [Strip], folds: [Fold], stitches: [Stitch]) {
  require fold.are_drawn(folds, grid), stitch.are_drawn(stitches, grid)
  require strip.are_drawn(strips, grid, folds), strip.are_real(strips, grid)

  claim are_apart(strips, folds, stitches)
}

pub fn Walls.new(strips: [Strip], folds: [Fold], stitches: [Stitch]) -> Walls {
  claim result.are_of(strips, folds, stitches)

  var across = Set<Spot>(), down = Set<Spot>()
  for strip in strips { add_across(edit across, strip) }
  for fold in folds { add_down(edit down, fold) }
  for stitch in stitches {
    match stitch.direction {
      :across => across.extend(thread_of(stitch))
      :down => down.extend(thread_of(stitch))
    }
  }

  Walls { across, down }
}

fn add_across(edit across: Set<Spot>, strip: Strip) {
  claim every spot: Spot {
    across.has(spot) == ((old across).has(spot) or runs_across(strip, spot))
  }

  for column in strip.left.column..strip.right.column {
    across.add(Spot { row: strip.row, column })
  }
}

fn add_down(edit down: Set<Spot>, fold: Fold) {
  claim every spot: Spot {
    down.has(spot) == ((old down).has(spot) or runs_down(fold, spot))
  }

  for row in fold.top.row..fold.bottom.row { down.add(Spot { row, column: fold.top.column }) }
}

// Lists the spots that the stitch's thread joins to the next.
pub fn thread_of(stitch: Stitch) -> List<Spot> {
  claim every spot: Spot {
    result.has(spot) == Wall { spot, direction: stitch.direction }.is_thread_of(stitch)
  }

  stitch.spots().filter(spot => spot != stitch.last)
}

// Whether the gaps are neighbors, with no wall between them.
pub spec fn Walls.allow_step(self, from: Gap, to: Gap) -> Bool {
  spot = Spot { row: max(from.row, to.row), column: max(from.column, to.column) }
  if from.row == to.row {
    (from.column - to.column).abs() == 1 and not @has(Wall { spot, direction: :down })
  } else {
    (from.row - to.row).abs() == 1
      and from.column == to.column
      and not @has(Wall { spot, direction: :across })
  }
}

pub fn Walls.steps_from(self, gap: Gap) -> List<Gap> {
  claim every to: Gap { result.has(to) == @allow_step(gap, to) }

  (row, column) = (gap.row, gap.column)
  var steps = List<Gap>()
  if not @down.has(Spot { row, column }) { steps.push(Gap { row, column: column - 1 }) }
  if not @down.has(Spot { row, column: column + 1 }) { steps.push(Gap { row, column: column + 1 }) }
  if not @across.has(Spot { row, column }) { steps.push(Gap { row: row - 1, column }) }
  if not @across.has(Spot { row: row + 1, column }) { steps.push(Gap { row: row + 1, column }) }
  steps
}

// A gap is plainly outside if nothing stands between it and the left or right side of the paper.
pub spec fn Walls.is_outside(self, gap: Gap) -> Bool {
  (every spot in @down { spot.row != gap.row or spot.column > gap.column })
    or (every spot in @down { spot.row != gap.row or spot.column <= gap.column })
}

// The columns of the first and last walls that go down from a row.
data Span { first: Int, last: Int }

// Returns the gaps that aren't plainly outside.
pub fn Walls.inner_gaps(self) -> Set<Gap> {
  claim every gap: Gap { result.has(gap) == not @is_outside(gap) }

  spans = @spans()
  var gaps = Set<Gap>()
  for row, span in spans {
    invariant every gap: Gap {
      gaps.has(gap) == (is_spanned(spans, gap) and not _rest.has(gap.row))
    }

    spec earlier = gaps
    for column in span.first..span.last {
      invariant every gap: Gap {
        gaps.has(gap)
          == (earlier.has(gap) or (gap.row == row and span.first <= gap.column < column))
      }

      gaps.add(Gap { row, column })
    }
  }

  gaps
}

spec fn is_spanned(spans: Map<Int, Span>, gap: Gap) -> Bool {
  spans.get(gap.row) is some(span) and span.first <= gap.column < span.last
}

fn Walls.spans(self) -> Map<Int, Span> {
  claim every spot in @down {
    result.get(spot.row) is some(span) and span.first <= spot.column <= span.last
  }

  claim every row, span in result {
    @down.has(Spot { row, column: span.first }) and @down.has(Spot { row, column: span.last })
  }

  var spans = Map<Int, Span>()
  for spot in @down {
    span = spans.get(spot.row) else Span { first: spot.column, last: spot.column }
    spans[spot.row] = Span {
      first: min(span.first, spot.column),
      last: max(span.last, spot.column),
    }
  }

  spans
}
