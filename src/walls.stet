// Cloth and thread as thin walls, and the open space between them.
//
// A wall joins the middles of two neighboring spots, and space is measured at the corners of spots.
// So there's room to pass between two lines even when they're typed on neighboring rows.
import ./fold { Fold }
import ./grid { Direction, Grid, Spot }
import ./stitch { Stitch }
import ./strip { Strip }

// The point at the lower right corner of the spot with this row and column.
pub data Gap { row: Int, column: Int }

pub data Walls {
  across: Set<Spot>,  // These spots are joined to the ones on their right.
  down: Set<Spot>,    // These spots are joined to the ones below them.
}

// Whether there's a wall along all this cloth and thread, and nowhere else.
pub spec fn Walls.are_of(self, strips: [Strip], folds: [Fold], stitches: [Stitch]) -> Bool {
  (every spot: Spot {
    @across.has(spot) == (is_laid(strips, spot) or is_sewn(stitches, :across, spot))
  })
    and every spot: Spot {
      @down.has(spot) == (is_folded(folds, spot) or is_sewn(stitches, :down, spot))
    }
}

// The same, part of the way through the sewing: the stitches after number `last` are still to come.
pub spec fn Walls.are_up_to(
  self,
  strips: [Strip],
  folds: [Fold],
  stitches: [Stitch],
  last: Int,
) -> Bool {
  (every spot: Spot {
    @across.has(spot) == (is_laid(strips, spot) or is_sewn_by(stitches, last, :across, spot))
  })
    and every spot: Spot {
      @down.has(spot) == (is_folded(folds, spot) or is_sewn_by(stitches, last, :down, spot))
    }
}

// Whether no stitch shares a wall with cloth or with another stitch, so that each can be unpicked.
pub spec fn are_apart(strips: [Strip], folds: [Fold], stitches: [Stitch]) -> Bool {
  every spot: Spot {
    every a in stitches {
      if is_thread(a, a.direction, spot) {
        (if a.direction == :down { not is_folded(folds, spot) } else { not is_laid(strips, spot) })
          and every b in stitches {
            if is_thread(b, a.direction, spot) { a.number == b.number }
          }
      }
    }
  }
}

pub proof fn drawn_apart(grid: Grid, strips: [Strip], folds: [Fold], stitches: [Stitch]) {
  require fold.are_drawn(folds, grid), stitch.are_drawn(stitches, grid)
  require strip.are_drawn(strips, grid, folds), strip.are_real(strips, grid)

  claim are_apart(strips, folds, stitches)
}

spec fn is_laid(strips: [Strip], spot: Spot) -> Bool {
  any strip in strips { runs_across(strip, spot) }
}

spec fn is_folded(folds: [Fold], spot: Spot) -> Bool {
  any fold in folds { runs_down(fold, spot) }
}

pub spec fn is_sewn(stitches: [Stitch], direction: Direction, spot: Spot) -> Bool {
  any stitch in stitches { is_thread(stitch, direction, spot) }
}

spec fn is_sewn_by(stitches: [Stitch], last: Int, direction: Direction, spot: Spot) -> Bool {
  any stitch in stitches { stitch.number <= last and is_thread(stitch, direction, spot) }
}

pub spec fn is_sewn_after(stitches: [Stitch], last: Int, direction: Direction, spot: Spot) -> Bool {
  any stitch in stitches { stitch.number > last and is_thread(stitch, direction, spot) }
}

pub fn Walls.new(strips: [Strip], folds: [Fold], stitches: [Stitch]) -> Walls {
  claim result.are_of(strips, folds, stitches)

  var across = Set<Spot>(), down = Set<Spot>()
  for strip in strips { add_across(edit across, strip) }
  for fold in folds { add_down(edit down, fold) }
  for stitch in stitches {
    match stitch.direction {
      :across => across.extend(thread_of(stitch))
      :down => down.extend(thread_of(stitch))
    }
  }

  Walls { across, down }
}

spec fn runs_across(strip: Strip, spot: Spot) -> Bool {
  spot.row == strip.row and strip.left.column <= spot.column < strip.right.column
}

spec fn runs_down(fold: Fold, spot: Spot) -> Bool {
  spot.column == fold.top.column and fold.top.row <= spot.row < fold.bottom.row
}

// Whether the stitch's thread joins the spot to the next one in that direction.
pub spec fn is_thread(stitch: Stitch, direction: Direction, spot: Spot) -> Bool {
  stitch.direction == direction and stitch.covers(spot) and spot != stitch.last
}

fn add_across(edit across: Set<Spot>, strip: Strip) {
  claim every spot: Spot {
    across.has(spot) == ((old across).has(spot) or runs_across(strip, spot))
  }

  for column in strip.left.column..strip.right.column {
    across.add(Spot { row: strip.row, column })
  }
}

fn add_down(edit down: Set<Spot>, fold: Fold) {
  claim every spot: Spot {
    down.has(spot) == ((old down).has(spot) or runs_down(fold, spot))
  }

  for row in fold.top.row..fold.bottom.row { down.add(Spot { row, column: fold.top.column }) }
}

// Lists the spots that the stitch's thread joins to the next.
pub fn thread_of(stitch: Stitch) -> List<Spot> {
  claim every spot: Spot {
    result.has(spot) == is_thread(stitch, stitch.direction, spot)
  }

  stitch.spots().filter(spot => spot != stitch.last)
}

// Whether the gaps are neighbors, with no wall between them.
pub spec fn Walls.allow_step(self, from: Gap, to: Gap) -> Bool {
  if from.row == to.row {
    (from.column - to.column).abs() == 1
      and not @down.has(Spot { row: from.row, column: max(from.column, to.column) })
  } else {
    (from.row - to.row).abs() == 1
      and from.column == to.column
      and not @across.has(Spot { row: max(from.row, to.row), column: from.column })
  }
}

pub fn Walls.steps_from(self, gap: Gap) -> List<Gap> {
  claim every to: Gap { result.has(to) == @allow_step(gap, to) }

  (row, column) = (gap.row, gap.column)
  var steps = List<Gap>()
  if not @down.has(Spot { row, column }) { steps.push(Gap { row, column: column - 1 }) }
  if not @down.has(Spot { row, column: column + 1 }) { steps.push(Gap { row, column: column + 1 }) }
  if not @across.has(Spot { row, column }) { steps.push(Gap { row: row - 1, column }) }
  if not @across.has(Spot { row: row + 1, column }) { steps.push(Gap { row: row + 1, column }) }
  steps
}

// A gap is plainly outside if nothing stands between it and the left or right side of the paper.
pub spec fn Walls.is_outside(self, gap: Gap) -> Bool {
  (every wall in @down { wall.row != gap.row or wall.column > gap.column })
    or (every wall in @down { wall.row != gap.row or wall.column <= gap.column })
}

// The columns of the first and last walls that go down from a row.
data Span { first: Int, last: Int }

// Returns the gaps that aren't plainly outside.
pub fn Walls.inner_gaps(self) -> Set<Gap> {
  claim every gap: Gap { result.has(gap) == not @is_outside(gap) }

  spans = @spans()
  var gaps = Set<Gap>()
  for row, span in spans {
    invariant every gap: Gap {
      gaps.has(gap) == (is_spanned(spans, gap) and not _rest.has(gap.row))
    }

    spec earlier = gaps
    for column in span.first..span.last {
      invariant every gap: Gap {
        gaps.has(gap)
          == (earlier.has(gap) or (gap.row == row and span.first <= gap.column < column))
      }

      gaps.add(Gap { row, column })
    }
  }

  gaps
}

spec fn is_spanned(spans: Map<Int, Span>, gap: Gap) -> Bool {
  spans.get(gap.row) is some(span) and span.first <= gap.column < span.last
}

fn Walls.spans(self) -> Map<Int, Span> {
  claim every wall in @down {
    result.get(wall.row) is some(span) and span.first <= wall.column <= span.last
  }

  claim every row, span in result {
    @down.has(Spot { row, column: span.first }) and @down.has(Spot { row, column: span.last })
  }

  var spans = Map<Int, Span>()
  for wall in @down {
    span = spans.get(wall.row) else Span { first: wall.column, last: wall.column }
    spans[wall.row] = Span {
      first: min(span.first, wall.column),
      last: max(span.last, wall.column),
    }
  }

  spans
}
