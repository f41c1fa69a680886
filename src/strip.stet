// Strips: the horizontal lines of cloth, and how each of them ends.
import ./fold { Fold, Side, have_own_tips }
import ./grid { Grid, Run, Spot, is_read_before }
import ./mistake { Mistake }

pub type Ending = cut | fold | carries_on

// The column is that of the last dash, the fold's tip or the ~.
pub data End { column: Int, ending: Ending }

pub data Strip { row: Int, left: End, right: End }

pub fn Strip.end(self, side: Side) -> End {
  if side == :left { @left } else { @right }
}

pub spec fn Strip.covers(self, spot: Spot) -> Bool {
  spot.row == @row and @left.column <= spot.column <= @right.column
}

spec fn is_cloth(grid: Grid, spot: Spot) -> Bool {
  grid.glyph(spot.row, spot.column) is :dash | :plus
}

// Whether a fold has a tip here, and opens toward a line that would have it on that side.
spec fn has_tip(folds: [Fold], row: Int, column: Int, side: Side) -> Bool {
  any fold in folds {
    fold.open_side != side
      and ((fold.top.row == row and fold.top.column == column)
        or (fold.bottom.row == row and fold.bottom.column == column))
  }
}

// Whether there's more cloth, a ~ or a fold to that side of the column, with only bars between.
spec fn goes_on(grid: Grid, folds: [Fold], row: Int, from: Int, side: Side) -> Bool {
  any to: Int {
    (if side == :left { to < from } else { to > from })
      and grid.glyph(row, to) != :bar
      and (grid.glyph(row, to) is :dash | :plus | :tilde or has_tip(folds, row, to, side))
      and every column in min(from, to) + 1..max(from, to) { grid.glyph(row, column) == :bar }
  }
}

spec fn End.is_drawn(self, grid: Grid, folds: [Fold], row: Int, side: Side) -> Bool {
  match @ending {
    :cut => grid.glyph(row, @column) == :dash and not goes_on(grid, folds, row, @column, side)
    :fold => has_tip(folds, row, @column, side)
    :carries_on => grid.glyph(row, @column) == :tilde
  }
}

// Whether the strip is an unbroken line that ends on each side in the way that it says.
pub spec fn Strip.is_drawn(self, grid: Grid, folds: [Fold]) -> Bool {
  @left.column <= @right.column
    and (every column in @left.column + 1..@right.column {
      grid.glyph(@row, column) is :dash | :bar | :plus
    })
    and @left.is_drawn(grid, folds, @row, :left)
    and @right.is_drawn(grid, folds, @row, :right)
}

// Whether these are the lines of cloth in the drawing, with none left out.
pub spec fn are_drawn(strips: [Strip], grid: Grid, folds: [Fold]) -> Bool {
  (every strip in strips { strip.is_drawn(grid, folds) }) and every spot: Spot {
    if is_cloth(grid, spot) {
      any strip in strips { strip.covers(spot) }
    }
  }
}

// Whether each strip has cloth of its own, so that none is made up and none is found twice.
pub spec fn are_real(strips: [Strip], grid: Grid) -> Bool {
  (every strip in strips { strip.has_cloth(grid) }) and every i in 0..strips.size {
    every j in 0..i { comes_before(strips[j], strips[i]) }
  }
}

spec fn Strip.has_cloth(self, grid: Grid) -> Bool {
  any column in @left.column..=@right.column { grid.glyph(@row, column) is :dash | :plus }
}

spec fn comes_before(a: Strip, b: Strip) -> Bool {
  a.row < b.row or (a.row == b.row and a.left.column < b.left.column)
}

spec fn are_tips(tips: Map<Spot, Side>, folds: [Fold]) -> Bool {
  every spot: Spot {
    every side: Side {
      has_tip(folds, spot.row, spot.column, side)
        == (tips.get(spot) is some(open_side) and open_side != side)
    }
  }
}

// Finds the strips, in reading order.
pub fn find_all(grid: Grid, folds: [Fold]) -> List<Strip> {
  proved require have_own_tips(folds)

  claim if succeeds { are_drawn(result, grid, folds) }
  claim if succeeds { are_real(result, grid) }

  var tips = Map<Spot, Side>()
  for done, fold in folds {
    invariant are_tips(tips, folds[..done])

    tips[fold.top] = fold.open_side
    tips[fold.bottom] = fold.open_side
  }

  runs = grid.runs(:across, [:dash, :bar, :plus])
  var strips = List<Strip>()
  for done, run in runs {
    invariant every earlier in runs[..done] {
      every spot in earlier {
        if is_cloth(grid, spot) {
          any strip in strips { strip.covers(spot) }
        }
      }
    }

    invariant every strip in strips {
      any earlier in runs[..done] { strip.starts_in(earlier) }
    }

    prove every earlier in runs[..done] {
      earlier[0].row < run[0].row
        or (earlier[0].row == run[0].row and earlier[0].column + earlier.size < run[0].column)
    } by {
      runs_are_apart(grid, earlier, run)
    }

    if read_strip(grid, tips, run) is some(strip) { strips.push(strip) }
  }

  check_tildes(grid, strips)
  strips
}

proof fn runs_are_apart(grid: Grid, earlier: [Spot], later: [Spot]) {
  require grid.is_run(:across, [:dash, :bar, :plus], earlier)
  require grid.is_run(:across, [:dash, :bar, :plus], later), is_read_before(earlier[0], later[0])

  claim earlier[0].row < later[0].row or earlier[0].column + earlier.size < later[0].column

  // Otherwise the spot just before the later run would be in the earlier one.
  steps = later[0].column - 1 - earlier[0].column
  if 0 <= steps < earlier.size { prove earlier[steps].column == later[0].column - 1 }
}

// A fold's tip or a ~ is in the column before the run.
spec fn Strip.starts_in(self, run: [Spot]) -> Bool {
  run.size > 0 and @row == run[0].row and -1 <= @left.column - run[0].column < run.size
}

// Returns none for a run that's only bars, since those are stitches with no cloth around them.
fn read_strip(grid: Grid, tips: Map<Spot, Side>, run: Run) -> Strip? {
  proved require grid.is_run(:across, [:dash, :bar, :plus], run)

  claim if succeeds {
    every spot in run {
      if is_cloth(grid, spot) { result is some(strip) and strip.covers(spot) }
    }
  }

  claim if succeeds and result is some(strip) {
    every folds: [Fold] {
      if are_tips(tips, folds) { strip.is_drawn(grid, folds) }
    }
  }

  claim if succeeds and result is some(strip) { strip.has_cloth(grid) and strip.starts_in(run) }

  first = run[try run.find_where(spot => grid.at(spot) != :bar)]
  last = run[try run.find_last_where(spot => grid.at(spot) != :bar)]
  spec start = run[0]
  prove every column in start.column..start.column + run.size {
    run[column - start.column].column == column
      and run[column - start.column].row == start.row
      and grid.glyph(start.row, column) is :dash | :bar | :plus
      and (first.column <= column <= last.column or grid.glyph(start.row, column) == :bar)
  }

  Strip {
    row: first.row,
    left: read_end(grid, tips, :left, first, run[0].moved(0, -1)),
    right: read_end(grid, tips, :right, last, run[run.size - 1].moved(0, 1)),
  }
}

// Any bars between `last_cloth` and `beyond` are on the strip only if it goes on past them.
fn read_end(grid: Grid, tips: Map<Spot, Side>, side: Side, last_cloth: Spot, beyond: Spot) -> End {
  proved require is_cloth(grid, last_cloth) and beyond.row == last_cloth.row
  proved require if side == :left {
    beyond.column < last_cloth.column
  } else {
    beyond.column > last_cloth.column
  }

  proved require grid.glyph(beyond.row, beyond.column) is not :dash | :bar | :plus
  proved require every column in min(last_cloth.column, beyond.column) + 1
      ..max(last_cloth.column, beyond.column) {
    grid.glyph(beyond.row, column) == :bar
  }

  claim if succeeds {
    result.column == if result.ending == :cut { last_cloth.column } else { beyond.column }
  }

  claim if succeeds {
    every folds: [Fold] {
      if are_tips(tips, folds) { result.is_drawn(grid, folds, beyond.row, side) }
    }
  }

  if tips.get(beyond) is some(open_side) and open_side != side {
    return End { column: beyond.column, ending: :fold }
  }

  if grid.at(beyond) == :tilde { return End { column: beyond.column, ending: :carries_on } }
  if grid.at(last_cloth) == :plus { fail Mistake { spot: last_cloth, problem: :plus_at_edge } }
  End { column: last_cloth.column, ending: :cut }
}

fn check_tildes(grid: Grid, strips: [Strip]) {
  var ends = Map<Spot, Int>()
  for strip in strips {
    for end in [strip.left, strip.right] {
      ends.increment(Spot { row: strip.row, column: end.column })
    }
  }

  for spot in grid.spots_with([:tilde]) {
    if ends.get(spot) != 1 { fail Mistake { spot, problem: :stray_tilde } }
  }
}

// No line, not even another one, runs out from a cut end.
pub proof fn stops_at_cut_end(grid: Grid, folds: [Fold], strip: Strip, side: Side, other: Strip) {
  require fold.are_drawn(folds, grid), strip.is_drawn(grid, folds), other.is_drawn(grid, folds)
  require strip.end(side).ending == :cut, other.row == strip.row

  claim if side == :left {
    not (other.left.column < strip.left.column <= other.right.column)
  } else {
    not (other.left.column <= strip.right.column < other.right.column)
  }

  (from, to) = (strip.end(side).column, other.end(side).column)
  if side == :left and to < from <= other.right.column {
    reaches(grid, folds, strip.row, from, to, side)
  }

  if side == :right and other.left.column <= from < to {
    reaches(grid, folds, strip.row, from, to, side)
  }
}

// Along an unbroken line, the first thing that isn't a bar is more cloth, or else the line's end.
proof fn reaches(grid: Grid, folds: [Fold], row: Int, from: Int, to: Int, side: Side) {
  require if side == :left { to < from } else { to > from }
  require grid.glyph(row, to) != :bar
  require grid.glyph(row, to) is :dash | :plus | :tilde or has_tip(folds, row, to, side)
  require every column in min(from, to) + 1..max(from, to) {
    grid.glyph(row, column) is :dash | :bar | :plus
  }

  decreases (to - from).abs()

  claim goes_on(grid, folds, row, from, side)

  prove every column in min(from, to) + 1..max(from, to) {
    if grid.glyph(row, column) != :bar { goes_on(grid, folds, row, from, side) }
  } by {
    reaches(grid, folds, row, from, column, side)
  }
}
