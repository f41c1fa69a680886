// Strips: the horizontal lines of cloth, and how each of them ends.
import ./fold { Fold, Side }
import ./grid { Grid, Run, Spot }
import ./mistake { Mistake }

pub type Ending = cut | fold | carries_on

// The column is that of the last dash, the fold's tip or the ~.
pub data End { column: Int, ending: Ending }

pub data Strip { row: Int, left: End, right: End }

pub fn Strip.end(self, side: Side) -> End {
  if side == :left { @left } else { @right }
}

// Finds the strips, in reading order.
pub fn find_all(grid: Grid, folds: [Fold]) -> List<Strip> {
  var tips = Map<Spot, Side>()
  for fold in folds {
    tips[fold.top] = fold.open_side
    tips[fold.bottom] = fold.open_side
  }

  strips = grid.runs(:across, [:dash, :bar, :plus]).filter_map(run => read_strip(grid, tips, run))
  check_tildes(grid, strips)
  strips
}

// Returns none for a run that's only bars, since those are stitches with no cloth around them.
fn read_strip(grid: Grid, tips: Map<Spot, Side>, run: Run) -> Strip? {
  first = try run.first_where(spot => grid.at(spot) != :bar)
  last = try run.last_where(spot => grid.at(spot) != :bar)
  Strip {
    row: first.row,
    left: read_end(grid, tips, :left, first, run[0].moved(0, -1)),
    right: read_end(grid, tips, :right, last, run[run.size - 1].moved(0, 1)),
  }
}

// Any bars between `last_cloth` and `beyond` are on the strip only if it goes on past them.
fn read_end(grid: Grid, tips: Map<Spot, Side>, side: Side, last_cloth: Spot, beyond: Spot) -> End {
  if tips.get(beyond) is some(open_side) and open_side != side {
    return End { column: beyond.column, ending: :fold }
  }

  if grid.at(beyond) == :tilde { return End { column: beyond.column, ending: :carries_on } }
  if grid.at(last_cloth) == :plus { fail Mistake { spot: last_cloth, problem: :plus_at_edge } }
  End { column: last_cloth.column, ending: :cut }
}

fn check_tildes(grid: Grid, strips: [Strip]) {
  var ends = Map<Spot, Int>()
  for strip in strips {
    for end in [strip.left, strip.right] {
      ends.increment(Spot { row: strip.row, column: end.column })
    }
  }

  for spot in grid.spots_with([:tilde]) {
    if ends.get(spot) != 1 { fail Mistake { spot, problem: :stray_tilde } }
  }
}
