// Folds: columns of brackets, each of which joins the ends of two lines of cloth.
import ./grid { Grid, Run, Spot }
import ./mistake { Mistake }

// `step` is the change of column that goes toward that side.
pub table Side | step: Int {
  left         | -1
  right        | 1
}

// The tips are where the fold meets its two lines. They're in the same column, `top` first.
pub data Fold { top: Spot, bottom: Spot, open_side: Side }

// Finds the folds. No two of them have a tip in the same spot.
pub fn find_all(grid: Grid) -> List<Fold> {
  folds = grid.runs(:down, [:right_bracket]).map(brackets => read_fold(grid, brackets, :left))
    + grid.runs(:down, [:left_bracket]).map(brackets => read_fold(grid, brackets, :right))
  var tips = Set<Spot>()
  for fold in folds {
    for tip in [fold.top, fold.bottom] {
      if not tips.add(tip) { fail Mistake { spot: tip, problem: :crowded_fold } }
    }
  }

  folds
}

fn read_fold(grid: Grid, brackets: Run, open_side: Side) -> Fold {
  for spot in brackets {
    if grid.at(spot.moved(0, -open_side.step)) is :dash | :plus {
      fail Mistake { spot, problem: :line_behind_fold }
    }
  }

  (top, bottom) = (brackets[0], brackets[brackets.size - 1])
  joined = brackets.filter(spot => has_line(grid, spot, open_side))
  if joined == [top, bottom] { return Fold { top, bottom, open_side } }
  if joined.size > 2 {
    fail Mistake { spot: joined[1], problem: :too_many_lines_at_fold }
  }

  // The brackets may also stand between their two lines, and then the tips aren't drawn.
  tips = [top.moved(-1, 0), bottom.moved(1, 0)]
  if joined.is_empty()
      and tips.all(tip => grid.at(tip) == :blank and has_line(grid, tip, open_side)) {
    return Fold { top: tips[0], bottom: tips[1], open_side }
  }

  fail Mistake { spot: top, problem: :unjoined_fold }
}

// Whether a line of cloth runs up to the spot from that side, perhaps through stitches.
fn has_line(grid: Grid, spot: Spot, side: Side) -> Bool {
  var next = spot.moved(0, side.step)
  while grid.at(next) == :bar { next = next.moved(0, side.step) }
  grid.at(next) is :dash | :plus
}
