// Folds: columns of brackets, each of which joins the ends of two lines of cloth.
import ./grid { Glyph, Grid, Run, Spot }
import ./mistake { Mistake }

// `step` is the change of column that goes toward that side.
pub table Side | step: Int {
  left         | -1
  right        | 1
}

// The tips are where the fold meets its two lines. They're in the same column, `top` first.
pub data Fold { top: Spot, bottom: Spot, open_side: Side }

spec fn bracket_open_to(side: Side) -> Glyph {
  if side == :left { :right_bracket } else { :left_bracket }
}

pub spec fn Fold.covers(self, spot: Spot) -> Bool {
  spot.column == @top.column and @top.row <= spot.row <= @bottom.row
}

// Whether the fold is one whole column of brackets, either with its tips or between two blank ones.
spec fn Fold.is_drawn(self, grid: Grid) -> Bool {
  (top, bottom, column) = (@top.row, @bottom.row, @top.column)
  bracket = bracket_open_to(@open_side)
  has_tips = grid.glyph(top, column) == bracket
    and grid.glyph(bottom, column) == bracket
    and grid.glyph(top - 1, column) != bracket
    and grid.glyph(bottom + 1, column) != bracket
  hides_tips =
    grid.glyph(top, column) == :blank and grid.glyph(bottom, column) == :blank and top + 1 < bottom
  @bottom.column == column
    and top < bottom
    and (has_tips or hides_tips)
    and every row in top + 1..bottom { grid.glyph(row, column) == bracket }
}

// Whether these are the folds in the drawing, with none left out.
pub spec fn are_drawn(folds: [Fold], grid: Grid) -> Bool {
  (every fold in folds { fold.is_drawn(grid) }) and every spot: Spot {
    if grid.glyph(spot.row, spot.column) is :left_bracket | :right_bracket {
      any fold in folds { fold.covers(spot) }
    }
  }
}

pub spec fn have_own_tips(folds: [Fold]) -> Bool {
  every i in 0..folds.size {
    every j in 0..i {
      (a, b) = (folds[i], folds[j])
      a.top != b.top and a.top != b.bottom and a.bottom != b.top and a.bottom != b.bottom
    }
  }
}

pub fn find_all(grid: Grid) -> List<Fold> {
  claim if succeeds { are_drawn(result, grid) and have_own_tips(result) }

  folds = read_folds(grid, :right_bracket, :left) + read_folds(grid, :left_bracket, :right)
  check_tips(folds)
  folds
}

fn check_tips(folds: [Fold]) {
  claim if succeeds { have_own_tips(folds) }

  var tips = Set<Spot>()
  for done, fold in folds {
    // Each tip so far is in the set, so a shared one would have been refused.
    invariant have_own_tips(folds[..done])
      and every earlier in folds[..done] { tips.has(earlier.top) and tips.has(earlier.bottom) }

    add_tip(edit tips, fold.top)
    add_tip(edit tips, fold.bottom)
  }
}

fn add_tip(edit tips: Set<Spot>, tip: Spot) {
  if not tips.add(tip) { fail Mistake { spot: tip, problem: :crowded_fold } }
}

fn read_folds(grid: Grid, bracket: Glyph, open_side: Side) -> List<Fold> {
  proved require bracket == bracket_open_to(open_side)

  claim if succeeds {
    every fold in result { fold.is_drawn(grid) }
  }

  claim if succeeds {
    every spot: Spot {
      if grid.glyph(spot.row, spot.column) == bracket {
        any fold in result { fold.covers(spot) }
      }
    }
  }

  grid.runs(:down, [bracket]).map(brackets => read_fold(grid, brackets, open_side))
}

fn read_fold(grid: Grid, brackets: Run, open_side: Side) -> Fold {
  proved require grid.is_run(:down, [bracket_open_to(open_side)], brackets)

  claim if succeeds {
    result.is_drawn(grid) and every spot in brackets { result.covers(spot) }
  }

  for spot in brackets {
    if grid.at(spot.moved(0, -open_side.step)) is :dash | :plus {
      fail Mistake { spot, problem: :line_behind_fold }
    }
  }

  (top, bottom) = (brackets[0], brackets[brackets.size - 1])
  prove every row in top.row..=bottom.row {
    brackets[row - top.row].row == row and grid.glyph(row, top.column) == bracket_open_to(open_side)
  }

  joined = brackets.filter(spot => has_line(grid, spot, open_side))
  if joined == [top, bottom] { return Fold { top, bottom, open_side } }
  if joined.size > 2 {
    fail Mistake { spot: joined[1], problem: :too_many_lines_at_fold }
  }

  // The brackets may also stand between their two lines, and then the tips aren't drawn.
  tips = [top.moved(-1, 0), bottom.moved(1, 0)]
  if joined.is_empty()
      and tips.all(tip => grid.at(tip) == :blank and has_line(grid, tip, open_side)) {
    return Fold { top: tips[0], bottom: tips[1], open_side }
  }

  fail Mistake { spot: top, problem: :unjoined_fold }
}

// Whether a line of cloth runs up to the spot from that side, perhaps through stitches.
fn has_line(grid: Grid, spot: Spot, side: Side) -> Bool {
  var next = spot.moved(0, side.step)
  while grid.at(next) == :bar { next = next.moved(0, side.step) }
  grid.at(next) is :dash | :plus
}
