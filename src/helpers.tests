import ./grid { Grid, Spot }
import ./mistake { Mistake, Problem }
import ./seam { Seam }

pub fn grid_of(rows: [Str]) -> Grid { Grid.read(rows.join("\n")) }

pub fn seam_of(rows: [Str]) -> Seam { Seam.read(rows.join("\n")) }

pub fn at(row: Int, column: Int) -> Spot { Spot { row, column } }

// Returns the row, the column and the problem for which a drawing is refused.
pub fn refusal(read_drawing: fn() fails Mistake) -> (Int, Int, Problem)? {
  read_drawing() catch mistake {
    return (mistake.spot.row, mistake.spot.column, mistake.problem)
  }

  none
}
