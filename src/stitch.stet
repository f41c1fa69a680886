// Stitches: numbered columns of bars. They're sewn in the order of their numbers.
import ./grid { Grid, Run, Spot }
import ./mistake { Mistake }

// The needle goes through every row from `top` to `bottom`.
pub data Stitch { number: Int, column: Int, top: Int, bottom: Int }

// Finds the stitches, in the order that they're sewn.
pub fn find_all(grid: Grid) -> List<Stitch> {
  lines = grid.runs(:down, [:bar, :plus])
  var line_at = Map<Spot, Size>()
  for index, line in lines {
    for spot in line { line_at[spot] = index }
  }

  var number_of = Map<Size, Int>(), used = Set<Int>()
  for digits in grid.runs(:across, [:digit]) {
    number = read_number(grid, digits)
    line = numbered_line(line_at, digits)
    if number_of.has(line) { fail Mistake { spot: digits[0], problem: :second_number } }
    if not used.add(number) {
      fail Mistake { spot: digits[0], problem: :repeated_number(number) }
    }

    number_of[line] = number
  }

  var stitches = List<Stitch>()
  for index, line in lines {
    (top, bottom) = (line[0], line[line.size - 1])
    number = number_of.get(index) else fail Mistake { spot: top, problem: :unnumbered_stitch }
    stitches.push(Stitch { number, column: top.column, top: top.row, bottom: bottom.row })
  }

  stitches.sorted_by(stitch => stitch.number)
}

fn read_number(grid: Grid, digits: Run) -> Int {
  (first, last) = (digits[0], digits[digits.size - 1])

  // Whoever types ---1--- means unbroken cloth, but it would be read as two cut edges.
  if grid.at(first.moved(0, -1)) == :dash or grid.at(last.moved(0, 1)) == :dash {
    fail Mistake { spot: first, problem: :number_on_cloth }
  }

  text = grid.rows[first.row - 1].drawn[first.column - 1..last.column]
  text.to_int() else fail Mistake { spot: first, problem: :number_too_large }
}

// A number belongs to the stitch just below it, or if there's none, to the one just above it.
fn numbered_line(line_at: Map<Spot, Size>, digits: Run) -> Size {
  for rows in [1, -1] {
    touched = digits.filter_map(digit => line_at.get(digit.moved(rows, 0)))
    if touched is [line] { return line }
    if touched.size > 1 { fail Mistake { spot: digits[0], problem: :shared_number } }
  }

  fail Mistake { spot: digits[0], problem: :stray_number }
}
