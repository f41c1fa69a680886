// Stitches: numbered columns of bars. They're sewn in the order of their numbers.
import ./grid { Grid, Run, Spot, is_read_before }
import ./mistake { Mistake }

// The needle goes through every spot from `first` to `last`.
pub data Stitch { number: Int, first: Spot, last: Spot }

pub spec fn Stitch.covers(self, spot: Spot) -> Bool {
  @first.row <= spot.row <= @last.row and @first.column <= spot.column <= @last.column
}

// Lists the spots that the needle goes through, in reading order.
pub fn Stitch.spots(self) -> List<Spot> {
  claim every spot: Spot { result.has(spot) == @covers(spot) }
  claim every i in 0..result.size {
    every j in 0..i { is_read_before(result[j], result[i]) }
  }

  var spots = List<Spot>()
  for row in @first.row..@last.row + 1 {
    for column in @first.column..@last.column + 1 { spots.push(Spot { row, column }) }
  }

  spots
}

spec fn is_needle(grid: Grid, row: Int, column: Int) -> Bool {
  grid.glyph(row, column) is :bar | :plus
}

// Whether the stitch is one whole, unbroken column of | and +.
spec fn Stitch.is_drawn(self, grid: Grid) -> Bool {
  (top, bottom, column) = (@first.row, @last.row, @first.column)
  top <= bottom
    and @last.column == column
    and (every row in top..=bottom { is_needle(grid, row, column) })
    and not is_needle(grid, top - 1, column)
    and not is_needle(grid, bottom + 1, column)
}

// Whether these are the stitches in the drawing, with none left out and none read twice.
pub spec fn are_drawn(stitches: [Stitch], grid: Grid) -> Bool {
  (every stitch in stitches { stitch.is_drawn(grid) })
    and (every spot: Spot {
      if is_needle(grid, spot.row, spot.column) {
        any stitch in stitches { stitch.covers(spot) }
      }
    })
    and every i, a in stitches {
      every j, b in stitches { i == j or a.first != b.first }
    }
}

pub spec fn are_in_order(stitches: [Stitch]) -> Bool {
  every i in 0..stitches.size {
    every j in 0..i { stitches[j].number < stitches[i].number }
  }
}

// Finds the stitches, in the order that they're sewn.
pub fn find_all(grid: Grid) -> List<Stitch> {
  claim if succeeds { are_drawn(result, grid) and are_in_order(result) }

  lines = grid.runs(:down, [:bar, :plus])
  number_of = read_numbers(grid, lines)
  var stitches = List<Stitch>()
  for index, line in lines {
    invariant stitches.size == index
    invariant every i, stitch in stitches {
      number_of.get(i) == stitch.number and stitch.is_along(lines[i])
    }

    (first, last) = (line[0], line[line.size - 1])
    number = number_of.get(index) else fail Mistake { spot: first, problem: :unnumbered_stitch }
    stitches.push(Stitch { number, first, last })
  }

  prove every i, stitch in stitches {
    stitch.is_drawn(grid) and every spot in lines[i] { stitch.covers(spot) }
  } by {
    is_drawn_along(grid, stitch, lines[i])
  }

  stitches.sorted_by(stitch => stitch.number)
}

spec fn Stitch.is_along(self, line: [Spot]) -> Bool {
  line.size > 0 and @first == line[0] and @last == line[line.size - 1]
}

proof fn is_drawn_along(grid: Grid, stitch: Stitch, line: [Spot]) {
  require grid.is_run(:down, [:bar, :plus], line), stitch.is_along(line)

  claim stitch.is_drawn(grid) and every spot in line { stitch.covers(spot) }

  prove every row in stitch.first.row..=stitch.last.row {
    line[row - stitch.first.row].row == row and is_needle(grid, row, stitch.first.column)
  }
}

// Returns the number of each line that has one, by its position in the list.
fn read_numbers(grid: Grid, lines: [Run]) -> Map<Size, Int> {
  claim if succeeds { are_distinct(result) }

  var line_at = Map<Spot, Size>()
  for index, line in lines {
    for spot in line { line_at[spot] = index }
  }

  var number_of = Map<Size, Int>(), used = Set<Int>()
  for digits in grid.runs(:across, [:digit]) {
    invariant are_distinct(number_of) and every _, number in number_of { used.has(number) }

    number = read_number(grid, digits)
    line = numbered_line(line_at, digits)
    if number_of.has(line) { fail Mistake { spot: digits[0], problem: :second_number } }
    if not used.add(number) {
      fail Mistake { spot: digits[0], problem: :repeated_number(number) }
    }

    number_of[line] = number
  }

  number_of
}

spec fn are_distinct(number_of: Map<Size, Int>) -> Bool {
  every a, first in number_of {
    every b, second in number_of { a == b or first != second }
  }
}

fn read_number(grid: Grid, digits: Run) -> Int {
  (first, last) = (digits[0], digits[digits.size - 1])

  // Whoever types ---1--- means unbroken cloth, but it would be read as two cut edges.
  if grid.at(first.moved(0, -1)) == :dash or grid.at(last.moved(0, 1)) == :dash {
    fail Mistake { spot: first, problem: :number_on_cloth }
  }

  text = grid.rows[first.row - 1].drawn[first.column - 1..last.column]
  text.to_int() else fail Mistake { spot: first, problem: :number_too_large }
}

// A number belongs to the stitch just below it, or if there's none, to the one just above it.
fn numbered_line(line_at: Map<Spot, Size>, digits: Run) -> Size {
  for rows in [1, -1] {
    touched = digits.filter_map(digit => line_at.get(digit.moved(rows, 0)))
    if touched is [line] { return line }
    if touched.size > 1 { fail Mistake { spot: digits[0], problem: :shared_number } }
  }

  fail Mistake { spot: digits[0], problem: :stray_number }
}

// Gives the stitch's number for each spot that a needle goes through.
pub fn numbers_by_spot(stitches: [Stitch]) -> Map<Spot, Int> {
  claim every spot: Spot {
    result.has(spot) == any stitch in stitches { stitch.covers(spot) }
  }

  claim every spot, number in result {
    any stitch in stitches { stitch.number == number and stitch.covers(spot) }
  }

  var number_at = Map<Spot, Int>()
  for stitch in stitches { add_spots(edit number_at, stitch) }
  number_at
}

fn add_spots(edit number_at: Map<Spot, Int>, stitch: Stitch) {
  claim every spot: Spot {
    number_at.get(spot)
      == if stitch.covers(spot) { stitch.number } else { (old number_at).get(spot) }
  }

  for spot in stitch.spots() { number_at[spot] = stitch.number }
}
