// Stitches: numbered columns of bars, and sideways ones of = and brackets. They're sewn in the
// order of their numbers.
import ./grid { Direction, Grid, Run, Spot, is_read_before }
import ./mistake { Mistake }

// The needle goes through every spot from `first` to `last`.
pub data Stitch { number: Int, direction: Direction, first: Spot, last: Spot }

pub spec fn Stitch.covers(self, spot: Spot) -> Bool {
  @first.row <= spot.row <= @last.row and @first.column <= spot.column <= @last.column
}

// Lists the spots that the needle goes through, in reading order.
pub fn Stitch.spots(self) -> List<Spot> {
  claim every spot: Spot { result.has(spot) == @covers(spot) }
  claim every i in 0..result.size {
    every j in 0..i { is_read_before(result[j], result[i]) }
  }

  var spots = List<Spot>()
  for row in @first.row..@last.row + 1 {
    for column in @first.column..@last.column + 1 { spots.push(Spot { row, column }) }
  }

  spots
}

spec fn is_needle(grid: Grid, row: Int, column: Int) -> Bool {
  grid.glyph(row, column) is :bar | :plus
}

spec fn is_sideways_needle(grid: Grid, row: Int, column: Int) -> Bool {
  grid.glyph(row, column) is :equals | :left_bracket | :right_bracket
}

spec fn Stitch.is_drawn(self, grid: Grid) -> Bool {
  match @direction {
    :down => @is_drawn_down(grid)
    :across => @is_drawn_across(grid)
  }
}

// Whether the stitch is one whole, unbroken column of | and +.
spec fn Stitch.is_drawn_down(self, grid: Grid) -> Bool {
  (top, bottom, column) = (@first.row, @last.row, @first.column)
  top <= bottom
    and @last.column == column
    and (every row in top..=bottom { is_needle(grid, row, column) })
    and not is_needle(grid, top - 1, column)
    and not is_needle(grid, bottom + 1, column)
}

// Whether the stitch is one whole, unbroken run of = and brackets, with at least one =.
spec fn Stitch.is_drawn_across(self, grid: Grid) -> Bool {
  (left, right, row) = (@first.column, @last.column, @first.row)
  @last.row == row
    and (every column in left..=right { is_sideways_needle(grid, row, column) })
    and (any column in left..=right { grid.glyph(row, column) == :equals })
    and not is_sideways_needle(grid, row, left - 1)
    and not is_sideways_needle(grid, row, right + 1)
}

// Whether these are the stitches in the drawing, with none left out and none read twice.
pub spec fn are_drawn(stitches: [Stitch], grid: Grid) -> Bool {
  (every stitch in stitches { stitch.is_drawn(grid) })
    and (every spot: Spot {
      if grid.glyph(spot.row, spot.column) is :bar | :plus | :equals {
        any stitch in stitches { stitch.covers(spot) }
      }
    })
    and every i, a in stitches {
      every j, b in stitches { i == j or a.first != b.first }
    }
}

pub spec fn are_in_order(stitches: [Stitch]) -> Bool {
  every i in 0..stitches.size {
    every j in 0..i { stitches[j].number < stitches[i].number }
  }
}

// The stitches that are in once number `last` is sewn.
pub spec fn sewn_by(stitches: [Stitch], last: Int) -> [Stitch] {
  stitches.filter(stitch => stitch.number <= last)
}

// A = that touches a line would leave a false edge or a broken fold, so this is checked before
// those are read.
pub fn check_equals_signs(grid: Grid) {
  for spot in grid.spots_with([:equals]) {
    if [-1, 1].any(side => grid.at(spot.moved(0, side)) is :dash | :plus | :bar | :tilde) {
      fail Mistake { spot, problem: :equals_on_line }
    }
  }
}

// Finds the stitches, in the order that they're sewn.
pub fn find_all(grid: Grid) -> List<Stitch> {
  claim if succeeds { are_drawn(result, grid) and are_in_order(result) }

  tracks = find_tracks(grid)
  number_of = read_numbers(grid, tracks)
  var stitches = List<Stitch>()
  for index, track in tracks {
    invariant stitches.size == index
    invariant every i, stitch in stitches {
      number_of.get(i) == stitch.number and stitch.is_along(tracks[i])
    }

    number = number_of.get(index) else fail missing_number(grid, track)
    (first, last) = (track.spots[0], track.spots[track.spots.size - 1])
    stitches.push(Stitch { number, direction: track.direction, first, last })
  }

  prove every i, stitch in stitches {
    stitch.is_drawn(grid) and every spot in tracks[i].spots { stitch.covers(spot) }
  } by {
    is_drawn_along(grid, stitch, tracks[i])
  }

  stitches.sorted_by(stitch => stitch.number)
}

// Where a needle goes: a stitch before its number is known.
data Track { direction: Direction, spots: Run }

spec fn Track.is_drawn(self, grid: Grid) -> Bool {
  match @direction {
    :down => grid.is_run(:down, [:bar, :plus], @spots)
    :across => grid.is_run(:across, [:equals, :left_bracket, :right_bracket], @spots)
      and any spot in @spots { grid.glyph(spot.row, spot.column) == :equals }
  }
}

fn find_tracks(grid: Grid) -> List<Track> {
  claim every track in result { track.is_drawn(grid) }
  claim every spot: Spot {
    if grid.glyph(spot.row, spot.column) is :bar | :plus | :equals {
      any track in result { track.spots.has(spot) }
    }
  }

  claim every i in 0..result.size {
    every j in 0..i { result[j].spots[0] != result[i].spots[0] }
  }

  downward_tracks(grid) + sideways_tracks(grid)
}

// Whether the tracks are drawn in that direction, and come in reading order.
spec fn are_tracks(tracks: [Track], grid: Grid, direction: Direction) -> Bool {
  (every track in tracks { track.direction == direction and track.is_drawn(grid) })
    and every i in 0..tracks.size {
      every j in 0..i { is_read_before(tracks[j].spots[0], tracks[i].spots[0]) }
    }
}

fn downward_tracks(grid: Grid) -> List<Track> {
  claim are_tracks(result, grid, :down)
  claim every spot: Spot {
    if is_needle(grid, spot.row, spot.column) {
      any track in result { track.spots.has(spot) }
    }
  }

  grid.runs(:down, [:bar, :plus]).map(spots => Track { direction: :down, spots })
}

fn sideways_tracks(grid: Grid) -> List<Track> {
  claim are_tracks(result, grid, :across)
  claim every spot: Spot {
    if grid.glyph(spot.row, spot.column) == :equals {
      any track in result { track.spots.has(spot) }
    }
  }

  grid.runs(:across, [:equals, :left_bracket, :right_bracket])
    .filter(spots => spots.any(spot => grid.at(spot) == :equals))
    .map(spots => Track { direction: :across, spots })
}

spec fn Stitch.is_along(self, track: Track) -> Bool {
  @direction == track.direction
    and @first == track.spots[0]
    and @last == track.spots[track.spots.size - 1]
}

proof fn is_drawn_along(grid: Grid, stitch: Stitch, track: Track) {
  require track.is_drawn(grid), stitch.is_along(track)

  claim stitch.is_drawn(grid) and every spot in track.spots { stitch.covers(spot) }

  (first, last) = (stitch.first, stitch.last)
  if track.direction == :down {
    prove every row in first.row..=last.row {
      track.spots[row - first.row].row == row and is_needle(grid, row, first.column)
    }
  } else {
    prove every column in first.column..=last.column {
      track.spots[column - first.column].column == column
        and is_sideways_needle(grid, first.row, column)
    }
  }
}

// A bracket is cloth as well as thread, so a number above or below one isn't the stitch's.
fn Track.spots_for_number(self, grid: Grid) -> List<Spot> {
  @spots.filter(spot => grid.at(spot) is :bar | :plus | :equals)
}

fn missing_number(grid: Grid, track: Track) -> Mistake {
  spot = track.spots_for_number(grid)[0]
  match track.direction {
    :down => Mistake { spot, problem: :unnumbered_stitch }
    :across => Mistake { spot, problem: :unnumbered_sideways_stitch }
  }
}

// Returns the number of each track that has one, by its position in the list.
fn read_numbers(grid: Grid, tracks: [Track]) -> Map<Size, Int> {
  claim if succeeds { are_distinct(result) }

  var track_at = Map<Spot, Size>()
  for index, track in tracks {
    for spot in track.spots_for_number(grid) { track_at[spot] = index }
  }

  var number_of = Map<Size, Int>(), used = Set<Int>()
  for digits in grid.runs(:across, [:digit]) {
    invariant are_distinct(number_of) and every _, number in number_of { used.has(number) }

    number = read_number(grid, digits)
    track = numbered_track(track_at, digits)
    if number_of.has(track) { fail Mistake { spot: digits[0], problem: :second_number } }
    if not used.add(number) {
      fail Mistake { spot: digits[0], problem: :repeated_number(number) }
    }

    number_of[track] = number
  }

  number_of
}

spec fn are_distinct(number_of: Map<Size, Int>) -> Bool {
  every a, first in number_of {
    every b, second in number_of { a == b or first != second }
  }
}

fn read_number(grid: Grid, digits: Run) -> Int {
  (first, last) = (digits[0], digits[digits.size - 1])

  // Whoever types ---1--- means unbroken cloth, but it would be read as two cut edges.
  if grid.at(first.moved(0, -1)) == :dash or grid.at(last.moved(0, 1)) == :dash {
    fail Mistake { spot: first, problem: :number_on_cloth }
  }

  text = grid.rows[first.row - 1].drawn[first.column - 1..last.column]
  text.to_int() else fail Mistake { spot: first, problem: :number_too_large }
}

// A number belongs to the stitch just below it, or if there's none, to the one just above it.
fn numbered_track(track_at: Map<Spot, Size>, digits: Run) -> Size {
  for rows in [1, -1] {
    var touched = digits.filter_map(digit => track_at.get(digit.moved(rows, 0)))
    touched.dedup()
    if touched is [track] { return track }
    if touched.size > 1 { fail Mistake { spot: digits[0], problem: :shared_number } }
  }

  fail Mistake { spot: digits[0], problem: :stray_number }
}

// Gives the stitch's number for each spot that a needle goes through.
pub fn numbers_by_spot(stitches: [Stitch]) -> Map<Spot, Int> {
  claim every spot: Spot {
    result.has(spot) == any stitch in stitches { stitch.covers(spot) }
  }

  claim every spot, number in result {
    any stitch in stitches { stitch.number == number and stitch.covers(spot) }
  }

  var number_at = Map<Spot, Int>()
  for stitch in stitches { add_spots(edit number_at, stitch) }
  number_at
}

fn add_spots(edit number_at: Map<Spot, Int>, stitch: Stitch) {
  claim every spot: Spot {
    number_at.get(spot)
      == if stitch.covers(spot) { stitch.number } else { (old number_at).get(spot) }
  }

  spots = stitch.spots()
  for done, next in spots {
    invariant every spot: Spot {
      number_at.get(spot)
        == if spots[..done].has(spot) { stitch.number } else { (old number_at).get(spot) }
    }

    number_at[next] = stitch.number
  }
}
