import ./grid { Grid, Spot }
import ./mistake { Mistake, Problem }
import ./seam { NoCloth, Seam }

pub fn grid_of(rows: [Str]) -> Grid { Grid.read(rows.join("\n")) }

pub fn seam_of(rows: [Str]) -> Seam { Seam.read(rows.join("\n")) }

pub fn at(row: Int, column: Int) -> Spot { Spot { row, column } }

// Returns the row, the column and the problem for which `read_rows` refuses a drawing.
pub fn refusal<T>(
  read_rows: fn([Str]) -> T fails Mistake | NoCloth,
  rows: [Str],
) -> (Int, Int, Problem)? {
  _ = read_rows(rows) catch Mistake(mistake) {
    return (mistake.spot.row, mistake.spot.column, mistake.problem)
  }

  none
}

const examples = embed "../examples/"

// Returns one of the drawings that come with the program.
pub fn example(name: Str) -> Text {
  found = examples.first_where(file => file.0 == "{name}.txt") else panic("no such example")
  found.1.utf8_lossy()
}

pub fn example_texts() -> List<Text> { examples.map(file => file.1.utf8_lossy()) }

// A comparison shows nothing about a finding that no drawing has. So this expects each of them to
// come up more often than `too_few`, and shows those that don't.
pub fn expect_plenty_of_each(findings: [Str], too_few: Int, count: fn(Str) -> Int) {
  expect findings.filter(finding => count(finding) <= too_few) == []
}
