// Compares the program's whole report on random sketches with the slow model's.
import ./helpers { expect_plenty_of_each }
import ./model { expected_report }
import ./named_sketch { with_names }
import ./report
import ./seam { Seam }
import ./sketch { Sketch }

// Returns the report that it compared.
fn compare_with_model(sketch: Sketch) -> Text {
  if sketch.pieces.is_empty() { return "" }
  described = report.describe(Seam.read(sketch.text()))
  expect described == expected_report(sketch)
  described
}

test "any sketch is read as it was drawn" (seed: Int) { _ = compare_with_model(Sketch.of(seed)) }

const usual_findings: List<Text> = [
  "is exposed",
  "is enclosed, once",
  "is enclosed, inside a tube",
  "Just misses",
  "No stitch catches",
  "Passes through no cloth",
  "times",
  "(left end)",
  "hold together",
  "No stitch joins",
  "at its fold",
]

test "the sketches have plenty of each finding" {
  set_time_limit(120s)
  all_said = List.filled_by(1500, seed => compare_with_model(Sketch.of(seed))).join("")
  expect_plenty_of_each(usual_findings, 200, finding => all_said.count(finding))
}

test "large sketches, with deep folds and long stitches, have plenty of each finding" {
  set_time_limit(120s)
  all_said = List.filled_by(100, seed => compare_with_model(Sketch.of(seed, 40, 60))).join("")
  expect_plenty_of_each(usual_findings, 20, finding => all_said.count(finding))
}

test "any sketch with many folds is read as it was drawn" (seed: Int) {
  _ = compare_with_model(Sketch.with_many_folds(seed))
}

test "in sketches with many folds, plenty of sideways stitches join pieces and enclose edges" {
  set_time_limit(120s)
  reports = List.filled_by(2500, seed => compare_with_model(Sketch.with_many_folds(seed)))
    + List.filled_by(30, seed => compare_with_model(Sketch.with_many_folds(seed, 40, 60)))
  all_said = reports.join("")
  sideways = all_said.split_text("\n\n").filter(section => section.contains("at its fold"))
  findings = ["holds them together", "Encloses", "twice", "3 layers"]
  expect_plenty_of_each(findings, 100, finding => sideways.count(text => text.contains(finding)))
}

test "any sketch with names is described by them" (seed: Int, naming_seed: Int) {
  sketch = each(Sketch.of(seed), Sketch.with_many_folds(seed))
  _ = compare_with_model(with_names(sketch, naming_seed))
}

test "in sketches with names, plenty of names stand alone, and plenty keep their letters" {
  set_time_limit(120s)
  all_said = List
    .filled_by(1000, seed => compare_with_model(with_names(Sketch.with_many_folds(seed), seed)))
    .join("")
  findings = [
    "edge of ፊት at",
    "(ፊት) at row",
    "edge of A (B) at",
    "ጀርባ at its fold",
    "catches skirt.",
    "(AND) at row",
    "edge of band andes at",
    "(duble\u{301}) at row",
    "edge of duble\u{301} at",
  ]
  expect_plenty_of_each(findings, 20, finding => all_said.count(finding))
}
