import ./helpers { at, seam_of }

fn verdicts_in(rows: [Str]) -> List<Verdict> { seam_of(rows).edges.map(edge => edge.verdict) }

test "only the ends that are cut are edges" {
  expect seam_of(["~--)", " --)"]).edges
    == [Edge { strip: 1, side: :left, spot: at(2, 2), verdict: :exposed }]
  expect verdicts_in(["-"]) == [:exposed, :exposed]
  expect verdicts_in(["(-)", "(-)"]).is_empty()
}

test "a hem that's turned twice hides its edge only once it's sewn" {
  expect verdicts_in(["   1", "~--|--)", " (-|- )", " (-|--)"]) == [:enclosed_by_stitch(1)]
  expect verdicts_in(["~-----)", " (--- )", " (----)"]) == [:exposed]
}

test "a hem that's turned once shows its edge" {
  expect verdicts_in(["   1", "~--|--)", "  -|--)"]) == [:exposed]
}

test "a stitch that misses the lowest layer leaves a way in" {
  expect verdicts_in(["   1", "~--|--)", "~--|- )", "~-----)"]) == [:exposed]
}

test "an edge that's covered on both sides is exposed while the layers are open" {
  expect verdicts_in([" 1", "~|-----~", "~|--", "~|-----~"]) == [:exposed]
  expect verdicts_in([" 1    2", "~|----|~", "~|--  |", "~|----|~"]) == [:enclosed_by_stitch(2)]
}

test "an edge against a stitch is on the side that its cloth is" {
  expect verdicts_in(["  1", "~-|--)", "~-|  )", "~-|--)"]) == [:exposed]
  expect verdicts_in(["  1", "~-|--)", "  |- )", "~-|--)"])
    == [:enclosed_by_stitch(1), :enclosed_by_stitch(1)]
}

test "an edge is enclosed by the first stitch that shuts it in" {
  expect verdicts_in([" 1 2", "~|-|--)", "~|-|- )", "~|-|--)"]) == [:enclosed_by_stitch(1)]
  expect verdicts_in([" 2 1", "~|-|--)", "~|-|- )", "~|-|--)"]) == [:enclosed_by_stitch(1)]
  expect verdicts_in([" 7    3", "~|----|~", "~|--  |", "~|----|~"]) == [:enclosed_by_stitch(7)]
}

test "a tube encloses an edge with no stitch" {
  expect verdicts_in(["(---)", "( - )", "(---)"]) == [:enclosed_by_cloth, :enclosed_by_cloth]
}

test "a sideways stitch closes the way between two folds, if it passes through both" {
  belt = ["(-----------)", "( --  1  -- )"]
  expect verdicts_in(belt + ["(   )===(   )", "(---     ---)"])
    == [:enclosed_by_stitch(1), :enclosed_by_stitch(1)]
  expect verdicts_in(belt + [each("(   )== (   )", "(   ) ==(   )"), "(---     ---)"])
    == [:exposed, :exposed]
}

test "a sideways stitch shuts in only what's on the closed side of its row" {
  expect verdicts_in(["(------)", "( -- 1 )", "(======)", "( --   )", "(--~ ~-)"])
    == [:enclosed_by_stitch(1), :enclosed_by_stitch(1), :exposed, :exposed]
}

test "a | that ends just above a = leaves a way in" {
  expect verdicts_in(["  1", "~-|---)", "  | - )", " =====)", " 2  ~-)"]) == [:exposed, :exposed]
}

test "an edge is enclosed by the later of two stitches, of whichever kind" {
  (sideways, other) = each((1, 2), (2, 1))
  expect verdicts_in([
    "  {other}    {sideways}    0",
    "~-|---)=(---|-~",
    "  | --) (-- |",
    "~-|---------|-~",
  ]) == [:enclosed_by_stitch(2), :enclosed_by_stitch(2)]
}
