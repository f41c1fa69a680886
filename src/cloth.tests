import ./helpers { seam_of }

// For each stitch, the piece of each layer.
fn layers_in(rows: [Str]) -> List<List<Piece>> {
  seam = seam_of(rows)
  seam.stitches.map(stitch => seam.cloth.pieces_caught_by(stitch))
}

fn loose_in(rows: [Str]) -> List<Piece> {
  seam = seam_of(rows)
  seam.cloth.loose_pieces(seam.stitches).keys().sorted()
}

test "each passage through a folded piece is a layer" {
  expect layers_in(["  1", "--|--)", "(-|- )", "(-|--)"]) == [[0, 0, 0]]
}

test "a stitch takes no layer that it stops short of, or that ends against it" {
  expect layers_in([" 1", "-|-", "---"]) == [[0]]
  expect layers_in([" 1", "-|-", "-|", " |-", "-|-"]) == [[0, 3]]
}

test "a stitch right beside a fold takes both of its layers" {
  expect layers_in([" 1", "-|)", "-|)"]) == [[0, 0]]
}

test "one passage anywhere along a piece catches it" {
  expect loose_in([" 1", "-|-)", "---)"]).is_empty()
}

test "a piece is loose if the stitches miss it, even when they shut it in" {
  expect loose_in([" 1", "-|---)", " | - )", "-|---)"]) == [1]
  expect loose_in(["--", "--"]) == [0, 1]
}

test "a sideways stitch takes each fold in its run, on any of its rows and from either side" {
  expect layers_in(["   1", "--)=(--", "--) (--"]) == [[0, 1]]
  expect layers_in(["--) (--", "--)=(--", "   1"]) == [[0, 1]]
  expect layers_in(["(---)", "( 1 )", "(===)", "(---)"]) == [[0, 0]]
  expect layers_in(["---- 1", "--) )=", "--) )", "----"]) == [[0]]
  expect layers_in(["----)", "---))", " 1 ))", " ==))", "---))", "----)"]) == [[1, 0]]
}

test "a sideways stitch takes no fold beyond a space, no undrawn tip, and no line above or below" {
  expect layers_in(["    1", "--) = (--", "--)   (--"]) == [[]]
  expect layers_in(["   1", "-- =", "  )", "--"]) == [[]]
  expect layers_in(["-------", "=======", "-- 1 --"]) == [[]]
}

test "a piece that only a sideways stitch catches isn't loose" {
  expect loose_in(["   1", "--)= (--", "--)  (--"]) == [1]
}
