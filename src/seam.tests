import ./helpers { example, refusal, seam_of }
import ./report

// Sums a seam up as the layers of each stitch, the numbers of enclosed and exposed edges, and the
// loose pieces.
fn findings(name: Str) -> (List<Text>, Int, Int, List<Text>) {
  seam = Seam.read(example(name))
  layers = seam.stitches.map(stitch => seam.cloth.pieces_caught_by(stitch).map(letter).join(""))
  exposed = seam.edges.count(edge => edge.verdict == :exposed)
  loose = seam.cloth.loose_pieces(seam.stitches).map(letter)
  (layers, seam.edges.size - exposed, exposed, loose)
}

test "the common seams come out as a sewing manual has them" {
  expect findings("plain") == (["AB"], 0, 2, [])
  expect findings("pressed-open") == (["AB"], 0, 2, [])
  expect findings("taped") == (["AB", "BC", "AC"], 2, 2, [])
  expect findings("french") == (["AB", "AB"], 2, 0, [])
  expect findings("flat-felled") == (["ABAB", "ABAB"], 2, 0, [])
  expect findings("hem") == (["AAA"], 1, 0, [])
  expect findings("bound") == (["AABAA"], 3, 0, [])
  expect findings("piping") == (["ABBD"], 2, 4, ["C"])
  expect findings("faulty-binding") == (["AA"], 0, 3, ["B"])
}

test "the piping example names its pieces" {
  described = report.describe(Seam.read(example("piping")))
  expect described.contains("Catches cushion top once, bias strip twice and cushion side once,")
  expect described.contains("No stitch catches cord.")
}

test "two seams in one file are read as one, so they can't both have a stitch 1" {
  expect refusal(seam_of, [" 1", "-|-", "-|-", "", " 1", "-|-", "-|-"])
    == (5, 2, :repeated_number(1))
  described = report.describe(seam_of([" 1", "-|-", "-|-", "", " 2", "-|-", "-|-"]))
  expect described.contains("The stitches leave 2 separate parts.")
}
