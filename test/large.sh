#!/bin/sh
# Runs drawings far larger than anyone would type through the built program, $PROGRAM.
set -eu

expect_count() {
  found=$(grep -c -- "$2" out || true)
  [ "$found" = "$1" ] || { echo "expected $1 of '$2', but got $found"; exit 1; }
}

# Prints a drawing, given the awk statements that draw it.
draw() {
  awk '
    function repeat(text, count,    i) { for (i = 0; i < count; i++) printf "%s", text }
    function repeat_as_row(text, count) { repeat(text, count); print "" }

    # One row, from 0, of a piece that is folded to and fro, with `middle` between its two ends.
    function folded_row(row, rows, middle,    left) {
      left = (row == 0 || row == rows - 1) ? " -" : int((row - 1) / 2) % 2 ? " (" : "(-"
      return left middle (int(row / 2) % 2 ? "-)" : ")")
    }

    BEGIN { '"$1"' }'
}

# One piece of 1,000 columns that's folded 999 times, with a stitch through it all.
draw '
  for (i = 0; i < 990; i++) dashes = dashes "-"
  print "    1"
  for (row = 0; row < 1000; row++) print folded_row(row, 1000, "--|" dashes)
' > folded
"$PROGRAM" folded > out
expect_count 1 'A has 999 folds'
expect_count 1 'Passes through 1,000 layers'
expect_count 1 'Catches A 1,000 times'

# 100,000 stitches in a row, with a scrap of cloth shut in between each two.
draw '
  for (i = 1; i <= 100000; i++) printf " %-7d", i
  print ""
  repeat_as_row("-|------", 100000)
  repeat_as_row(" |  --  ", 100000)
  repeat_as_row("-|------", 100000)
' > quilted
timeout 30 "$PROGRAM" quilted > out
expect_count 199998 'is enclosed'
expect_count 6 'is exposed'
expect_count 100000 'No stitch catches'

# One very long row above many short ones, which mustn't cost their product.
draw '
  repeat("-", 50000)
  repeat("\n--", 50000)
' > ragged
timeout 30 "$PROGRAM" ragged > out
expect_count 50001 'No stitch catches'

# 100,000 folded pieces in a row, with a sideways stitch that joins each to the next. They're sewn
# from the right, so the part's first piece changes at every stitch.
draw '
  for (i = 100000; i > 0; i--) printf "       %-7d", i
  print ""
  repeat_as_row("(-----)=======", 100000)
  repeat_as_row("(-- --)       ", 100000)
' > chained
timeout 30 "$PROGRAM" chained > out
expect_count 199999 'at its fold'
expect_count 1 'hold together, once stitch 100000 is sewn'
expect_count 0 'separate parts'

# One sideways stitch that passes through 100,000 tubes, above 2,000 scraps that it misses.
draw '
  printf "(-)1"; repeat_as_row("(-) ", 99999)
  repeat_as_row("(=)=", 100000)
  repeat_as_row("(-) ", 100000)
  repeat_as_row("- ", 2000)
' > threaded
timeout 30 "$PROGRAM" threaded > out
expect_count 1 'Passes through 200,000 layers'
expect_count 1 'The stitches leave 2,001 separate parts'

# 100,000 pieces on one row, each with a name of its own, above 50,000 rows that share one name.
draw '
  repeat("-- ", 100000)
  printf "#:"
  for (i = 0; i < 100000; i++) printf " scrap %d,", i
  repeat("\n-- #: lining", 50000)
' > named
timeout 30 "$PROGRAM" named > out
expect_count 100000 'No stitch catches scrap [0-9]*\.'
expect_count 50000 'No stitch catches [A-Z]* (lining)\.'
expect_count 1 'The edge of scrap 99999 at row 1, column 299999 is exposed'

# One piece that's named on each of its 40,000 rows, first with 500,000 zero-width spaces. Comparing
# the names mustn't cost their product.
draw '
  for (row = 0; row < 40000; row++) {
    printf "%s #: frill", folded_row(row, 40000, "--")
    if (row == 0) repeat("\342\200\213", 500000)
    print ""
  }
' > pasted
timeout 30 "$PROGRAM" pasted > out
expect_count 1 'has 39,999 folds'
