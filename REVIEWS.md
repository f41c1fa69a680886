# Reviews

## 2027-01-07, at 2789e93
**No bug found.**

What I tried, on the built program:
- The 16 given cases, and every drawing in examples/.
- 40,000 random seams that were built from a known answer, with folds, tubes, both kinds of stitch and names. About 37,000 were accepted, and 465 of those had an enclosed edge. Their layers, edges, loose pieces and parts all matched a separate script, which floods a picture of the seam. The refusals that I read were all right. A copy of each seam with up to three slips never caused a panic.
- Half of those seams, with their `#:` notes made ordinary, through the program from before names. The output was the same.
- Names in Amharic, Persian, Sinhala and Arabic, names with tabs, escapes and invisible characters, and names that look like letters or like the report's words.
- A byte order mark, CR LF, a lone CR, UTF-16, an empty file, a file cut short, a folder, closed input and output, and a report fed back in.
- Numbers 0, 007, 2^63 - 1 and 2^63, and stitches and notes at a fold's undrawn tip.
- Some twenty shapes of a million characters, such as 500 nested tubes. None took over 1.3 seconds or 530 MB.

### For the owner to decide
Each of these follows a rule or a limit in NOTES.md or README.md, but could trouble a user.
1. **Names that only look the same aren't told apart.** Name one piece `dublé` with U+00E9, and another with `e` and U+0301. The report says `dublé and dublé hold together`, with no letters. On two rows of one folded piece, the same pair is refused as a second name. A zero-width space, which pasting can bring, also makes a different name, and one by itself gives a piece a name that can't be seen.
2. **A name with "and" in it reads as two pieces.** With pieces named `front and back`, `lining` and `front`, one report says both `front and back and lining hold together` and `No stitch joins front to another piece`.
3. **An Ethiopic colon gives no names, and no warning.** `#፡ ፊት` is an ordinary note, so the piece goes by its letter. And only `፣` parts names, so `#: ፊት፥ ጀርባ` is one name.
4. **A direction mark in a name is printed as `�`** at every mention, as with U+200F before an Arabic name. It's treated as a control character, as in any note.
5. **The two open questions in NOTES.md still need an answer.** Two pieces named `sleeve` are called `A (sleeve)` and `B (sleeve)` throughout, where the ticket asks for the name in place of the letter. A folded piece with `#: front` on one row and `#: facing` on the other is refused.
6. **A name has no limit on its length.** One of 50,000 characters, on a piece with 5,000 stitches, gave a report of 500 MB and took about 1 GB, as README.md says.

## 2027-01-07, at b7bc2c7
**No bug found.** The code is the same as in the review above, so I looked where that one didn't.

What I tried, on the built program:
- About 120,000 drawings, made by editing the examples and a few small drawings at random, again and again, and by flipping and mirroring them. A separate script, which follows README.md and NOTES.md, worked out each whole report, with its wording, letters, near misses, names and marked copy. All 60,000 reports matched byte for byte, and 13,000 of them had an enclosed edge. The other 59,000 drawings were refused by both. I didn't compare which mistake was shown.
- Every Unicode character but line breaks, `#` and the two commas, at the start, middle and end of a name. Only spaces, controls, direction marks and 128 private-use codes (U+10FE80 to U+10FEFF) were changed.
- Some twenty-five drawings typed by hand, such as a box pleat, many of them with a slip that an instructor might make.
- A file reached through a link, a chain of links, a linked folder and a named pipe, and links that dangle or loop. File names in Amharic, in Latin-1 and with a leading dash.
- A drawing typed at a terminal, one that arrives in two halves, and non-blocking pipes whose reader waits 40 seconds.
- Sixteen shapes of about a million characters, such as 200,000 near misses and a number with 999,990 zeros. None took over 1.7 seconds or 530 MB.

### For the owner to decide
The six points above still stand. These also follow a written rule, but could trouble a user.
1. **A missing space can turn a bound edge into another seam, with no warning.** On the left, A is a binding that encloses the edges of two plies. On the right the plies touch the brackets, so they're read as one folded piece, and the binding as two flat ones. That's the settled rule for a fold that's level with two lines. With brackets on all four rows, such a slip is refused.
   ```
        1                1
     ---|----         ---|----
   ~----|--- )      ~----|----)
   ~----|--- )      ~----|----)
     ---|----         ---|----
   ```
2. **A comma or `#` that's meant as part of a name changes it, with no warning.** On the row `~------)=(------~`, `#: front, left` names the second piece `left`. And `#: panel #1` and `#: panel #2` name two pieces `panel`.
3. **A piece named `loose` looks loose when it isn't.** `Pieces` gives it as `A (loose)`, which is how the marked copy labels a piece that no stitch catches.
4. **Two seams in one file are read as one.** If each has a stitch 1, the file is refused. If the numbers run on, two sound seams get `The stitches leave 2 separate parts.`
5. **Ethiopic numerals can't number a stitch.** `፩` is refused, with advice to use "digits" that doesn't say 0 to 9.
6. **README.md's "under half a second" for long lines holds only with few stitches.** 1,000 lines of 1,000 columns, with 249 stitches through them all, took 1.2 seconds and 176 MB.
