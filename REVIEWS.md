# Reviews

## 2027-01-07, at 2789e93
**No bug found.**

What I tried, on the built program:
- The 16 given cases, and every drawing in examples/.
- 40,000 random seams that were built from a known answer, with folds, tubes, both kinds of stitch and names. About 37,000 were accepted, and 465 of those had an enclosed edge. Their layers, edges, loose pieces and parts all matched a separate script, which floods a picture of the seam. The refusals that I read were all right. A copy of each seam with up to three slips never caused a panic.
- Half of those seams, with their `#:` notes made ordinary, through the program from before names. The output was the same.
- Names in Amharic, Persian, Sinhala and Arabic, names with tabs, escapes and invisible characters, and names that look like letters or like the report's words.
- A byte order mark, CR LF, a lone CR, UTF-16, an empty file, a file cut short, a folder, closed input and output, and a report fed back in.
- Numbers 0, 007, 2^63 - 1 and 2^63, and stitches and notes at a fold's undrawn tip.
- Some twenty shapes of a million characters, such as 500 nested tubes. None took over 1.3 seconds or 530 MB.

### For the owner to decide
Each of these follows a rule or a limit in NOTES.md or README.md, but could trouble a user.
1. **Names that only look the same aren't told apart.** Name one piece `dublé` with U+00E9, and another with `e` and U+0301. The report says `dublé and dublé hold together`, with no letters. On two rows of one folded piece, the same pair is refused as a second name. A zero-width space, which pasting can bring, also makes a different name, and one by itself gives a piece a name that can't be seen.
2. **A name with "and" in it reads as two pieces.** With pieces named `front and back`, `lining` and `front`, one report says both `front and back and lining hold together` and `No stitch joins front to another piece`.
3. **An Ethiopic colon gives no names, and no warning.** `#፡ ፊት` is an ordinary note, so the piece goes by its letter. And only `፣` parts names, so `#: ፊት፥ ጀርባ` is one name.
4. **A direction mark in a name is printed as `�`** at every mention, as with U+200F before an Arabic name. It's treated as a control character, as in any note.
5. **The two open questions in NOTES.md still need an answer.** Two pieces named `sleeve` are called `A (sleeve)` and `B (sleeve)` throughout, where the ticket asks for the name in place of the letter. A folded piece with `#: front` on one row and `#: facing` on the other is refused.
6. **A name has no limit on its length.** One of 50,000 characters, on a piece with 5,000 stitches, gave a report of 500 MB and took about 1 GB, as README.md says.
