# seam

`seam` is a command for people who teach or learn sewing. An instructor types a seam as it looks from the side, with dashes for cloth, brackets for folds and numbered bars for stitches. The command then tells a trainee which layers each stitch catches, which cut edges show, which pieces no stitch holds, and whether the seam holds together.

## How to run it
Build the program, and give it a drawing. With no file, or with `-`, it reads the drawing from standard input.

```sh
stet build
tmp/main examples/hem.txt
```

That drawing is a hem:

```
# Hem, turned twice
          1
~---------|-------)
       (--|----   )
       (--|-------)
```

This is its report:

```
Marked copy
  1  # Hem, turned twice
  2            1
  3  ~---------+-------)   A
  4         (--+---o   )   A
  5         (--+-------)   A

Key
  + needle through cloth   x exposed edge   o enclosed edge
  The letters name the lines of cloth on their row, from left to right.

Pieces
  A has 2 folds, and lies on rows 3, 4 and 5.

Stitch 1
  Passes through 3 layers:
    A on row 3
    A on row 4
    A on row 5
  Catches A 3 times, and no other piece.
  Encloses the edge of A at row 4, column 15.

Cut edges
  The edge of A at row 4, column 15 is enclosed, once stitch 1 is sewn.

Loose pieces
  None. Every piece is caught by a stitch.
```

The folder examples/ also has plain, pressed-open, taped, French, flat-felled, bound and piped seams, and a binding that has gone wrong.

## How to draw
Use plain text in a font of fixed width, with spaces and no tabs.

| Type | For |
|-|-|
| `-----` | Cloth. A space parts two lines. An end that has no fold and no `~` is a cut edge. |
| `~----` | Cloth that carries on into the garment, so that this end is no cut edge. |
| `(` or `)` | A fold. A column of brackets joins the two lines on its open side. |
| `\|` | A stitch. Draw it unbroken, through every line that it catches. You may type `+` where it crosses one, and have to if the line would have no `-` left, as in `(+~`. |
| `=` | A sideways stitch. It passes through every bracket in its unbroken run of `=` and brackets. A `=` may not have `-`, `+`, `\|` or `~` next to it on its row. |
| `1`, `2` … | A stitch's number, in the digits 0 to 9, just above or below it, or any `=` of it. Stitches of both kinds are sewn in this order. |
| `#` | A note, in any language, to the end of the row. |
| `#:` or `#፡` | A note that names the lines of cloth on its row, from left to right. Part the names with `,`, `፣` or `፥`. A second `#` begins an ordinary note. |

### Folds
A fold's brackets may be level with its lines, as on the left, or between them, as in the middle. Leave a space after an edge that's tucked into a fold, as on the right.

```
-----)     -----      -----)
-----)          )     ---  )
           -----      -----)
```

### Stitches
A stitch catches a line only if there's cloth on both sides of it, as in `--|--` or `--|)`.

A seam that's pressed open is joined by a sideways stitch, and each fold that it passes through is one layer. Its thread shuts edges in as a `|` does. In the marked copy, on the right, those brackets become `}` and `{`.

```
        1                     1
~------)=(------~     ~------}={------~
   ----) (----           x---) (---x
```

### Names
Pieces go by letters, unless you name them. A name may be in any language, and have spaces in it.

```
        1
~------)=(------~   #: front, back   # pressed open
   ----) (----
```

The marked copy keeps its letters, and `Pieces` gives both, as in `A (front)`. From then on the report uses the names: `Catches front once and back once, and holds them together.`

- One name is enough for a folded piece, on any of its rows. You may repeat it, but a different name for the same piece is a mistake.
- You may give fewer names than lines, or leave a place empty, as in `#: , back`. A name with no line to go with it is a mistake.
- If a name is also another piece's name or letter, the report keeps the letter with it, as in `B (lining)`, so that the two can be told apart. It does the same if a name has the word `and` in it, as in `A (front and facing)`, so that it doesn't read as two pieces.
- Names that differ only in invisible characters, in the kind or number of spaces between their words, or in how an accented letter was typed are the same name. Nothing else makes them the same: `Tape` isn't `tape`, and letters of different scripts differ, however alike they look.
- A name is printed as it's first typed for its piece, but without any direction marks that were pasted with it. The marked copy shows those as `�`.

## How to read the report
The report begins with a marked copy of your drawing, and a key to its marks. It then lists the pieces, and takes the stitches in the order that they're sewn. Each passage of a stitch through cloth is one layer, so a folded piece may be caught more than once.

`Cut edges` says whether each edge is enclosed or exposed. An edge is enclosed only if every way to it from the outside crosses cloth or a stitch. Layers that merely lie on each other don't enclose anything. `Loose pieces` lists the pieces that no stitch catches.

With two or more pieces, the report ends by saying which of them a chain of stitches joins, and which stitch completes it. Being shut in, as a piping cord is, joins nothing.

```
Holding together
  A and B hold together, once stitch 1 is sewn.
```

## Exit codes
| Code | Meaning |
|-|-|
| 0 | The report was written, whatever it found. |
| 1 | The drawing has a mistake, which is pointed out by row and column, or it has no cloth. |
| 2 | An option is wrong, or the input can't be read. |
| 3 | The report couldn't be written. |
| 141 | Whatever reads the report stopped early, as `\| head` does. |

## Limits
- A file holds one seam. If you draw two, they're read as one.
- A name can't have a comma or `#` in it. A comma begins the next name, as `፣` and `፥` do, and a `#` begins an ordinary note.
- A space or an invisible mark between `#` and `:` makes an ordinary note, so it names nothing.
- In a name, `&` and `እና` don't count as the word `and`, so they don't make a piece keep its letter.
- Plies that touch a binding's short column of brackets are read as one folded piece, since a fold that's level with two lines always joins those two. On the left is a binding round two plies. On the right the spaces are missing, so it's read as a folded piece between two flat ones.

```
     1                1
  ---|----         ---|----
~----|--- )      ~----|----)
~----|--- )      ~----|----)
  ---|----         ---|----
```

## Time and memory
Time and memory grow in step with the drawing. One of a million characters takes under half a second and about 100 MB if its lines are long and its stitches few. If it's all single dashes, it takes up to about 4 seconds and 600 MB.

The exception is a very long name, since it's printed at every mention of its piece. One of 50,000 characters, on a piece with 5,000 stitches, makes a report of 500 MB and takes about 1 GB.

## What's proved
The proofs start from the drawing's text. They stop at the findings and the marks, before those are put into words. All of this is proved for any drawing that's accepted.

### Reading the drawing
- Every row is read whole, and its note is all that comes from its first `#` on.
- Every `-` and `+` is on a line of cloth. Each line has one of them in it, has no gap, and is found just once.
- An end is called cut only if it doesn't run on into more cloth, a `~`, or the tip of a fold that opens toward it.
- Each fold is a whole column of brackets, and none is left out.
- Each stitch is a whole column of `|` and `+`, or a whole run of `=` and brackets with a `=` in it. None is left out.
- Stitches come in the order of their numbers, and no two have the same one.

### Pieces and layers
- Two lines are one piece exactly when a chain of folds joins them.
- A `|` stitch's layers are exactly the lines that it passes through, each counted once, from the top.
- A sideways stitch has one layer for each bracket in its run and no others, from the left. Each is a layer of the piece whose lines that fold joins.
- A piece is found to be loose exactly when no stitch passes through any of its lines or folds.

### Cut edges
- Every cut end of a line is listed as an edge, once, and nothing else is.
- An edge is found to be enclosed exactly when cloth and stitches wall it in. No route from the outside then reaches any side of it without crossing one of them.
- The stitch that's found to enclose an edge is the first after whose sewing it's shut in.
- An edge is found to be inside a tube exactly when cloth alone shuts it in.
- An edge is found to be just missed exactly when a `|` stitch goes by in the next column beyond it, and that's the stitch that's named.

### Holding together
- Two pieces are found to hold together exactly when a chain of stitches joins them.
- The stitch that's named is the first after whose sewing all the pieces of their part are joined. From then on, none of them can come away.
- Only a piece that's alone gets no such stitch.

### The marked copy
- Each exposed edge gets `x`, and each enclosed one gets `o`.
- Each passage of a needle gets `+`, or `}` at a `)` and `{` at a `(`.
- Every other character of the drawing is left as it was typed.

### Pieces' names
- The names that were read from a note go to the lines on its row, from left to right, and so to their pieces.
- A piece has the first name that's given for it, and no piece gets a name in any other way.
- No two pieces are called the same, by the program's comparison of names.
- If there's no `#:` or `#፡` note, each piece is called by its letter.

It's also proved that the names that were read are refused exactly when one has no line, or a piece gets two that differ by that comparison.

## What's checked on every run
The program checks that no line runs through the middle of another, that no two folds overlap, and that a line ends at each tip of a fold. It stops if one of those is false.

## What's only tested
- Tests cover which drawings are accepted, and which mistake and place are shown for the others.
- They cover what each character stands for, the value of a number and which stitch it belongs to. They also cover whether a fold joins the lines that are level with its brackets, or those just above and below them.
- Reading the names from a note is only tested: finding them all, parting them at commas, and dropping their direction marks and the spaces round them.
- So is the comparison of names, and with it which places count as empty.
- Tests show that each sentence names the right piece, and keeps the letter with a name just when it should.
- They show that a drawing gets the same layers, edges and marks with names as without. What's proved above holds either way.
- The report's counts are only tested: a piece's folds, whether it's called a tube, how many times a stitch catches it, and the listing and counting of the parts.
- So are the pieces' letters, all the wording, when each section and each line of the Key is shown, what's printed around the marked copy, and the exit codes.

### How it's tested
- Each drawing in test/reports/ has to get the whole report that's saved beside it.
- For thousands of random seams, the whole report has to match that of a separate, slow model. Some have tubes, some have many folds and sideways stitches, some have names, and some are 40 rows deep.
- A second reader of the notation judges drawings that may be broken. A sound one has to get the model's report, and a broken one has to be refused for a mistake that it really has, in the right place. It's given seams with slips in them, each single slip in the examples, and random scribbles. It's also given every drawing of two characters by three, or three by two, with 1 as its only digit.

To run the proofs and the tests, use these two commands.

```sh
stet prove --thorough
stet test --thorough --scripts
```
