// These tests run the real main on a simulated machine.
import server/scenarios { CommandResult, run_command, start_command, write_file }
import ./helpers { example }

fn with_tool(scene: fn()) { scenarios.run(main, autostart: false, scene) }

test "a mistake is pointed out, and nothing else is printed" with scenarios {
  with_tool(() => {
    stderr = """
      seam: row 2, column 3: '—' (U+2014) isn't part of a drawing. Use - ( ) | + = ~ and the digits 0 to 9, and put # before a note
        --—-
          ^

      """
    expect run_command("", input: "----\n--—-\n") == CommandResult { exit_code: 1, stderr }
  })
}

test "control characters in a faulty row don't reach the terminal" with scenarios {
  with_tool(() => {
    stderr = run_command("", input: "-\u{1b}[2J").stderr
    expect stderr.contains("U+001B isn't part") and not stderr.contains("\u{1b}")
  })
}

test "a row isn't taken for part of the note before it" with scenarios {
  with_tool(() => {
    line_break = each("\r", "\u{2028}")
    run = run_command("", input: "  1\n--|--  # shell{line_break}--|--  # lining\n")
    expect run.exit_code == 1 and run.stdout == ""
    expect run.stderr.starts_with("seam: row 2, column 15: ")
  })
}

test "a file that can't be read exits with 2" with scenarios {
  with_tool(() => {
    expect run_command("x")
      == CommandResult { exit_code: 2, stderr: "seam: \"x\": no such file or folder\n" }
    write_file("utf16", [0xff, 0xfe, '-', 0])
    expect run_command("utf16")
      == CommandResult { exit_code: 2, stderr: "seam: the drawing isn't plain text in UTF-8\n" }
  })
}

test "a drawing with no cloth is refused" with scenarios {
  with_tool(() => {
    stderr = "seam: the drawing has no cloth. Draw it with dashes, as in -----\n"
    expect run_command("", input: each("", "\n", "# only a note"))
      == CommandResult { exit_code: 1, stderr }
  })
}

test "a drawing reads the same from a file and from standard input" with scenarios {
  with_tool(() => {
    write_file("flat", "---\n")
    from_file = run_command("flat")
    expect from_file.exit_code == 0 and from_file.stdout.contains("A lies flat on row 1.")
    expect run_command(each("", "-"), input: "---\n") == from_file
  })
}

test "the whole report on a French seam" with scenarios {
  stdout = """
    Marked copy
      1  # French seam
      2         2
      3  ~------+------------)   A
      4         |       1    )
      5         |   o---+----)   A
      6         |       |
      7         |   o---+----)   B
      8         |            )
      9  ~------+------------)   B

    Key
      + needle through cloth   x exposed edge   o enclosed edge
      The letters name the lines of cloth on their row, from left to right.

    Pieces
      A has 1 fold, and lies on rows 3 and 5.
      B has 1 fold, and lies on rows 7 and 9.

    Stitch 1
      Passes through 2 layers:
        A on row 5
        B on row 7
      Catches A once and B once, and holds them together.

    Stitch 2
      Passes through 2 layers:
        A on row 3
        B on row 9
      Catches A once and B once, and holds them together.
      Encloses the edge of A at row 5, column 12.
      Encloses the edge of B at row 7, column 12.

    Cut edges
      The edge of A at row 5, column 12 is enclosed, once stitch 2 is sewn.
      The edge of B at row 7, column 12 is enclosed, once stitch 2 is sewn.

    Loose pieces
      None. Every piece is caught by a stitch.

    Holding together
      A and B hold together, once stitch 1 is sewn.

    """
  with_tool(() => {
    expect run_command("", input: example("french")) == CommandResult { stdout }
  })
}

test "the whole report on a seam that's pressed open" with scenarios {
  input = example("pressed-open")
  stdout = """
    Marked copy
      1  # Plain seam, pressed open
      2          1
      3  ~------}=\{------~   A, B
      4     x---) (---x      A, B

    Key
      + needle through cloth   x exposed edge   o enclosed edge
      } or \{ needle through a fold
      The letters name the lines of cloth on their row, from left to right.

    Pieces
      A has 1 fold, and lies on rows 3 and 4.
      B has 1 fold, and lies on rows 3 and 4.

    Stitch 1
      Passes through 2 layers:
        A at its fold in column 8
        B at its fold in column 10
      Catches A once and B once, and holds them together.

    Cut edges
      The edge of A at row 4, column 4 is exposed.
      The edge of B at row 4, column 14 is exposed.

    Loose pieces
      None. Every piece is caught by a stitch.

    Holding together
      A and B hold together, once stitch 1 is sewn.

    """
  with_tool(() => {
    expect run_command("", input: input) == CommandResult { stdout }
  })
}

test "the whole report on two pieces that are topstitched but never joined" with scenarios {
  input = """
    # Topstitched, but never joined
         1           2
    ~----|----) (----|----~
       --|----) (----|--

    """
  stdout = """
    Marked copy
      1  # Topstitched, but never joined
      2       1           2
      3  ~----+----) (----+----~   A, B
      4     x-+----) (----+-x      A, B

    Key
      + needle through cloth   x exposed edge   o enclosed edge
      The letters name the lines of cloth on their row, from left to right.

    Pieces
      A has 1 fold, and lies on rows 3 and 4.
      B has 1 fold, and lies on rows 3 and 4.

    Stitch 1
      Passes through 2 layers:
        A on row 3
        A on row 4
      Catches A twice, and no other piece.

    Stitch 2
      Passes through 2 layers:
        B on row 3
        B on row 4
      Catches B twice, and no other piece.

    Cut edges
      The edge of A at row 4, column 4 is exposed.
      The edge of B at row 4, column 20 is exposed.

    Loose pieces
      None. Every piece is caught by a stitch.

    Holding together
      The stitches leave 2 separate parts.
      No stitch joins A to another piece.
      No stitch joins B to another piece.

    """
  with_tool(() => {
    expect run_command("", input: input) == CommandResult { stdout }
  })
}

test "the whole report on a taped seam" with scenarios {
  input = example("taped")
  stdout = """
    Marked copy
      1  # Pressed open and taped
      2       3     1     2
      3  ~----+----}=\{----+----~   A, B
      4       |  o-) (-o  |        A, B
      5     x-+-----------+-x      C

    Key
      + needle through cloth   x exposed edge   o enclosed edge
      } or \{ needle through a fold
      The letters name the lines of cloth on their row, from left to right.

    Pieces
      A has 1 fold, and lies on rows 3 and 4.
      B has 1 fold, and lies on rows 3 and 4.
      C lies flat on row 5.

    Stitch 1
      Passes through 2 layers:
        A at its fold in column 11
        B at its fold in column 13
      Catches A once and B once, and holds them together.

    Stitch 2
      Passes through 2 layers:
        B on row 3
        C on row 5
      Catches B once and C once, and holds them together.

    Stitch 3
      Passes through 2 layers:
        A on row 3
        C on row 5
      Catches A once and C once, and holds them together.
      Encloses the edge of A at row 4, column 9.
      Encloses the edge of B at row 4, column 15.

    Cut edges
      The edge of A at row 4, column 9 is enclosed, once stitch 3 is sewn.
      The edge of B at row 4, column 15 is enclosed, once stitch 3 is sewn.
      The edge of C at row 5, column 4 is exposed.
      The edge of C at row 5, column 20 is exposed.

    Loose pieces
      None. Every piece is caught by a stitch.

    Holding together
      A, B and C hold together, once stitch 2 is sewn.

    """
  with_tool(() => {
    expect run_command("", input: input) == CommandResult { stdout }
  })
}

test "the whole report on a belt that's closed by hand" with scenarios {
  input = """
    # A belt, closed by hand
    (---------------)
    (   --- 12 ---  )
    (     =)==(=    )
    (------    -----)

    """
  stdout = """
    Marked copy
      1  # A belt, closed by hand
      2  (---------------)   A
      3  (   o-- 12 --o  )   A, A
      4  (     =}==\{=    )
      5  (------    -----)   A, A

    Key
      + needle through cloth   x exposed edge   o enclosed edge
      } or \{ needle through a fold
      The letters name the lines of cloth on their row, from left to right.

    Pieces
      A has 4 folds, and lies on rows 2, 3 and 5.

    Stitch 12
      Passes through 2 layers:
        A at its fold in column 8
        A at its fold in column 11
      Catches A twice, and no other piece.
      Encloses the edge of A at row 3, column 5.
      Encloses the edge of A at row 3, column 14.

    Cut edges
      The edge of A at row 3, column 5 is enclosed, once stitch 12 is sewn.
      The edge of A at row 3, column 14 is enclosed, once stitch 12 is sewn.

    Loose pieces
      None. Every piece is caught by a stitch.

    """
  with_tool(() => {
    expect run_command("", input: input) == CommandResult { stdout }
  })
}

test "the whole report on an interlined seam" with scenarios {
  input = """
    # Interlined, and tacked first
        1             2
    ~---|----) 3 (----|---~
    ~---|---))===((---|---~
          --))   ((--
          ---)   (---

    """
  stdout = """
    Marked copy
      1  # Interlined, and tacked first
      2      1             2
      3  ~---+----) 3 (----+---~   A, B
      4  ~---+---}}===\{\{---+---~   C, D
      5        x-))   ((-x         C, D
      6        x--)   (--x         A, B

    Key
      + needle through cloth   x exposed edge   o enclosed edge
      } or \{ needle through a fold
      The letters name the lines of cloth on their row, from left to right.

    Pieces
      A has 1 fold, and lies on rows 3 and 6.
      B has 1 fold, and lies on rows 3 and 6.
      C has 1 fold, and lies on rows 4 and 5.
      D has 1 fold, and lies on rows 4 and 5.

    Stitch 1
      Passes through 2 layers:
        A on row 3
        C on row 4
      Catches A once and C once, and holds them together.

    Stitch 2
      Passes through 2 layers:
        B on row 3
        D on row 4
      Catches B once and D once, and holds them together.

    Stitch 3
      Passes through 4 layers:
        C at its fold in column 9
        A at its fold in column 10
        B at its fold in column 14
        D at its fold in column 15
      Catches C once, A once, B once and D once, and holds them together.

    Cut edges
      The edge of C at row 5, column 7 is exposed.
      The edge of D at row 5, column 17 is exposed.
      The edge of A at row 6, column 7 is exposed.
      The edge of B at row 6, column 17 is exposed.

    Loose pieces
      None. Every piece is caught by a stitch.

    Holding together
      A, B, C and D hold together, once stitch 3 is sewn.

    """
  with_tool(() => {
    expect run_command("", input: input) == CommandResult { stdout }
  })
}

test "the whole report on a sideways stitch that stops short" with scenarios {
  input = """
    # The stitch stops short
    ~------)    (------~
          =)=== (
       ----)  1 (----

    """
  stdout = """
    Marked copy
      1  # The stitch stops short
      2  ~------)    (------~   A, B (loose)
      3        =}=== (
      4     x---)  1 (---x      A, B (loose)

    Key
      + needle through cloth   x exposed edge   o enclosed edge
      } or \{ needle through a fold
      The letters name the lines of cloth on their row, from left to right.

    Pieces
      A has 1 fold, and lies on rows 2 and 4.
      B has 1 fold, and lies on rows 2 and 4.

    Stitch 1
      Passes through 1 layer:
        A at its fold in column 8
      Catches A once, and no other piece.

    Cut edges
      The edge of A at row 4, column 4 is exposed.
      The edge of B at row 4, column 17 is exposed.

    Loose pieces
      No stitch catches B.

    Holding together
      The stitches leave 2 separate parts.
      No stitch joins A to another piece.
      No stitch joins B to another piece.

    """
  with_tool(() => {
    expect run_command("", input: input) == CommandResult { stdout }
  })
}

test "the whole report on two named pieces" with scenarios {
  input = """
           1
    ~------|---   #: skirt
    ~------|---   #: facing

    """
  stdout = """
    Marked copy
      1         1
      2  ~------+--x   A  #: skirt
      3  ~------+--x   B  #: facing

    Key
      + needle through cloth   x exposed edge   o enclosed edge
      The letters name the lines of cloth on their row, from left to right.

    Pieces
      A (skirt) lies flat on row 2.
      B (facing) lies flat on row 3.

    Stitch 1
      Passes through 2 layers:
        skirt on row 2
        facing on row 3
      Catches skirt once and facing once, and holds them together.

    Cut edges
      The edge of skirt at row 2, column 11 is exposed.
      The edge of facing at row 3, column 11 is exposed.

    Loose pieces
      None. Every piece is caught by a stitch.

    Holding together
      skirt and facing hold together, once stitch 1 is sewn.

    """
  with_tool(() => {
    expect run_command("", input: input) == CommandResult { stdout }
  })
}

test "the whole report on a folded piece that's named once" with scenarios {
  input = """
              1
    ~---------|-------)   # outside
           (--|----   )
           (--|-------)   #:   trouser leg   # turned twice, then pressed

    """
  stdout = """
    Marked copy
      1            1
      2  ~---------+-------)   A  # outside
      3         (--+---o   )   A
      4         (--+-------)   A  #:   trouser leg   # turned twice, then pressed

    Key
      + needle through cloth   x exposed edge   o enclosed edge
      The letters name the lines of cloth on their row, from left to right.

    Pieces
      A (trouser leg) has 2 folds, and lies on rows 2, 3 and 4.

    Stitch 1
      Passes through 3 layers:
        trouser leg on row 2
        trouser leg on row 3
        trouser leg on row 4
      Catches trouser leg 3 times, and no other piece.
      Encloses the edge of trouser leg at row 3, column 15.

    Cut edges
      The edge of trouser leg at row 3, column 15 is enclosed, once stitch 1 is sewn.

    Loose pieces
      None. Every piece is caught by a stitch.

    """
  with_tool(() => {
    expect run_command("", input: input) == CommandResult { stdout }
  })
}

test "the whole report on a named, taped seam that's read from a file" with scenarios {
  input = """
         3     1     2
    ~----|----)=(----|----~   #: front, back
         |  --) (--  |        #: front,back
       --|-----------|--      #: Seam tape

    """
  stdout = """
    Marked copy
      1       3     1     2
      2  ~----+----}=\{----+----~   A, B  #: front, back
      3       |  o-) (-o  |        A, B  #: front,back
      4     x-+-----------+-x      C  #: Seam tape

    Key
      + needle through cloth   x exposed edge   o enclosed edge
      } or \{ needle through a fold
      The letters name the lines of cloth on their row, from left to right.

    Pieces
      A (front) has 1 fold, and lies on rows 2 and 3.
      B (back) has 1 fold, and lies on rows 2 and 3.
      C (Seam tape) lies flat on row 4.

    Stitch 1
      Passes through 2 layers:
        front at its fold in column 11
        back at its fold in column 13
      Catches front once and back once, and holds them together.

    Stitch 2
      Passes through 2 layers:
        back on row 2
        Seam tape on row 4
      Catches back once and Seam tape once, and holds them together.

    Stitch 3
      Passes through 2 layers:
        front on row 2
        Seam tape on row 4
      Catches front once and Seam tape once, and holds them together.
      Encloses the edge of front at row 3, column 9.
      Encloses the edge of back at row 3, column 15.

    Cut edges
      The edge of front at row 3, column 9 is enclosed, once stitch 3 is sewn.
      The edge of back at row 3, column 15 is enclosed, once stitch 3 is sewn.
      The edge of Seam tape at row 4, column 4 is exposed.
      The edge of Seam tape at row 4, column 20 is exposed.

    Loose pieces
      None. Every piece is caught by a stitch.

    Holding together
      front, back and Seam tape hold together, once stitch 2 is sewn.

    """
  with_tool(() => {
    write_file("seam.txt", input)
    expect run_command("seam.txt") == CommandResult { stdout }
  })
}

test "the whole report on piping with only some pieces named" with scenarios {
  input = """
              1
    ~---------|---
              |
       (------|---   #: bias strip
       (  --  |      #: cord
       (------|---
              |
    ~---------|---   # : cushion

    """
  stdout = """
    Marked copy
      1            1
      2  ~---------+--x   A
      3            |
      4     (------+--x   B  #: bias strip
      5     (  oo  |      C (loose)  #: cord
      6     (------+--x   B
      7            |
      8  ~---------+--x   D  # : cushion

    Key
      + needle through cloth   x exposed edge   o enclosed edge
      The letters name the lines of cloth on their row, from left to right.

    Pieces
      A lies flat on row 2.
      B (bias strip) has 1 fold, and lies on rows 4 and 6.
      C (cord) lies flat on row 5.
      D lies flat on row 8.

    Stitch 1
      Passes through 4 layers:
        A on row 2
        bias strip on row 4
        bias strip on row 6
        D on row 8
      Catches A once, bias strip twice and D once, and holds them together.
      Encloses the edge of cord at row 5, column 7.
      Encloses the edge of cord at row 5, column 8.

    Cut edges
      The edge of A at row 2, column 14 is exposed.
      The edge of bias strip at row 4, column 14 is exposed.
      The edge of cord at row 5, column 7 is enclosed, once stitch 1 is sewn.
      The edge of cord at row 5, column 8 is enclosed, once stitch 1 is sewn.
      The edge of bias strip at row 6, column 14 is exposed.
      The edge of D at row 8, column 14 is exposed.

    Loose pieces
      No stitch catches cord.

    Holding together
      The stitches leave 2 separate parts.
      A, bias strip and D hold together, once stitch 1 is sewn.
      No stitch joins cord to another piece.

    """
  with_tool(() => {
    expect run_command("", input: input) == CommandResult { stdout }
  })
}

test "the whole report on pieces that are named in Amharic" with scenarios {
  input = """
            1
    ~------)=(------~   #: ፊት፣ ጀርባ
       ----) (----

    """
  stdout = """
    Marked copy
      1          1
      2  ~------}=\{------~   A, B  #: ፊት፣ ጀርባ
      3     x---) (---x      A, B

    Key
      + needle through cloth   x exposed edge   o enclosed edge
      } or \{ needle through a fold
      The letters name the lines of cloth on their row, from left to right.

    Pieces
      A (ፊት) has 1 fold, and lies on rows 2 and 3.
      B (ጀርባ) has 1 fold, and lies on rows 2 and 3.

    Stitch 1
      Passes through 2 layers:
        ፊት at its fold in column 8
        ጀርባ at its fold in column 10
      Catches ፊት once and ጀርባ once, and holds them together.

    Cut edges
      The edge of ፊት at row 3, column 4 is exposed.
      The edge of ጀርባ at row 3, column 14 is exposed.

    Loose pieces
      None. Every piece is caught by a stitch.

    Holding together
      ፊት and ጀርባ hold together, once stitch 1 is sewn.

    """
  with_tool(() => {
    expect run_command("", input: input) == CommandResult { stdout }
  })
}

test "the whole report on a note with empty places" with scenarios {
  input = """
       1        2
    ~--|---) (--|---~   #: , back,
      -|---) (--|-

    """
  stdout = """
    Marked copy
      1     1        2
      2  ~--+---) (--+---~   A, B  #: , back,
      3    x+---) (--+x      A, B

    Key
      + needle through cloth   x exposed edge   o enclosed edge
      The letters name the lines of cloth on their row, from left to right.

    Pieces
      A has 1 fold, and lies on rows 2 and 3.
      B (back) has 1 fold, and lies on rows 2 and 3.

    Stitch 1
      Passes through 2 layers:
        A on row 2
        A on row 3
      Catches A twice, and no other piece.

    Stitch 2
      Passes through 2 layers:
        back on row 2
        back on row 3
      Catches back twice, and no other piece.

    Cut edges
      The edge of A at row 3, column 3 is exposed.
      The edge of back at row 3, column 14 is exposed.

    Loose pieces
      None. Every piece is caught by a stitch.

    Holding together
      The stitches leave 2 separate parts.
      No stitch joins A to another piece.
      No stitch joins back to another piece.

    """
  with_tool(() => {
    expect run_command("", input: input) == CommandResult { stdout }
  })
}

test "the whole report on names that look the same" with scenarios {
  input = """
           1
    ~------|---   #: dublé
    ~------|---   #: duble\u{301}
    ~------|---   #: Dublé

    """
  stdout = """
    Marked copy
      1         1
      2  ~------+--x   A  #: dublé
      3  ~------+--x   B  #: duble\u{301}
      4  ~------+--x   C  #: Dublé

    Key
      + needle through cloth   x exposed edge   o enclosed edge
      The letters name the lines of cloth on their row, from left to right.

    Pieces
      A (dublé) lies flat on row 2.
      B (duble\u{301}) lies flat on row 3.
      C (Dublé) lies flat on row 4.

    Stitch 1
      Passes through 3 layers:
        A (dublé) on row 2
        B (duble\u{301}) on row 3
        Dublé on row 4
      Catches A (dublé) once, B (duble\u{301}) once and Dublé once, and holds them together.

    Cut edges
      The edge of A (dublé) at row 2, column 11 is exposed.
      The edge of B (duble\u{301}) at row 3, column 11 is exposed.
      The edge of Dublé at row 4, column 11 is exposed.

    Loose pieces
      None. Every piece is caught by a stitch.

    Holding together
      A (dublé), B (duble\u{301}) and Dublé hold together, once stitch 1 is sewn.

    """
  with_tool(() => {
    expect run_command("", input: input) == CommandResult { stdout }
  })
}

test "the whole report on a name that's repeated with other spaces" with scenarios {
  input = """
           1
    ~------|---)   #: seam tape
        ---|---)   #: seam\u{a0} tape\u{200b}

    """
  stdout = """
    Marked copy
      1         1
      2  ~------+---)   A  #: seam tape
      3      x--+---)   A  #: seam\u{a0} tape\u{200b}

    Key
      + needle through cloth   x exposed edge   o enclosed edge
      The letters name the lines of cloth on their row, from left to right.

    Pieces
      A (seam tape) has 1 fold, and lies on rows 2 and 3.

    Stitch 1
      Passes through 2 layers:
        seam tape on row 2
        seam tape on row 3
      Catches seam tape twice, and no other piece.

    Cut edges
      The edge of seam tape at row 3, column 5 is exposed.

    Loose pieces
      None. Every piece is caught by a stitch.

    """
  with_tool(() => {
    expect run_command("", input: input) == CommandResult { stdout }
  })
}

test "the whole report on names with zero-width spaces" with scenarios {
  input = """
           1      #: \u{200b}
    ~------|---   #: \u{200b}
    ~------|---   #: A\u{200b}

    """
  stdout = """
    Marked copy
      1         1      #: \u{200b}
      2  ~------+--x   A  #: \u{200b}
      3  ~------+--x   B  #: A\u{200b}

    Key
      + needle through cloth   x exposed edge   o enclosed edge
      The letters name the lines of cloth on their row, from left to right.

    Pieces
      A lies flat on row 2.
      B (A\u{200b}) lies flat on row 3.

    Stitch 1
      Passes through 2 layers:
        A on row 2
        B (A\u{200b}) on row 3
      Catches A once and B (A\u{200b}) once, and holds them together.

    Cut edges
      The edge of A at row 2, column 11 is exposed.
      The edge of B (A\u{200b}) at row 3, column 11 is exposed.

    Loose pieces
      None. Every piece is caught by a stitch.

    Holding together
      A and B (A\u{200b}) hold together, once stitch 1 is sewn.

    """
  with_tool(() => {
    expect run_command("", input: input) == CommandResult { stdout }
  })
}

test "the whole report on names that are typed with Amharic punctuation" with scenarios {
  input = """
            1
    ~------)=(------~   #፡ ፊት፥ ጀርባ
       ----) (----

    """
  stdout = """
    Marked copy
      1          1
      2  ~------}=\{------~   A, B  #፡ ፊት፥ ጀርባ
      3     x---) (---x      A, B

    Key
      + needle through cloth   x exposed edge   o enclosed edge
      } or \{ needle through a fold
      The letters name the lines of cloth on their row, from left to right.

    Pieces
      A (ፊት) has 1 fold, and lies on rows 2 and 3.
      B (ጀርባ) has 1 fold, and lies on rows 2 and 3.

    Stitch 1
      Passes through 2 layers:
        ፊት at its fold in column 8
        ጀርባ at its fold in column 10
      Catches ፊት once and ጀርባ once, and holds them together.

    Cut edges
      The edge of ፊት at row 3, column 4 is exposed.
      The edge of ጀርባ at row 3, column 14 is exposed.

    Loose pieces
      None. Every piece is caught by a stitch.

    Holding together
      ፊት and ጀርባ hold together, once stitch 1 is sewn.

    """
  with_tool(() => {
    expect run_command("", input: input) == CommandResult { stdout }
  })
}

test "the whole report on notes with an Amharic colon in other places" with scenarios {
  input = """
           1
    ~------|---   #፡ የፊት፡ገበር   # ማስታወሻ
    ~------|---   # ፡ ቀሚስ

    """
  stdout = """
    Marked copy
      1         1
      2  ~------+--x   A  #፡ የፊት፡ገበር   # ማስታወሻ
      3  ~------+--x   B  # ፡ ቀሚስ

    Key
      + needle through cloth   x exposed edge   o enclosed edge
      The letters name the lines of cloth on their row, from left to right.

    Pieces
      A (የፊት፡ገበር) lies flat on row 2.
      B lies flat on row 3.

    Stitch 1
      Passes through 2 layers:
        የፊት፡ገበር on row 2
        B on row 3
      Catches የፊት፡ገበር once and B once, and holds them together.

    Cut edges
      The edge of የፊት፡ገበር at row 2, column 11 is exposed.
      The edge of B at row 3, column 11 is exposed.

    Loose pieces
      None. Every piece is caught by a stitch.

    Holding together
      የፊት፡ገበር and B hold together, once stitch 1 is sewn.

    """
  with_tool(() => {
    expect run_command("", input: input) == CommandResult { stdout }
  })
}

test "the whole report on a name that has the word and in it" with scenarios {
  input = """
           1
    ~------|---   #: front and facing
    ~------|---   #: waistband

    ~----         #: front

    """
  stdout = """
    Marked copy
      1         1
      2  ~------+--x   A  #: front and facing
      3  ~------+--x   B  #: waistband
      4
      5  ~---x         C (loose)  #: front

    Key
      + needle through cloth   x exposed edge   o enclosed edge
      The letters name the lines of cloth on their row, from left to right.

    Pieces
      A (front and facing) lies flat on row 2.
      B (waistband) lies flat on row 3.
      C (front) lies flat on row 5.

    Stitch 1
      Passes through 2 layers:
        A (front and facing) on row 2
        waistband on row 3
      Catches A (front and facing) once and waistband once, and holds them together.

    Cut edges
      The edge of A (front and facing) at row 2, column 11 is exposed.
      The edge of waistband at row 3, column 11 is exposed.
      The edge of front at row 5, column 5 is exposed.

    Loose pieces
      No stitch catches front.

    Holding together
      The stitches leave 2 separate parts.
      A (front and facing) and waistband hold together, once stitch 1 is sewn.
      No stitch joins front to another piece.

    """
  with_tool(() => {
    expect run_command("", input: input) == CommandResult { stdout }
  })
}

test "the whole report on names with direction marks" with scenarios {
  input = """
           1
    ~------|---   #: \u{200f}بطانة
    ~------|---   #: skirt\u{200e}

    """
  stdout = """
    Marked copy
      1         1
      2  ~------+--x   A  #: \u{fffd}بطانة
      3  ~------+--x   B  #: skirt\u{fffd}

    Key
      + needle through cloth   x exposed edge   o enclosed edge
      The letters name the lines of cloth on their row, from left to right.

    Pieces
      A (بطانة) lies flat on row 2.
      B (skirt) lies flat on row 3.

    Stitch 1
      Passes through 2 layers:
        بطانة on row 2
        skirt on row 3
      Catches بطانة once and skirt once, and holds them together.

    Cut edges
      The edge of بطانة at row 2, column 11 is exposed.
      The edge of skirt at row 3, column 11 is exposed.

    Loose pieces
      None. Every piece is caught by a stitch.

    Holding together
      بطانة and skirt hold together, once stitch 1 is sewn.

    """
  with_tool(() => {
    expect run_command("", input: input) == CommandResult { stdout }
  })
}

test "an Ethiopic numeral is refused, with advice on which digits to use" with scenarios {
  with_tool(() => {
    run = run_command("", input: "       ፩\n~------|---\n~------|---\n")
    expect run.exit_code == 1 and run.stdout == ""
    expect run.stderr.contains("Use - ( ) | + = ~ and the digits 0 to 9")
  })
}

test "a = in a line of cloth is pointed out" with scenarios {
  with_tool(() => {
    run = run_command("", input: "    1\n~---=---~\n")
    expect run.exit_code == 1 and run.stdout == "" and run.stderr.contains("row 2, column 5")
  })
}

test "the two kinds of stitch can't share a number" with scenarios {
  with_tool(() => {
    run = run_command("", input: "    1   1\n~---|--)=(------~\n   -|--) (----\n")
    expect run.exit_code == 1 and run.stdout == "" and run.stderr.contains("already a stitch 1")
  })
}

test "a name with no line is pointed out" with scenarios {
  (input, place) = each(
    (
      "       1\n~------|---   #: skirt\n~------|---   #: facing, lining # two layers\n",
      "row 3, column 15",
    ),
    ("       1    #: skirt\n~------|---\n~------|---\n", "row 1, column 13"),
  )
  with_tool(() => {
    run = run_command("", input: input)
    expect run.exit_code == 1 and run.stdout == "" and run.stderr.contains(place)
  })
}

test "a reader that goes away ends the tool with 141" with scenarios {
  with_tool(() => {
    write_file("hem", example("hem"))
    process = start_command("hem")
    process.close_output()
    expect process.wait_for_exit(1m) == 141
  })
}
