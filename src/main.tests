// These tests run the real main on a simulated machine.
import server/scenarios { CommandResult, run_command, start_command, write_file }
import ./helpers { example }

fn with_tool(scene: fn()) { scenarios.run(main, autostart: false, scene) }

test "a mistake is pointed out, and nothing else is printed" with scenarios {
  with_tool(() => {
    stderr = """
      seam: row 2, column 3: '—' (U+2014) isn't part of a drawing. Use - ( ) | + = ~ and digits, and put # before a note
        --—-
          ^

      """
    expect run_command("", input: "----\n--—-\n") == CommandResult { exit_code: 1, stderr }
  })
}

test "control characters in a faulty row don't reach the terminal" with scenarios {
  with_tool(() => {
    stderr = run_command("", input: "-\u{1b}[2J").stderr
    expect stderr.contains("U+001B isn't part") and not stderr.contains("\u{1b}")
  })
}

test "a row isn't taken for part of the note before it" with scenarios {
  with_tool(() => {
    line_break = each("\r", "\u{2028}")
    run = run_command("", input: "  1\n--|--  # shell{line_break}--|--  # lining\n")
    expect run.exit_code == 1 and run.stdout == ""
    expect run.stderr.starts_with("seam: row 2, column 15: ")
  })
}

test "a file that can't be read exits with 2" with scenarios {
  with_tool(() => {
    expect run_command("x")
      == CommandResult { exit_code: 2, stderr: "seam: \"x\": no such file or folder\n" }
    write_file("utf16", [0xff, 0xfe, '-', 0])
    expect run_command("utf16")
      == CommandResult { exit_code: 2, stderr: "seam: the drawing isn't plain text in UTF-8\n" }
  })
}

test "a drawing with no cloth is refused" with scenarios {
  with_tool(() => {
    stderr = "seam: the drawing has no cloth. Draw it with dashes, as in -----\n"
    expect run_command("", input: each("", "\n", "# only a note"))
      == CommandResult { exit_code: 1, stderr }
  })
}

test "a drawing reads the same from a file and from standard input" with scenarios {
  with_tool(() => {
    write_file("flat", "---\n")
    from_file = run_command("flat")
    expect from_file.exit_code == 0 and from_file.stdout.contains("A lies flat on row 1.")
    expect run_command(each("", "-"), input: "---\n") == from_file
  })
}

test "the whole report on a French seam" with scenarios {
  stdout = """
    Marked copy
      1  # French seam
      2         2
      3  ~------+------------)   A
      4         |       1    )
      5         |   o---+----)   A
      6         |       |
      7         |   o---+----)   B
      8         |            )
      9  ~------+------------)   B

    Key
      + needle through cloth   x exposed edge   o enclosed edge
      The letters name the lines of cloth on their row, from left to right.

    Pieces
      A has 1 fold, and lies on rows 3 and 5.
      B has 1 fold, and lies on rows 7 and 9.

    Stitch 1
      Passes through 2 layers:
        A on row 5
        B on row 7
      Catches A once and B once, and holds them together.

    Stitch 2
      Passes through 2 layers:
        A on row 3
        B on row 9
      Catches A once and B once, and holds them together.
      Encloses the edge of A at row 5, column 12.
      Encloses the edge of B at row 7, column 12.

    Cut edges
      The edge of A at row 5, column 12 is enclosed, once stitch 2 is sewn.
      The edge of B at row 7, column 12 is enclosed, once stitch 2 is sewn.

    Loose pieces
      None. Every piece is caught by a stitch.

    Holding together
      A and B hold together, once stitch 1 is sewn.

    """
  with_tool(() => {
    expect run_command("", input: example("french")) == CommandResult { stdout }
  })
}

test "a reader that goes away ends the tool with 141" with scenarios {
  with_tool(() => {
    write_file("hem", example("hem"))
    process = start_command("hem")
    process.close_output()
    expect process.wait_for_exit(1m) == 141
  })
}
