// These tests run the real main on a simulated machine.
import server/scenarios { CommandResult, run_command, start_command, write_file }
import ./helpers { example }
import ./whole_reports { case_names, drawing_for, report_for }

fn with_tool(scene: fn()) { scenarios.run(main, autostart: false, scene) }

test "each drawing in test/reports gets its whole report, however it's given" with scenarios {
  name = each(case_names())
  drawing = drawing_for(name)
  (arguments, input) = each(("", drawing), ("-", drawing), ("seam.txt", ""))
  with_tool(() => {
    if input.is_empty() { write_file(arguments, drawing) }
    expect run_command(arguments, input: input) == CommandResult { stdout: report_for(name) }
  })
}

test "a drawing reads the same from a file and from standard input" with scenarios {
  with_tool(() => {
    write_file("flat", "---\n")
    from_file = run_command("flat")
    expect from_file.exit_code == 0 and from_file.stdout.contains("A lies flat on row 1.")
    expect run_command(each("", "-"), input: "---\n") == from_file
  })
}

test "a file that can't be read exits with 2" with scenarios {
  with_tool(() => {
    expect run_command("x")
      == CommandResult { exit_code: 2, stderr: "seam: \"x\": no such file or folder\n" }
    write_file("utf16", [0xff, 0xfe, '-', 0])
    expect run_command("utf16")
      == CommandResult { exit_code: 2, stderr: "seam: the drawing isn't plain text in UTF-8\n" }
  })
}

test "a reader that goes away ends the tool with 141" with scenarios {
  with_tool(() => {
    write_file("hem", example("hem"))
    process = start_command("hem")
    process.close_output()
    expect process.wait_for_exit(1m) == 141
  })
}

test "a mistake is pointed out, and nothing else is printed" with scenarios {
  with_tool(() => {
    stderr = """
      seam: row 2, column 3: '—' (U+2014) isn't part of a drawing. Use - ( ) | + = ~ and the digits 0 to 9, and put # before a note
        --—-
          ^

      """
    expect run_command("", input: "----\n--—-\n") == CommandResult { exit_code: 1, stderr }
  })
}

test "control characters in a faulty row don't reach the terminal" with scenarios {
  with_tool(() => {
    stderr = run_command("", input: "-\u{1b}[2J").stderr
    expect stderr.contains("U+001B isn't part") and not stderr.contains("\u{1b}")
  })
}

test "a row isn't taken for part of the note before it" with scenarios {
  with_tool(() => {
    line_break = each("\r", "\u{2028}")
    run = run_command("", input: "  1\n--|--  # shell{line_break}--|--  # lining\n")
    expect run.exit_code == 1 and run.stdout == ""
    expect run.stderr.starts_with("seam: row 2, column 15: ")
  })
}

test "a drawing with no cloth is refused" with scenarios {
  with_tool(() => {
    stderr = "seam: the drawing has no cloth. Draw it with dashes, as in -----\n"
    expect run_command("", input: each("", "\n", "# only a note", "# Nothing is drawn yet\n"))
      == CommandResult { exit_code: 1, stderr }
  })
}

test "a faulty drawing exits with 1, and says where or why on standard error" with scenarios {
  (input, said) = each(
    ("       ፩\n~------|---\n~------|---\n", "Use - ( ) | + = ~ and the digits 0 to 9"),
    ("    1\n~---=---~\n", "row 2, column 5"),
    ("    1   1\n~---|--)=(------~\n   -|--) (----\n", "already a stitch 1"),
    (
      "     1\n  ---|----)\n~----|----)\n  ---|----)\n",
      "row 3, column 11: more than two lines run into this fold",
    ),
    (
      "       1\n~------|---   #: skirt\n~------|---   #: facing, lining # two layers\n",
      "row 3, column 15",
    ),
    ("       1    #: skirt\n~------|---\n~------|---\n", "row 1, column 13"),
    (
      "       1\n~------|---)   #: front\n    ---|---)   #: facing\n",
      "row 3, column 16: this note gives a second name to the piece that's called 'front'",
    ),
  )
  with_tool(() => {
    run = run_command("", input: input)
    expect run.exit_code == 1 and run.stdout == "" and run.stderr.contains(said)
  })
}
