// seam [FILE]
//
// Reads a typed cross section of a seam from the file, or from standard input.
import cli
import io
import ./mistake { Mistake }
import ./report
import ./seam { NoCloth, Seam }

// Explains a typed cross section of a seam: which layers each stitch catches, which cut edges show,
// and which pieces hold together. Draw cloth with -, folds with ( or ), and each stitch with |
// under or over its number. Draw a stitch that goes sideways through folds with =, as in )=(, and
// number it at a =. End a line with ~ if the cloth carries on, and put # before a note. A note
// that begins #: names the lines of cloth on its row from left to right, as in #: front, back.
data Options {
  file: cli.FileOrDash?,  // the drawing, which is otherwise read from standard input
}

Options is cli.Cli { file as "FILE" }

fn read_input(file: cli.FileOrDash?) -> List<u8> { io.reader_or_stdin(file?.path()).read_all() }

fn main() -> u8 {
  options = cli.read<Options>("seam") catch e { return cli.report(e) }
  input = read_input(options.file) catch e { return io.report(2, "seam: {e}") }
  text = input.utf8() else return io.report(2, "seam: the drawing isn't plain text in UTF-8")
  seam = Seam.read(text) catch e {
    message = match e {
      Mistake(mistake) => mistake.explain(text)
      NoCloth(_) => "the drawing has no cloth. Draw it with dashes, as in -----"
    }

    io.print_error("seam: {message}")
    return 1
  }

  io.with_stdout(print => print(report.describe(seam))) catch e {
    return io.report(3, "seam: the output is incomplete: {e}")
  }

  0
}
