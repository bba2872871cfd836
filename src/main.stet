// The command line, and all of the program's reading and writing.
import cli
import io
import system
import ./listing
import ./shadow
import ./simplify
import ./tracing

// Draws a knot or link from a list of its crossings.
data Options {
  file: cli.FileOrDash?,  // the crossing list (default: standard input)
}

Options is cli.Cli { file as "FILE" }

fn run(options: Options) {
  input = io.reader_or_stdin(options.file?.path()).read_all()
  text = input.utf8() else fail NotText {}
  given = tracing.trace_rings(listing.parse(text))
  if given.rings.is_empty() { fail EmptyList {} }
  shadow.refuse_unless_flat(given)
  for stage in simplify.stages(given) {
    Console.print(stage.diagram.crossings.size.with_noun("crossing", "crossings"))
  }
}

type EmptyList {}
type NotText {}

fn report(exit_code: u8, message: Str) -> u8 {
  io.report(exit_code, "knots: {system.unquoted_line(message)}")
}

fn main() -> u8 {
  options = cli.read<Options>("knots") catch e { return cli.report(e) }
  run(options) catch failure {
    return match failure {
      NotText(_) => report(1, "the list isn't UTF-8 text")
      listing.BadLine(bad) => report(1, bad.message())
      EmptyList(_) => report(1, "the list has no crossings or rings")
      shadow.NotFlat(refusal) => report(1, refusal.message())
      io.Error(e) => report(2, "{e}")
    }
  }

  0
}
