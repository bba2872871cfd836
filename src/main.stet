// The command line. It reads the list, and prints or saves what's made of it.
import cli
import io
import system
import ./diagram { Diagram }
import ./listing
import ./mistakes
import ./numbering
import ./overwriting
import ./pd
import ./pd_writer
import ./picture
import ./shadow
import ./sheet
import ./showing { Show }
import ./simplify
import ./tracing

// Draws a knot or link from a list of its crossings.
data Options {
  file: cli.FileOrDash?,  // the crossing list (default: standard input)
  out: cli.FileOrDash?,   // where to save the result (default: standard output)
  show: Show = :steps,    // draw every step of simplifying, or just the first or last
  labels: Bool,           // name every crossing, and not only those about to be removed
  pd: Bool,               // write the last diagram that would be shown as a PD code, and no SVG
  bare: Bool,             // like --pd, but write only the crossings, as a list of lists
}

Options is cli.Cli { file as "FILE", out as "-o --out", show as "--show" }

// What a run makes.
type Product = page | code | bare_code

fn Options.product(self) -> Product {
  if @bare { :bare_code } else if @pd { :code } else { :page }
}

// What's drawn or printed is the diagram of the list that was read, and only once it's known to lie
// flat.
claim before shadow.refuse_unless_flat(given) {
  any numbering.number_rings(list, traced) returned numbered {
    numbered == given
      and listing.parse(_) returned list
      and tracing.trace_rings(list) returned traced
  }
}

claim before sheet.render(given, _) { shadow.refuse_unless_flat(given) returned _ }

claim before pd_writer.write(written, _) {
  any shadow.refuse_unless_flat(given) returned _ {
    written == given or simplify.last_diagram(given) returned written
  }
}

claim before pd_writer.write_bare(written) {
  any shadow.refuse_unless_flat(given) returned _ {
    written == given or simplify.last_diagram(given) returned written
  }
}

// So a list that's refused leaves no output.
claim before io.save_or_print(_, _) {
  sheet.render returned _ or pd_writer.write returned _ or pd_writer.write_bare returned _
}

claim never uses files except [files.read, io.save_or_print]

fn run(options: Options) {
  // All the steps together can take gigabytes, so they're only kept for a page that shows them.
  claim before simplify.stages(_) {
    options.show is :steps and not options.pd and not options.bare
  }

  input = io.reader_or_stdin(options.file?.path()).read_all()
  text = input.utf8() else fail NotText {}
  list = listing.parse(text)
  given = numbering.number_rings(list, tracing.trace_rings(list))
  if given.rings.is_empty() { fail EmptyList {} }
  shadow.refuse_unless_flat(given)
  if options.out?.path() is some(out) {
    overwriting.refuse_if_list(out, options.file?.path(), input)
  }

  output = output_for(given, list.title, options)
  io.save_or_print(options.out?.path(), add => add(output))
}

fn output_for(take given: Diagram, title: Text?, options: Options) -> Text {
  // The claims go by the flags themselves, so that they judge `product` too.
  claim if options.pd or options.bare { sheet.render never called }
  claim if options.bare and succeeds { pd_writer.write_bare returned result }

  match options.product() {
    :page =>
      sheet.render(given, sheet.Settings { title, show: options.show, label_all: options.labels })
    :code => pd_writer.write(options.show.last_diagram(given), title)
    :bare_code => pd_writer.write_bare(options.show.last_diagram(given))
  }
}

type EmptyList {}
type NotText {}

fn report(exit_code: u8, message: Str) -> u8 {
  io.report(exit_code, "knots: {system.unquoted_line(message)}")
}

fn main() -> u8 {
  options = cli.read<Options>("knots") catch e { return cli.report(e) }
  run(options) catch failure {
    return match failure {
      NotText(_) => report(1, "the list isn't UTF-8 text")
      mistakes.BadLine(bad) => report(1, bad.message())
      EmptyList(_) => report(1, "the list has no crossings or rings")
      shadow.NotFlat(refusal) => report(1, refusal.message())
      pd_writer.TooManyStrands(_) =>
        report(1, "a PD code has room for only {pd.highest_strand} strands and loops")
      pd_writer.WouldLoseRing(refusal) => report(1, refusal.message())
      io.Error(e) => report(2, "{e}")
      overwriting.Refusal(refusal) => report(2, refusal.message)
      picture.TooCrowded(_) => report(3, "the list is sound, but no clear picture of it was found")
    }
  }

  0
}
