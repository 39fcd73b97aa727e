// The firespread command: reads a site, surveys it and prints what it finds.
import cli
import io
import system
import ./maps
import ./report
import ./site { Site }
import ./site_file
import ./survey { Survey }
import ./text_map

// Maps the radiant heat that each possible fire casts on nearby walls. Exits with 1 if anything is
// vulnerable.
data Options {
  site: cli.FileOrDash,  // the walls and fires, as JSON, or - for standard input
  svg: cli.File?,        // also draw the heat maps in this SVG file
  no_maps: Bool,         // print only the findings
}

Options is cli.Cli { site as "SITE" }

// The ways that a run can fail. Each one holds the message for the user.
type Failure = bad_input(Text) | write_failed(Text)

// Returns whether every wall passes.
fn run(options: Options) -> Bool {
  site = read_site(options)
  found = Survey.of(site)

  // This comes first, since a reader that goes away, as `head` does, ends the program.
  texts = match options.svg {
    some(file) => maps.save_sheet(file.path(), site, found, not options.no_maps) catch e {
      fail Failure.write_failed("the drawing wasn't saved: {e}")
    }
    none if options.no_maps => List<Text>()
    none => maps.for_terminal(found)
  }

  io.with_stdout(add => {
    text_map.write(texts, add)
    report.write(found, add)
  }) catch e {
    fail Failure.write_failed("the output is incomplete: {e.text()}")
  }

  found.is_safe()
}

fn read_site(options: Options) -> Site {
  bytes = read_bytes(options) catch io.Error(e) { fail Failure.bad_input("{e}") }
  source = bytes.utf8() else fail Failure.bad_input("the site file isn't UTF-8")
  site_file.parse(source) catch e { fail Failure.bad_input(e.message) }
}

// Standard input may be a file too, which the drawing mustn't replace either.
fn read_bytes(options: Options) -> List<u8> {
  file = match options.site.path() {
    some(path) => io.open(path)
    none => io.open_stdin() else return io.read_stdin()
  }

  if options.svg is some(svg)
      and io.stat(svg.path()) is some(drawing)
      and drawing.is_same_file(file.stat()) {
    fail Failure.bad_input("--svg would overwrite the site file")
  }

  file.read_all()
}

// Prints the message on standard error, with any control characters escaped, and returns the code.
fn report_error(exit_code: u8, message: Str) -> u8 {
  io.report(exit_code, "firespread: {system.unquoted_line(message)}")
}

fn main() -> u8 {
  options = cli.read<Options>("firespread") catch e { return cli.report(e) }
  is_safe = run(options) catch failure {
    return match failure {
      :bad_input(message) => report_error(2, message)
      :write_failed(message) => report_error(3, message)
    }
  }

  if is_safe { 0 } else { 1 }
}
