// The firespread command: reads a site, surveys it and prints what it finds.
import cli
import io
import parallel
import system
import ./drawing { Panel }
import ./picture { Frame }
import ./report
import ./site_file
import ./survey { Survey }
import ./text_map

// Maps the radiant heat that each possible fire casts on nearby walls. Exits with 1 if anything is
// vulnerable.
data Options {
  site: cli.FileOrDash,  // the walls and fires, as JSON, or - for standard input
  svg: cli.File?,        // also draw the heat maps in this SVG file
  no_maps: Bool,         // print only the findings
}

Options is cli.Cli { site as "SITE" }

// The ways that a run can fail. Each one holds the message for the user.
type Failure = bad_input(Text) | write_failed(Text)

// Returns whether every wall passes.
fn run(options: Options) -> Bool {
  check_paths(options)
  bytes = io.reader_or_stdin(options.site.path()).read_all() catch e {
    fail Failure.bad_input("{e}")
  }

  source = bytes.utf8() else fail Failure.bad_input("the site file isn't UTF-8")
  site = site_file.parse(source) catch e { fail Failure.bad_input(e.message) }
  found = Survey.of(site)
  (wants_text, wants_panel) = (not options.no_maps, options.svg is not none)
  drawn = parallel.filled_by(site.walls.size, i => draw_wall(found, i, wants_text, wants_panel))
  var texts = List<Text>(), panels = List<Panel>()
  for maps in take drawn {
    if take maps.text is some(text) { texts.push(text) }
    if take maps.panel is some(panel) { panels.push(panel) }
  }

  // This comes first, since a reader that goes away, as `head` does, ends the program.
  if options.svg is some(file) {
    io.save_or_print(file.path(), add => drawing.write(site, found, panels, add)) catch e {
      fail Failure.write_failed("the drawing wasn't saved: {e}")
    }
  }

  io.with_stdout(add => {
    text_map.write(texts, add)
    report.write(found, add)
  }) catch e {
    fail Failure.write_failed("the output is incomplete: {e.text()}")
  }

  found.is_safe()
}

// A wall's map for the terminal, and its panel for the drawing, if those are wanted.
data Maps { text: Text? = none, panel: Panel? = none }

// The two pictures are made together, since most of the work is the same.
fn draw_wall(found: Survey, index: Size, wants_text: Bool, wants_panel: Bool) -> Maps {
  (wall, peak) = (found.grids[index].wall, found.peak(index))
  has_text = wants_text and peak > 0.0
  var frames = List<Frame>(), maps = Maps {}
  if has_text { frames.push(text_map.frame(wall)) }
  if wants_panel { frames.push(drawing.frame(wall)) }
  if frames.is_empty() { return maps }

  var pictures = found.pictures(index, frames)
  if has_text { maps.text = text_map.text(wall, pictures.remove(0)) }
  if pictures.pop() is some(picture) { maps.panel = Panel(wall, peak, picture) }
  maps
}

fn check_paths(options: Options) {
  (some(site), some(svg)) = (options.site.path(), options.svg) else return
  is_same = io.is_same_file(site, svg.path()) catch e { fail Failure.bad_input("{e}") }
  if is_same {
    fail Failure.bad_input("--svg would overwrite the site file")
  }
}

// Prints the message on standard error, with any control characters escaped, and returns the code.
fn report_error(exit_code: u8, message: Str) -> u8 {
  io.report(exit_code, "firespread: {system.unquoted_line(message)}")
}

fn main() -> u8 {
  options = cli.read<Options>("firespread") catch e { return cli.report(e) }
  is_safe = run(options) catch failure {
    return match failure {
      :bad_input(message) => report_error(2, message)
      :write_failed(message) => report_error(3, message)
    }
  }

  if is_safe { 0 } else { 1 }
}
