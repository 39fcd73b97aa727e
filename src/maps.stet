// Draws each wall, on all cores, for the terminal and for the SVG sheet.
import cores
import file_changes { Writer }
import file_details
import io
import parallel
import ./drawing { Panel, Sheet }
import ./picture { Frame }
import ./site { Site }
import ./survey { Survey }
import ./text_map

// Returns the terminal's map of each wall that receives any heat.
pub fn for_terminal(survey: Survey) -> List<Text> {
  parallel
    .filled_by(survey.grids.size, wall => draw(survey, wall, true, false).text)
    .filter_map(text => text)
}

// Saves the sheet, all or nothing. It also returns the terminal's maps, if those are wanted, since
// most of the work is the same.
pub fn save_sheet(path: Path, site: Site, survey: Survey, wants_text: Bool) -> List<Text> {
  if save_while_drawing(path, site, survey, wants_text) is some(texts) { return texts }

  drawn = fill(:memory([]), site, survey, wants_text)
  :memory(bytes) = drawn.sink else panic("a sink keeps its kind")
  io.save_or_print(path, add => add(bytes))
  drawn.texts
}

// Only a plain file can be written from any core. This returns none, and has done nothing, for a
// link, a pipe, a device or a path that can't be opened.
fn save_while_drawing(path: Path, site: Site, survey: Survey, wants_text: Bool) -> List<Text>? {
  if is_link(path) { return none }

  var texts = List<Text>(), has_begun = false
  file_changes.save_by_writer(path, (edit out) => {
    has_begun = true
    Progress { sink, texts: drawn, .. } = fill(:file(out.take()), site, survey, wants_text)
    :file(writer) = take sink else panic("a sink keeps its kind")
    (out, texts) = (writer, drawn)
  }) catch e {
    if has_begun { fail e }
    return none
  }

  texts
}

fn is_link(path: Path) -> Bool {
  _ = file_details.link_target(path) catch _ { return false }
  true
}

type Sink = file(Writer) | memory(List<u8>)

fn Sink.add(edit self, bytes: [u8]) {
  match edit self {
    :file(writer) => writer.add(bytes)
    :memory(held) => held.extend(bytes)
  }
}

data Progress { sink: Sink, sheet: Sheet, texts: List<Text> }

type Piece = top(Text) | wall(Maps)

// Each piece is written while later ones are being drawn.
fn fill(take sink: Sink, site: Site, survey: Survey, wants_text: Bool) -> Progress {
  var done = cores.fold(
    List.filled_by(1 + site.walls.size, i => i),
    :in_order,
    Progress { sink, sheet: Sheet(), texts: [] },
    i => if i == 0 {
      Piece.top(drawing.top(site, survey))
    } else {
      :wall(draw(survey, i - 1, wants_text, true))
    },
    (edit progress, take piece) => progress.add(piece),
  )

  done.sink.add(drawing.ending)
  done
}

fn Progress.add(edit self, piece: Piece) {
  match piece {
    :top(markup) => @sink.add(markup)
    :wall(maps) => {
      if maps.panel is some(panel) { @sheet.add_panel(panel, bytes => @sink.add(bytes)) }
      if maps.text is some(text) { @texts.push(text) }
    }
  }
}

// A wall's map for the terminal, and its panel for the sheet, if those are wanted.
data Maps { text: Text? = none, panel: Panel? = none }

fn draw(survey: Survey, index: Size, wants_text: Bool, wants_panel: Bool) -> Maps {
  // A wall that faces away from every fire is left off the terminal, and is blank on the sheet.
  claim if survey.faces_away_from_all(index) {
    result.text is none
      and if wants_panel { result.panel is some(panel) and panel.picture.is_blank() }
  }

  (wall, peak) = (survey.grids[index].wall, survey.peak(index))
  has_text = wants_text and peak > 0.0
  var frames = List<Frame>(), maps = Maps {}
  if has_text { frames.push(text_map.frame(wall)) }
  if wants_panel { frames.push(drawing.frame(wall)) }
  if frames.is_empty() { return maps }

  var pictures = survey.pictures(index, frames)
  if has_text { maps.text = text_map.text(wall, pictures.remove(0)) }
  if pictures.pop() is some(picture) { maps.panel = Panel(wall, peak, picture) }
  maps
}
