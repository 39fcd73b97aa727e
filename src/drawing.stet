// Draws the site and the heat maps on one SVG sheet.
import markup
import ./picture { Band, Frame, Picture }
import ./pixel_markup
import ./report { meters }
import ./site { Part, Site, Wall }
import ./site_drawing
import ./survey { Survey }

const margin = 30
const content_width = 880
const max_map_height = 300
const min_map_size = 20
const site_height = 480
const heading_height = 24
const legend_height = 18
const label_height = 12.0
const legend_top = margin + heading_height + site_height + margin
const walls_top = legend_top + legend_height + margin

pub fn frame(wall: Wall) -> Frame {
  (length, rise) = (wall.along().size(), wall.up().size())
  width = (length * max_map_height / rise).clamp(min_map_size, content_width)
  Frame { width, height: (rise * width).ceil_div(length).clamp(min_map_size, max_map_height) }
}

// A wall's part of the sheet. Most of its bytes are its pixels', so those are kept as a picture
// until they're written.
pub type Panel { before: Text, pub readonly picture: Picture, after: Text }

// Everything that comes before the walls' panels.
pub fn top(site: Site, survey: Survey) -> Text {
  width = content_width + 2 * margin
  height = walls_top + site.walls.sum(wall => panel_pitch(frame(wall)))
  var out = """
    <svg xmlns="http://www.w3.org/2000/svg" width="{width}" height="{height}" viewBox="0 0 {width} {height}" font-family="sans-serif" font-size="13">
    <pattern id="over" width="8" height="8" patternUnits="userSpaceOnUse" patternTransform="rotate(45)"><rect width="1.5" height="8" fill="#000000"/></pattern>
    <rect width="{width}" height="{height}" fill="#ffffff"/>

    """

  key = "north at the top. Red walls are vulnerable, fires are orange, and suggested positions are dashed"
  out.add("{group_at(margin)}{heading("The site", key)}")
  out.add(site_drawing.shapes(site, survey, content_width, site_height).xml())
  out.add("</g></g>\n{group_at(legend_top)}{legend().xml()}</g>\n")
  out
}

// Lays out the walls' panels as they're written. `y` is where the next one goes.
pub type Sheet { y: Int, buffer: List<u8> }

pub fn Sheet.new() -> Sheet { Sheet { y: walls_top, buffer: [] } }

// Every wall's panel has to be added, in order.
pub fn Sheet.add_panel<E>(edit self, panel: Panel, add: fn([u8]) fails E) {
  add("{group_at(@y)}{panel.before}")
  pixel_markup.write(panel.picture, edit @buffer, add)
  add(panel.after)
  @y += panel_pitch(panel.picture.frame)
}

pub const ending = "</svg>\n"

fn panel_pitch(size: Frame) -> Int { heading_height + size.height + margin }

fn group_at(y: Int) -> Text { "<g transform='translate({margin} {y})'>" }

// It ends by opening a group for what's below it.
fn heading(title: Str, detail: Str) -> Text {
  line: Html = """
    <text y="14"><tspan font-weight="bold">{title}</tspan>, {detail}</text>
    """
  "{line.xml()}\n<g transform=\"translate(0 {heading_height})\">"
}

fn legend() -> Html {
  var shapes: List<Html> = ["<text y='14'>kW/m², up to</text>"], x = 100
  for band in Band.all {
    shapes.push("<rect x='{x}' width='26' height='18' fill='{band.color}' stroke='#555555'/>")
    shapes.push("<text x='{x + 31}' y='14'>{band.label()}</text>")
    x += 74
  }

  shapes.push("<rect x='{x}' width='26' height='18' fill='url(#over)' stroke='#555555'/>")
  shapes.push("<text x='{x + 31}' y='14'>over its limit</text>")
  "{shapes}"
}

pub fn Panel.new(wall: Wall, peak: F32, take picture: Picture) -> Panel {
  claim identical(result.picture, picture)

  (length, rise) = (wall.along().size(), wall.up().size())
  Frame { width, height } = picture.frame
  var shapes = List<Html>(), labels = List<Label>()
  scale = (F64(width) / F64(length), F64(height) / F64(rise))
  for part in wall.parts { add_part(edit shapes, edit labels, part, rise, scale) }
  shapes.push("<rect width='{width}' height='{height}' fill='none' stroke='#000000'/>")
  add_labels(edit shapes, labels, F64(height + margin))

  detail = "{meters(length)} m by {meters(rise)} m: {report.heat_text(peak)} from any one fire"
  outlines: Html = "{shapes}"
  Panel {
    before: "{heading(wall.name, detail)}<g shape-rendering='crispEdges'>",
    picture,
    after: "{outlines.xml()}</g></g></g>\n",
  }
}

// `x` and `y` are its top left corner.
data Label { name: Text, x: F64, y: F64, width: F64, part_height: F64 }

// Its name shows under the pointer, and it also gets a label if there's room.
fn add_part(
  edit shapes: List<Html>,
  edit labels: List<Label>,
  part: Part,
  wall_height: Int,
  scale: (F64, F64),
) {
  (x, y) = (F64(part.along.low) * scale.0, F64(wall_height - part.up.high) * scale.1)
  (width, height) = (F64(part.along.size()) * scale.0, F64(part.up.size()) * scale.1)
  shapes.push("""
    <rect x="{tenths(x)}" y="{tenths(y)}" width="{tenths(width)}" height="{tenths(height)}" fill="none" pointer-events="all" stroke="#0b3d91" stroke-width="2"><title>{part.name} ({part.material.name})</title></rect>
    """)

  label_width = 4.8 * F64(part.name.char_count())
  if label_width + 2.0 <= width and height >= 14.0 {
    labels.push(Label { name: part.name, x, y, width: label_width, part_height: height })
  }
}

// A white edge keeps the letters readable on any band, and lets the hatching show around them.
// Where parts overlap, the taller one's name drops to the first free line that's above the bottom.
fn add_labels(edit shapes: List<Html>, labels: [Label], bottom: F64) {
  var placed = List<Label>()
  for label in labels.sorted_by(each => each.part_height) {
    free = label.first_free_line(placed, bottom)
    if free is some(y) { placed.push(Label { ..label, y }) }
    shapes.push("""
      <text x="{tenths(label.x + 2.0)}" y="{tenths((free else label.y) + 10.0)}" font-size="9" textLength="{tenths(label.width - 2.0)}" lengthAdjust="spacingAndGlyphs" fill="#0b3d91" stroke="#ffffff" stroke-width="1.5" stroke-linejoin="round" paint-order="stroke">{label.name}</text>
      """)
  }
}

fn Label.first_free_line(self, placed: [Label], bottom: F64) -> F64? {
  var y = @y
  while y + label_height <= bottom {
    in_the_way = placed.first_where(other => {
      other.x < @x + @width
        and @x < other.x + other.width
        and other.y < y + label_height
        and y < other.y + label_height
    }) else return y

    y = in_the_way.y + label_height
  }

  none
}

fn tenths(length: F64) -> F64 { length.round_to(1) }
