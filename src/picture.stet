// Turns the heat on a wall into pixels, for the terminal or for a drawing.
import ./bounds { Source }
import ./canvas { Canvas, Change, Layer }
import ./contours { Level, Target }
import ./exposure { may_exceed }
import ./faint
import ./glare { Glare }
import ./grid { Grid }
import ./search { rounded_down }
import ./site { Rectangle }

// A band of heat reaches up to its `ceiling`, in kW/m².
pub table Band | ceiling: F32   | symbol: Str | color: Str {
  zero         | 0.0            | " "         | "#e3e6ea"
  faint        | 2.5            | "."         | "#fffbe0"
  low          | 5.0            | ":"         | "#fff0a8"
  mild         | 10.0           | "-"         | "#fed976"
  warm         | 20.0           | "="         | "#feb24c"
  hot          | 40.0           | "+"         | "#fd8d3c"
  fierce       | 80.0           | "*"         | "#f0482a"
  extreme      | F32.infinity() | "%"         | "#c4122f"
}

pub fn Band.label(self) -> Text {
  if self is :extreme { "more" } else { "{@ceiling}" }
}

pub data Pixel { band: Band, is_over_limit: Bool = false }

// A canvas has this layer, and before it one for the heat over each band's ceiling but the last.
const over_limit: Layer = 7

pub data Frame { width: Int, height: Int } where width > 0 and height > 0

// A wall as it's seen from the front. A pixel shows the hottest of the sampled points in and around
// it, so shrinking a map never hides a hot spot.
pub type Picture { pub readonly frame: Frame, changes: List<Change> }

// Equal pixels, side by side. `y` is counted from the top.
pub data Stroke { x: Int, y: Int, size: Int, pixel: Pixel }

// Goes through the strokes in the order of reading.
pub inline fn Picture.each_stroke<E>(self, visit: fn(Stroke) fails E) {
  for i, change in @changes {
    end = if @changes.get(i + 1) is some(next) and next.x > 0 { Int(next.x) } else { @frame.width }
    visit(Stroke { x: change.x, y: change.y, size: end - change.x, pixel: pixel_of(change.layers) })
  }
}

inline fn pixel_of(layers: u8) -> Pixel {
  is_over_limit = layers >> over_limit != 0
  Pixel { band: Band.all[layers.count_ones() - Int(is_over_limit)], is_over_limit }
}

// Each row is one stroke, of no heat at all.
pub spec fn Picture.is_blank(self) -> Bool {
  @changes.size == @frame.height and every y, change in @changes {
    change.x == 0 and change.y == y and pixel_of(change.layers) == Pixel { band: :zero }
  }
}

// A fire, and what `exposure.peak` gives for it on one wall.
pub data Lighting { rectangles: [Rectangle], peak: F32 }

// Draws the most that any one of the fires casts on each point, in each of the frames.
pub fn draw(grid: Grid, fires: [Lighting], frames: [Frame]) -> List<Picture> {
  claim result.size == frames.size
  claim if every fire in fires { fire.peak == 0.0 } {
    every each in result { each.is_blank() }
  }

  draw_lit(grid, fires.filter(fire => fire.peak != 0.0), frames)
}

// Among other fires too, one whose peak is zero changes no pixel.
pub proof fn dark_fire_is_not_drawn(grid: Grid, fires: [Lighting], dark: Size, frames: [Frame]) {
  require dark < fires.size, fires[dark].peak == 0.0
  claim if draw(grid, fires, frames) returns pictures {
    identical(pictures, draw(grid, fires.without(dark), frames))
  }
}

fn draw_lit(grid: Grid, fires: [Lighting], frames: [Frame]) -> List<Picture> {
  claim result.size == frames.size
  claim if fires.is_empty() {
    every each in result { each.is_blank() }
  }

  lowest = min(F64(Band.faint.ceiling), grid.lowest_limit)
  strong = fires.filter(fire => may_exceed(fire.peak, lowest))
  light = find_light(grid, fires)
  if strong.is_empty() {
    if light is :everywhere { return frames.map(frame => plain(frame, 1 << faint.layer)) }
    if light is :from(sources) and sources.is_empty() {
      return frames.map(frame => plain(frame, 0))
    }
  }

  last_layer = if strong.is_empty() { faint.layer } else { over_limit }
  var canvases = frames.map(frame => Canvas(grid, frame.width, frame.height, last_layer + 1))
  for edit canvas in canvases {
    match light {
      :everywhere => canvas.paint(faint.layer, grid.whole(), grid.whole())
      :from(sources) => faint.paint(edit canvas, grid, sources)
    }
  }

  rising = levels(grid)
  for fire in strong {
    contours.paint(edit canvases, Glare(grid, fire.rectangles), rising)
  }

  List.filled_by(frames.size, i => Picture { frame: frames[i], changes: canvases[i].changes() })
}

fn plain(frame: Frame, layers: u8) -> Picture {
  claim if layers == 0 { result.is_blank() }

  Picture { frame, changes: List.filled_by(frame.height, y => Change { x: 0, y: u16(y), layers }) }
}

// Where a wall gets any heat at all.
type Light = everywhere | from(List<Source>)

fn find_light(grid: Grid, fires: [Lighting]) -> Light {
  length = F64(grid.wall.along().size())
  var sources = List<Source>()
  for fire in fires {
    glare = Glare(grid, fire.rectangles)
    if glare.is_lit(0.0, length) { return :everywhere }
    sources.extend(glare.sources)
  }

  :from(sources)
}

// The ceilings of the bands from `faint` up, and the limits of the surfaces.
fn levels(grid: Grid) -> List<Level> {
  var marks = List<(F32, Target)>()
  for layer in Int(Band.faint)..Int(Band.extreme) {
    marks.push((Band.all[layer].ceiling, Target { layer, patch: grid.whole() }))
  }

  for surface in grid.surfaces {
    bar = rounded_down(surface.material.limit)
    for patch in surface.patches { marks.push((bar, Target { layer: over_limit, patch })) }
  }

  marks.sort_by(mark => mark.0)
  marks
    .chunks_by(mark => mark.0)
    .map(same => Level { bar: same[0].0, targets: same.map(mark => mark.1) })
}
