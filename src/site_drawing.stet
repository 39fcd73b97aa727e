// Draws the site from above, with north at the top and each suggested move.
import markup
import ./plan { Outline, Point, Segment }
import ./report { meters }
import ./site { Fire, Site }
import ./survey { Finding, Survey }

const padding = 50.0  // room for the names
const safe_color = "#2e7d32"
const unsafe_color = "#c4122f"
const fire_color = "#fd8d3c"
const wall_width = 4

// Places the site's points in a drawing. `scale` is in pixels per millimeter.
data Frame { top_left: Point, origin_x: F64, scale: F64 }

fn Frame.x(self, at: Point) -> F64 { (@origin_x + F64(at.x - @top_left.x) * @scale).round_to(1) }
fn Frame.y(self, at: Point) -> F64 { (padding + F64(@top_left.y - at.y) * @scale).round_to(1) }

// Only the names are drawn over a vulnerable wall.
pub fn shapes(site: Site, survey: Survey, width: Int, height: Int) -> Html {
  frame = fit(landmarks(site, survey), F64(width), F64(height))
  var drawn = site.fences.map(fence => stroke(frame, fence.line, "#888888", 1))
  var names = List<Html>(), vulnerable = List<Segment>()
  for i, wall in site.walls {
    if survey.findings.all(finding => finding.harm_to(i) is none) {
      drawn.push(stroke(frame, wall.line, safe_color, wall_width))
    } else {
      vulnerable.push(wall.line)
    }

    names.push(name_behind(frame, wall.line, wall.name))
  }

  for finding in survey.findings { add_fire(edit drawn, edit names, frame, finding) }
  for line in vulnerable { drawn.push(stroke(frame, line, unsafe_color, wall_width)) }
  drawn.push(scale_bar(frame, height))
  rims = survey.findings
    .flat_map(finding => covered_lines(frame, finding.fire, vulnerable))
    .map(line => rim(frame, line))
  "<rect width='{width}' height='{height}' fill='#f7f7f5' stroke='#555555'/>{rims}{drawn}{names}"
}

// The rectangles of a building that are under the walls as they're drawn, or the sides of a stack
// whose middle is.
fn covered_lines(frame: Frame, fire: Fire, walls: [Segment]) -> List<Segment> {
  // Positions are drawn to a tenth of a pixel, which can bring the two a little closer.
  reach = (F64(wall_width) / 2.0 + 0.2) / frame.scale
  match fire {
    :building(building) => building.rectangles
      .map(glow => glow.line)
      .filter(line => walls.any(wall => wall.gap_to(line).distance <= reach))
    :stack(stack) => {
      middle = center(stack.outline)
      is_covered = walls.any(wall => wall.gap_to_point(middle).distance <= reach)
      if is_covered { stack.outline.sides() } else { [] }
    }
  }
}

// Widens a fire, so that it shows around the wall that covers it.
fn rim(frame: Frame, line: Segment) -> Html {
  """
    <line x1="{frame.x(line.left)}" y1="{frame.y(line.left)}" x2="{frame.x(line.right)}" y2="{frame.y(line.right)}" stroke="{fire_color}" stroke-width="{wall_width + 6}" stroke-linecap="round"/>
    """
}

fn landmarks(site: Site, survey: Survey) -> List<Point> {
  var points = List<Point>()
  for line in site.barrier_lines() { points.extend([line.left, line.right]) }
  for stack in site.stacks { points.extend(stack.outline.corners) }
  for finding in survey.findings {
    if finding.advice is some(:move(_, to)) { points.extend(to.corners) }
  }

  points
}

fn fit(points: [Point], width: F64, height: F64) -> Frame {
  var low = points[0], high = points[0]
  for at in points {
    low = Point { x: min(low.x, at.x), y: min(low.y, at.y) }
    high = Point { x: max(high.x, at.x), y: max(high.y, at.y) }
  }

  size = high.minus(low)
  scale = min((width - 4.0 * padding) / F64(size.x), (height - 2.0 * padding) / F64(size.y))
  Frame {
    top_left: Point { x: low.x, y: high.y },
    origin_x: (width - F64(size.x) * scale) / 2.0,
    scale,
  }
}

fn add_fire(edit drawn: List<Html>, edit names: List<Html>, frame: Frame, finding: Finding) {
  match finding.fire {
    :building(building) => {
      for glow in building.rectangles { drawn.push(stroke(frame, glow.line, fire_color, 5)) }
      names.push(name_behind(frame, building.rectangles[0].line, building.name))
    }
    :stack(stack) => {
      from = center(stack.outline)
      drawn.push("<polygon points='{corner_list(frame, stack.outline)}' fill='{fire_color}'/>")
      names.push(label(frame.x(from), frame.y(from), "middle", stack.name))
      some(:move(offset, to)) = finding.advice else return
      drawn.push("""
        <polygon points="{corner_list(frame, to)}" fill="none" stroke="{safe_color}" stroke-width="2" stroke-dasharray="5 3"><title>{stack.name}, moved {report.directions(offset)}</title></polygon>
        """)
      drawn.push(stroke(frame, Segment { left: from, right: from.plus(offset) }, safe_color, 1))
    }
  }
}

fn center(outline: Outline) -> Point {
  corners = outline.corners
  Point { x: corners.sum(at => at.x) / corners.size, y: corners.sum(at => at.y) / corners.size }
}

fn corner_list(frame: Frame, outline: Outline) -> Text {
  outline.corners.map(at => "{frame.x(at)},{frame.y(at)}").join(" ")
}

fn stroke(frame: Frame, line: Segment, color: Str, width: Int) -> Html {
  """
    <line x1="{frame.x(line.left)}" y1="{frame.y(line.left)}" x2="{frame.x(line.right)}" y2="{frame.y(line.right)}" stroke="{color}" stroke-width="{width}"/>
    """
}

// The name goes on the building's side of the line, which also shows the way that it faces.
fn name_behind(frame: Frame, line: Segment, name: Str) -> Html {
  (east, north) = (F64(line.normal().x) / line.length(), F64(line.normal().y) / line.length())
  x = (frame.x(line.left) + frame.x(line.right)) / 2.0 - 10.0 * east
  y = (frame.y(line.left) + frame.y(line.right)) / 2.0 + 13.0 * north
  label(x, y, if east > 0.3 { "end" } else if east < -0.3 { "start" } else { "middle" }, name)
}

fn label(x: F64, y: F64, anchor: Str, text: Str) -> Html {
  "<text x='{x.round_to(1)}' y='{(y + 4.0).round_to(1)}' text-anchor='{anchor}'>{text}</text>"
}

// The longest bar of up to 200 pixels whose length is a power of ten.
fn scale_bar(frame: Frame, height: Int) -> Html {
  var length = 1
  while F64(length * 10) * frame.scale <= 200.0 { length *= 10 }
  end = (15.0 + F64(length) * frame.scale).round_to(1)
  y = F64(height - 15)
  caption = label(end + 6.0, y, "start", "{meters(length)} m")
  "<line x1='15' y1='{y}' x2='{end}' y2='{y}' stroke='#000000' stroke-width='2'/>{caption}"
}
