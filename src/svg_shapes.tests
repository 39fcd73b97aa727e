// Reads a drawing back, to see what ends up on top.
import vectors { Vec2, vec2 }

// `text` is what follows its opening tag.
pub data Shape { kind: Text, attributes: Map<Text, Text>, text: Text }

// They're in the order in which they're painted.
pub fn parse(svg: Str) -> List<Shape> {
  var shapes = List<Shape>()
  for piece in svg.replace("'", "\"").split('<') {
    (tag, some(text)) = piece.cut('>') else continue
    (kind, some(rest)) = tag.cut(' ') else continue
    var attributes = Map<Text, Text>()
    for pair in rest.split('"').list().chunks(2) {
      if pair is [name, value] { attributes[name.trim().trim_suffix("=")] = value }
    }

    shapes.push(Shape { kind, attributes, text })
  }

  shapes
}

pub fn Shape.number(self, name: Str) -> F64 { to_number(@attributes[name]) }

fn to_number(text: Str) -> F64 { text.to_float() else panic("it's a number") }

// That of the last line or filled polygon that covers the point.
pub fn color_at(shapes: [Shape], at: Vec2<F64>) -> Text? {
  for shape in reverse shapes {
    if shape.kind == "line" and shape.is_stroked_at(at) { return shape.attributes["stroke"] }
    if shape.kind == "polygon" and shape.is_filled_at(at) { return shape.attributes["fill"] }
  }

  none
}

fn Shape.is_stroked_at(self, at: Vec2<F64>) -> Bool {
  start = vec2(@number("x1"), @number("y1"))
  run = vec2(@number("x2"), @number("y2")) - start
  share = if run.length() == 0.0 { -1.0 } else { (at - start).dot(run) / run.dot(run) }
  (0.0 <= share <= 1.0 or @attributes.get("stroke-linecap") == "round")
    and (at - start - run * share.clamp(0.0, 1.0)).length() <= @number("stroke-width") / 2.0
}

fn Shape.is_filled_at(self, at: Vec2<F64>) -> Bool {
  corners = @attributes["points"].split(' ').map(pair => {
    numbers = pair.split(',').map(to_number)
    vec2(numbers[0], numbers[1]) - at
  })

  turns = List.filled_by(corners.size, i => corners[i].cross(corners[(i + 1) % corners.size]))
  @attributes["fill"] != "none" and (turns.all(turn => turn > 0.0) or turns.all(turn => turn < 0.0))
}
