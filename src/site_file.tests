import ./samples { segment }

const sample = `
  {
    "spacing": 0.25,
    "materials": {"brick": 30, "glass": 10},
    "walls": [
      {"name": "Front", "left": [0, 0], "right": [20, 0], "facing": "south", "base": 0.5,
       "height": 6, "material": "brick", "parts": [
        {"name": "Window", "along": 4, "sill": 1, "width": 2.0004, "height": 1.5, "material": "glass"}
      ]}
    ],
    "stacks": [
      {"name": "Pallets", "corners": [[2, -1], [6, -1], [6, -4]], "flame_height": 5, "power": 100}
    ],
    "buildings": [
      {"name": "Shed", "rectangles": [
        {"left": [18, -9], "right": [12, -9], "facing": "north", "height": 3, "power": 84}
      ]}
    ]
  }
  `

test "a site is read in millimeters" {
  read = parse(sample)
  expect read.spacing == 250
  expect read.walls[0].line == segment(0, 0, 20_000, 0)
  expect read.walls[0].heights == Span { low: 500, high: 6500 }
  expect read.walls[0].parts == [
    Part {
      name: "Window",
      along: Span { low: 4000, high: 6000 },
      up: Span { low: 1000, high: 2500 },
      material: Material { name: "glass", limit: 10.0 },
    },
  ]
  expect read.stacks[0].rectangles().size == 3
  expect read.buildings[0].rectangles == [
    Rectangle {
      line: segment(18_000, -9000, 12_000, -9000),
      heights: Span { low: 0, high: 3000 },
      power: 84.0,
    },
  ]
}

test "the bases of the fires and the settings are read, or take their defaults" {
  plain = parse(sample.replace(`"spacing": 0.25,`, ""))
  expect (plain.spacing, plain.aisle, plain.max_move) == (100, 2000, 100_000)
  expect plain.stacks[0].heights == Span { low: 0, high: 5000 }

  read = parse(
    sample
      .replace(`"spacing"`, `"aisle": 1.5, "max_move": 7, "spacing"`)
      .replace(`"power"`, `"base": -2.5, "power"`)
  )
  expect (read.aisle, read.max_move) == (1500, 7000)
  expect read.stacks[0].heights == Span { low: -2500, high: 2500 }
  expect read.buildings[0].rectangles[0].heights == Span { low: -2500, high: 500 }
}

fn refusal(source: Str) -> Text {
  _ = parse(source) catch e { return e.message }
  "accepted"
}

fn refusal_with(right: Str, wrong: Str) -> Text { refusal(sample.replace(right, wrong)) }

test "a wall or a rectangle whose ends are swapped is refused" {
  expect refusal_with(`[0, 0], "right": [20, 0]`, `[20, 0], "right": [0, 0]`)
    .starts_with(`wall "Front": its ends make it face north, not south`)
  expect refusal_with(`"north"`, `"east"`)
    .starts_with(`building "Shed", rectangle 1: its ends make it face north, not east`)
  expect refusal_with(`"north"`, `"northeast"`) == "accepted"
  expect refusal_with("[20, 0]", "[0, 0.0004]") == `wall "Front": its ends are at the same place`
}

test "a stack may touch a wall but not overlap it by over 5 cm" {
  expect refusal_with("[6, -1]", "[6, 0]") == "accepted"
  expect refusal_with("[6, -1]", "[6, 0.05]") == "accepted"
  expect refusal_with("[6, -1]", "[6, 0.051]")
    == `stack "Pallets": it overlaps "Front", which it may only touch`
  expect refusal_with("[6, -4]", "[15, -10]")
    == `stack "Pallets": it overlaps "Shed", which it may only touch`
}

test "a refusal names what a stack is too far into, and not what it's only touching" {
  expect refusal_with("[6, -1], [6, -4]", "[6, 0.01], [15, -10]")
    == `stack "Pallets": it overlaps "Shed", which it may only touch`
}

test "a wall may be exactly 10 km long" {
  expect refusal_with("[20, 0]", each("[10000, 0]", "[8000, 6000]")) == "accepted"
}

test "a part has to fit in its wall" {
  too_large = `wall "Front", part "Window": it reaches past the edge of the wall`
  expect refusal_with(`"along": 4`, `"along": 18`) == "accepted"
  expect refusal_with(`"along": 4`, `"along": 18.051`) == too_large
  expect refusal_with(`4, "sill": 1, "width": 2.0004`, `20, "sill": 1, "width": 0.01`) == too_large
  expect refusal_with(`"sill": 1`, `"sill": 4.501`) == too_large
}

test "a part that's up to 5 cm past its wall's right end is cut off there" {
  (along, width, low) = each((18.001, 2.0, 18_001), (18.05, 2.0, 18_050), (19.999, 0.051, 19_999))
  source = sample.replace(`"along": 4`, "\"along\": {along}").replace("2.0004", "{width}")
  expect parse(source).walls[0].parts[0].along == Span { low, high: 20_000 }
}

test "a bad number or a misspelled field is refused with its line" {
  expect refusal_with(`"power": 100`, `"power": 100000`)
    == `line 11: "stacks[0].power": must be from 0.01 to 1,000 kW/m²`
  expect refusal_with(`"height": 6`, `"height": 0`).contains("must be from 0.001 to 10,000 m")
  expect refusal_with(`"glass": 10`, `"glass": "NaN"`).starts_with("line 3: ")
  expect refusal_with("[20, 0]", "[1e300, 0]").contains("must be within 10,000 km of 0")
  expect refusal_with(`"parts"`, `"windows"`).starts_with("line 6: ")
  expect refusal_with(`"Window"`, `"a\u001b[2J"`).contains("must be one line that isn't blank")
}

test "an unknown material, a repeated name, a dent, too many points or an empty list is refused" {
  expect refusal_with(`"glass": 10`, `"glas": 10`)
    == `wall "Front", part "Window": "glass" isn't one of the materials`
  expect refusal_with(`"Shed"`, `"Pallets"`) == `stacks and buildings: two are named "Pallets"`
  expect refusal_with("[6, -4]", "[9, -1]")
    == `stack "Pallets": its corners have to go once around a convex shape`
  expect refusal(sample.replace("0.25", "0.001").replace("[20, 0]", "[40, 0]"))
    == "spacing: it gives over 200,000,000 points, so make it wider"
  expect refusal(`{"materials": {}, "walls": []}`) == "walls: there has to be at least one"
  expect refusal(sample.cut_text(",\n  \"stacks\"").0 + "}")
    == "stacks and buildings: there has to be at least one"
}

test "two walls or two parts can't share a name, and a building needs a rectangle" {
  wall = `{"name": "Front", "left": [9, 9], "right": [0, 9], "facing": "north", "height": 1, "material": "brick"}`
  part = `{"name": "Window", "along": 9, "sill": 1, "width": 1, "height": 1, "material": "glass"}`
  expect refusal_with(`"walls": [`, `"walls": [` + wall + ",") == `walls: two are named "Front"`
  expect refusal_with(`"parts": [`, `"parts": [` + part + ",")
    == `the parts of wall "Front": two are named "Window"`
  expect refusal_with(`"buildings": [`, `"buildings": [{"name": "Barn", "rectangles": []},`)
    == `building "Barn": it has no rectangles`
}

test "a fence runs from each post to the next" {
  fenced = sample.replace(`"spacing"`, `"fences": [{"name": "Mesh", "posts": POSTS}], "spacing"`)
  expect parse(fenced.replace("POSTS", "[[0, 0], [0, -9], [0, -9], [9, -9]]")).fences
      .map(f => f.line)
    == [segment(0, 0, 0, -9000), segment(0, -9000, 9000, -9000)]
  expect refusal(fenced.replace("POSTS", "[[1, 1], [1, 1]]"))
    == `fence "Mesh": it needs posts at two places or more`
  expect refusal(fenced.replace("POSTS", "[[5, 0], [5, -9]]"))
    == `stack "Pallets": it overlaps "Mesh", which it may only touch`
}

test "a building's rectangle is only moved if it faces a wall and is up to 5 cm into it" {
  (y, read_as) = each((-0.001, -1), (0.0, 0), (0.001, 0), (0.002, 0), (0.05, 0), (0.051, 51))
  line = parse(sample.replace("-9]", "{y}]")).buildings[0].rectangles[0].line
  expect line == segment(18_000, read_as, 12_000, read_as)

  window = sample.replace(
    `[18, -9], "right": [12, -9], "facing": "north"`,
    `[12, 0.001], "right": [18, 0.001], "facing": "south"`,
  )

  expect parse(window).buildings[0].rectangles[0].line == segment(12_000, 1, 18_000, 1)
}

test "a building's rectangle isn't moved if it only meets the end of a slanted wall, at an angle" {
  cornered = sample
    .replace(`[0, 0], "right": [20, 0]`, `[-6, 0], "right": [3, 2]`)
    .replace(
      `[18, -9], "right": [12, -9], "facing": "north"`,
      `[6, 5], "right": [3, 2], "facing": "northwest"`,
    )

  expect parse(cornered).buildings[0].rectangles[0].line == segment(6000, 5000, 3000, 2000)
}

fn with_goods(fields: Str) -> Text {
  sample.replace(`"flame_height"`, "{fields}, \"flame_height\"")
}

test "a stack's goods stand on its base, and have a face on each side" {
  read = parse(with_goods(`"material": "glass", "height": 3, "base": 1`)).stacks[0]
  glass = Material { name: "glass", limit: 10.0 }
  expect read.goods == Goods { material: glass, height: 3000 }
  expect read.faces().map(face => (face.line, face.heights, face.material))
    == read.outline.sides().map(side => (side, Span { low: 1000, high: 4000 }, glass))
  expect parse(sample).stacks[0].faces().is_empty()
}

test "goods need a known material and a height that's within their flames" {
  expect refusal(with_goods(each(`"material": "glass"`, `"height": 3`)))
    == `stack "Pallets": it needs both a material and a height`
  expect refusal(with_goods(`"material": "oak", "height": 3`))
    == `stack "Pallets": "oak" isn't one of the materials`
  expect refusal(with_goods(`"material": "glass", "height": 5.001`))
    == `stack "Pallets": it's higher than its flames`
  expect refusal(with_goods(`"material": "glass", "height": 5`)) == "accepted"
}

// The wall has 20,001 by 6,001 points, and the stack's three sides have 12,003 columns.
test "the points on a stack's goods count toward the limit" {
  fine = with_goods(`"material": "glass", "height": HEIGHT`)
    .replace("0.25", "0.001")
    .replace(`"flame_height": 5`, `"flame_height": 9`)
  expect refusal(fine.replace("HEIGHT", "6.661")) == "accepted"
  expect refusal(fine.replace("HEIGHT", "6.662"))
    == "spacing: it gives over 200,000,000 points, so make it wider"
}

fn with_round_to(value: Str) -> Text {
  sample.replace(`"spacing"`, "\"round_to\": {value}, \"spacing\"")
}

test "round_to is read to the millimeter before it's judged" {
  (value, read_as) = each(
    ("0.01", 10),
    ("0.0096", 10),
    ("0.07", 70),
    ("0.2504", 250),
    ("10", 10_000),
    ("10.0004", 10_000),
  )
  expect parse(with_round_to(value)).round_to == read_as
  expect parse(sample).round_to == 10
}

test "a round_to that isn't whole centimeters from 0.01 to 10 m is refused by its name" {
  for value in ["0", "0.0094", "-0.5", "0.125", "0.2506", "10.001", "10.01", "1e300", "-1e308"] {
    expect refusal(with_round_to(value))
      == `line 2: "round_to": must be a whole number of centimeters, from 0.01 to 10 m`
  }

  for value in [`"0.5"`, "null", "true", "[1]", "1e999"] {
    expect refusal(with_round_to(value)).contains("round_to")
  }
}

test "an unknown field in any object is named with its own line, wherever its value is" {
  source = sample.replace(`"spacing"`, `"fences": [{"name": "Mesh", "posts": []}], "spacing"`)
  (next_field, path) = each(
    (`"fences"`, ""),
    (`"posts"`, "fences[0]."),
    (`"parts"`, "walls[0]."),
    (`"sill"`, "walls[0].parts[0]."),
    (`"corners"`, "stacks[0]."),
    (`"rectangles"`, "buildings[0]."),
    (`"power": 84`, "buildings[0].rectangles[0]."),
  )

  line = source.cut_text(next_field).0.count("\n") + 1
  for name in [
    "comment",
    "surveyor's note",
    "größe",
    "line 9: isn't allowed here",
    "z".repeat(60),
  ] {
    for value in ["1", "\n\nnull", `{"name": []}`] {
      expect refusal(source.replace(next_field, "\"{name}\": {value}, {next_field}"))
        == "line {line}: \"{path}{name}\": isn't allowed here"
    }
  }
}

test "a misspelled field is refused with what it may have meant" {
  expect refusal_with(`"sill"`, `"cill"`)
    == `line 7: "walls[0].parts[0].cill": isn't allowed here. Did you mean sill?`
}

test "an unknown field is named without the escapes that JSON doesn't need" {
  expect refusal_with(`"spacing"`, `"\"gr\u00f6\u00dfe\""`)
    == `line 2: "\"größe\"": isn't allowed here`
}
