// Site files that are refused, and the reasons that are given. contact.tests has overlaps.
import server/scenarios
import ./expectations { expect_refusal }
import ./sketch { Site, Stack, box, front, stack, wall }

// It's written out, since some reasons give a line.
const written = `
  {
    "materials": {"panel": 15}, "spacing": 0.5, "round_to": 0.5,
    "walls": [
      {"name": "Warehouse", "left": [0, 0], "right": [30, 0], "facing": "south", "height": 7,
       "material": "panel"}
    ],
    "stacks": [
      {"name": "Pallets", "corners": [[12, -6], [18, -6], [18, -2], [12, -2]], "flame_height": 6,
       "power": 100}
    ]
  }
  `

test "an unknown field is named, with its line given once" with scenarios {
  expect_refusal(
    written.replace(`"round_to": 0.5`, `"rounding": 0.5`),
    `line 2: "rounding": isn't allowed here`,
  )
  expect_refusal(
    written.replace(`"power": 100`, `"power": 100, "contents": "timber"`),
    `line 9: "stacks[0].contents": isn't allowed here`,
  )
}

test "a round_to of zero, or with part of a centimeter, is refused" with scenarios {
  expect_refusal(
    written.replace(`"round_to": 0.5`, each(`"round_to": 0`, `"round_to": 0.125`)),
    `line 2: "round_to": must be a whole number of centimeters, from 0.01 to 10 m`,
  )
}

fn pallets() -> Stack { stack("Pallets", box(2, -6, 6, -2), flames: 3) }

test "a wall that's over 10 km long is refused" with scenarios {
  end = each((10_000.001, 0.0), (9_000_000.0, 0.0), (8000.0, 6000.001))
  site = Site { walls: [wall("Front", (0, 0), end, "south")], stacks: [pallets()], spacing: 1000 }
  expect_refusal(site.file(), `wall "Front": it's over 10 km long`)
}

test "a stack with half of its goods, or goods over its flames, is refused" with scenarios {
  expect_refusal(
    Site { stacks: [Stack { ..pallets(), material: "glass" }] }.file(),
    `stack "Pallets": it needs both a material and a height`,
  )

  expect_refusal(
    Site { stacks: [Stack { ..pallets(), material: "glass", height: 3.001 }] }.file(),
    `stack "Pallets": it's higher than its flames`,
  )
}

test "a wall whose ends are swapped is refused with the way that they make it face" with scenarios {
  expect_refusal(
    Site { walls: [wall("Front", (24, 0), (0, 0), "south")], stacks: [pallets()] }.file(),
    `wall "Front": its ends make it face north, not south (left and right are as seen by someone `
      + "who stands in front of it)",
  )
}

test "a part's misspelled field is refused with what it may have meant" with scenarios {
  glazed = front().with_window(along: 3, sill: 1, width: 2, height: 1.5)
  expect_refusal(
    Site { walls: [glazed], stacks: [pallets()] }.file().replace("sill", "cill"),
    `line 1: "walls[0].parts[0].cill": isn't allowed here. Did you mean sill?`,
  )
}
