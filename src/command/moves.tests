// Where a stack is told to go, as the command reports it. rounding.tests has moves in round
// figures.
import json
import server/scenarios { run_command }
import ../main { with_tool, yard }
import ./expectations { expect_findings }
import ./sketch { Fence, Site, box, building, front, glow, materials_with, stack, timber, wall }

test "a stack that's fenced in is offered no position" with scenarios {
  pen = `"fences": [{"name": "Pen", "posts": [[1, 0], [1, -7], [7, -7], [7, 0]]}], "spacing"`
  with_tool(() => {
    ran = run_command("-", input: yard.replace(`"spacing"`, pen))
    expect ran.exit_code == 1 and not ran.stdout.contains("MOVE")
    expect ran.stdout.contains("  NO POSITION was found within 100 m that's free and passes.\n")
  })
}

test "stacks that can't be parted get no position" with scenarios {
  site = Site {
    walls: [front(length: 16)],
    stacks: [
      timber("Pallets", box(3, -10, 7, -7), flames: 6),
      timber("Crates", box(8, -10, 11, -7), flames: 6),
    ],
    fences: [Fence { name: "Yard", posts: [(0, 0), (0, -11), (14, -11), (14, 0)] }],
    max_move: 20,
  }

  expected = """
    If Pallets burns:
      It spreads to Crates.
      Front is VULNERABLE:
        (the wall itself)  panel  21.3 kW/m²  limit 15  at 6 m along, 3 m up
        The separation is 7 m. It needs 8.8 m, with the fire 1.8 m south of where it is.
      NO POSITION was found within 20 m that's free and passes.

    If Crates burns:
      It spreads to Pallets.
      Front is VULNERABLE:
        (the wall itself)  panel  21.3 kW/m²  limit 15  at 6 m along, 3 m up
        The separation is 7 m. It needs 8.8 m, with the fire 1.8 m south of where it is.
      NO POSITION was found within 20 m that's free and passes.

    Fires that would overheat a wall: 2 of 2

    """
  expect_findings(site.file(), expected)
}

test "a stack isn't sent to where it would light another" with scenarios {
  site = Site {
    walls: [front("brick").with_window(along: 11, sill: 1, width: 2, height: 1.5)],
    stacks: [
      stack("Pallets", box(10.4, -5, 13.4, -2), flames: 5),
      timber("Crates", box(9, -16, 13, -13), flames: 4),
    ],
    max_move: 30,
  }

  expected = """
    If Pallets burns:
      Front is VULNERABLE:
        Window             glass  51.7 kW/m²  limit 10  at 12 m along, 2.5 m up
        (the wall itself)  brick  51.7 kW/m²  limit 50  at 12 m along, 2.5 m up
        The separation is 2 m. It needs 6.5 m, with the fire 4.5 m south of where it is.
      MOVE it 2.3 m south and 5.54 m west. Rechecked there, every sampled point passes.
        Its corners would be [[4.86, -7.3], [7.86, -7.3], [7.86, -4.3], [4.86, -4.3]]

    If Crates burns:
      Front passes, with up to 2.9 kW/m².

    Fires that would overheat a wall: 1 of 2

    """
  expect_findings(site.file(), expected)
}

test "a stack isn't tucked under the window that it overheats" with scenarios {
  site = Site {
    materials: materials_with("concrete", 100),
    walls: [front("concrete", height: 8).with_window(along: 11, sill: 4.5, width: 3, height: 1.5)],
    stacks: [stack("Pallets", box(10, -6, 15, -2), flames: 4, power: 80)],
    spacing: 0.5,
    max_move: 40,
  }

  expected = """
    If Pallets burns:
      Front is VULNERABLE:
        Window  glass  21.3 kW/m²  limit 10  at 12.5 m along, 4.5 m up
        The separation is 2 m. It needs 5.7 m, with the fire 3.7 m south of where it is.
      MOVE it 3.7 m south. Rechecked there, every sampled point passes.
        Its corners would be [[10, -9.7], [15, -9.7], [15, -5.7], [10, -5.7]]

    Fires that would overheat a wall: 1 of 1

    """
  expect_findings(site.file(), expected)
}

test "stacks on opposite sides of a warehouse each go straight out" with scenarios {
  doors = [glow((28, 0), (32, 0), "south"), glow((32, 20), (28, 20), "north")]
  site = Site {
    walls: [front(length: 60, height: 8), wall("Back", (60, 20), (0, 20), "north", height: 8)],
    stacks: [
      timber("Pallets", box(28, -7, 32, -3), flames: 6),
      timber("Crates", box(28, 23, 32, 27), flames: 6),
    ],
    buildings: [building("Warehouse", doors)],
    max_move: 30,
  }

  expected = """
    If Pallets burns:
      Front is VULNERABLE:
        (the wall itself)  panel  44.3 kW/m²  limit 15  at 30 m along, 3 m up
        The separation is 3 m. It needs 6.6 m, with the fire 3.6 m south of where it is.
      Back passes, with no heat at all.
      MOVE it 5.2 m south. Rechecked there, every sampled point passes.
        Its corners would be [[28, -12.2], [32, -12.2], [32, -8.2], [28, -8.2]]

    If Crates burns:
      Front passes, with no heat at all.
      Back is VULNERABLE:
        (the wall itself)  panel  44.3 kW/m²  limit 15  at 30 m along, 3 m up
        The separation is 3 m. It needs 6.6 m, with the fire 3.6 m north of where it is.
      MOVE it 5.2 m north. Rechecked there, every sampled point passes.
        Its corners would be [[28, 28.2], [32, 28.2], [32, 32.2], [28, 32.2]]

    If Warehouse burns:
      It spreads to Pallets, Crates.
      Front is VULNERABLE:
        (the wall itself)  panel  44.3 kW/m²  limit 15  at 30 m along, 3 m up
        The separation is 3 m. It needs 6.6 m, with the fire 3.6 m south of where it is.
      Back is VULNERABLE:
        (the wall itself)  panel  44.3 kW/m²  limit 15  at 30 m along, 3 m up
        The separation is 3 m. It needs 6.6 m, with the fire 3.6 m north of where it is.

    Fires that would overheat a wall: 3 of 3

    """
  expect_findings(site.file(), expected)
}

// South of the equator, UTM's northings end at 10,000 km, as a site file's positions do.
test "a suggested position can be entered, even at the edge of the map" with scenarios {
  site = Site {
    walls: [wall("Back", (20, 9_999_992), (0, 9_999_992), "north", height: 4, material: "glass")],
    stacks: [stack("Pallets", box(16, 9_999_993, 20, 9_999_997), flames: 4)],
  }

  with_tool(() => {
    printed = run_command("- --no-maps", input: site.file()).stdout
    corners = printed.cut_text("Its corners would be ").1 else panic("there's room to the east")
    moved = site.file().replace(json.encode(site.stacks[0].corners), corners.lines()[0])
    ran = run_command("-", input: moved)
    expect (ran.exit_code, ran.stderr) == (0, "")
  })
}
