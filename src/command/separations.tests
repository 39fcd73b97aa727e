// What's shifted for a separation, which way it goes and how far, as the command reports it.
import server/scenarios { run_command }
import ../main { with_tool, yard }
import ./expectations { expect_findings }
import ./sketch { Rectangle, Site, box, building, front, glow, materials_with, stack, timber, wall }

test "a separation is rounded down, and the one that's needed is rounded up" with scenarios {
  with_tool(() => {
    ran = run_command("-", input: yard.replace("[[2, -2], [6, -2]", "[[2, -2.006], [6, -2.006]"))
    expect ran.stdout.contains("The separation is 2 m. It needs 6.81 m, with the fire 4.8 m south")
  })
}

test "the search for a separation stops at max_move" with scenarios {
  with_tool(() => {
    ran = run_command("-", input: yard.replace(`"spacing"`, `"max_move": 4.7, "spacing"`))
    expect ran.stdout.contains("The separation is 2 m. Even 4.7 m more wouldn't be enough.")
  })
}

test "a stack that catches around the corner isn't shifted" with scenarios {
  site = Site {
    stacks: [
      timber("Pallets", box(27, -6, 31, -2), flames: 6),
      timber("Crates", box(30.5, 1, 33.5, 4), flames: 4),
    ],
    max_move: 40,
  }

  expected = """
    If Pallets burns:
      It spreads to Crates.
      Front is VULNERABLE:
        (the wall itself)  panel  63.5 kW/m²  limit 15  at 29 m along, 3 m up
        The separation is 2 m. It needs 6.6 m, with the fire 4.6 m south of where it is.
      MOVE it 4.6 m south. Rechecked there, every sampled point passes.
        Its corners would be [[27, -10.6], [31, -10.6], [31, -6.6], [27, -6.6]]

    If Crates burns:
      It spreads to Pallets.
      Front is VULNERABLE:
        (the wall itself)  panel  63.5 kW/m²  limit 15  at 29 m along, 3 m up
        The separation is 2 m. It needs 6.6 m, with the fire 4.6 m south of where it is.
      MOVE it 3.42 m north and 1.42 m east. Rechecked there, every sampled point passes.
        Its corners would be [[31.92, 4.42], [34.92, 4.42], [34.92, 7.42], [31.92, 7.42]]

    Fires that would overheat a wall: 2 of 2

    """
  expect_findings(site.file(), expected)
}

test "a stack that catches behind the wall isn't shifted" with scenarios {
  site = Site {
    stacks: [
      stack("Pallets", box(10, -6, 14, -2), flames: 6),
      timber("Racks", box(10, 1, 14, 3), flames: 4),
    ],
    max_move: 40,
  }

  expected = """
    If Pallets burns:
      It spreads to Racks.
      Front is VULNERABLE:
        (the wall itself)  panel  63.5 kW/m²  limit 15  at 12 m along, 3 m up
        The separation is 2 m. It needs 6.6 m, with the fire 4.6 m south of where it is.
      MOVE it 4.6 m south. Rechecked there, every sampled point passes.
        Its corners would be [[10, -10.6], [14, -10.6], [14, -6.6], [10, -6.6]]

    If Racks burns:
      Front passes, with no heat at all.
      It would catch if Pallets burns, and that fire overheats a wall.
      MOVE it 4.3 m north. Rechecked there, every sampled point passes.
        Its corners would be [[10, 5.3], [14, 5.3], [14, 7.3], [10, 7.3]]

    Fires that would overheat a wall: 1 of 2

    """
  expect_findings(site.file(), expected)
}

test "a stack that only heats another wall isn't shifted for this one" with scenarios {
  site = Site {
    walls: [front(), wall("Side", (30, 0), (30, 12), "east", material: "concrete")],
    stacks: [
      stack("Pallets", box(31, -6, 35, -2), flames: 6),
      timber("Crates", box(30.5, 0.5, 33.5, 3.5), flames: 4),
    ],
    max_move: 40,
  }

  expected = """
    If Pallets burns:
      It spreads to Crates.
      Front is VULNERABLE:
        (the wall itself)  panel  30.5 kW/m²  limit 15  at 30 m along, 3 m up
        The separation is 2.23 m. It needs 5.14 m, with the fire 2.59 m south and 1.3 m east of where it is.
      Side passes, with up to 104.3 kW/m².
      MOVE it 4.7 m south. Rechecked there, every sampled point passes.
        Its corners would be [[31, -10.7], [35, -10.7], [35, -6.7], [31, -6.7]]

    If Crates burns:
      Front passes, with no heat at all.
      Side passes, with up to 93.3 kW/m².
      It would catch if Pallets burns, and that fire overheats a wall.
      MOVE it 4.7 m north. Rechecked there, every sampled point passes.
        Its corners would be [[30.5, 5.2], [33.5, 5.2], [33.5, 8.2], [30.5, 8.2]]

    Fires that would overheat a wall: 1 of 2

    """
  expect_findings(site.file(), expected)
}

test "two stacks that heat a wall go straight out, though the nearer is past its end"
    with scenarios {
  site = Site {
    stacks: [
      stack("Pallets", box(24, -6, 28, -2), flames: 6),
      timber("Crates", box(30.5, -1, 33.5, 3), flames: 4),
    ],
    max_move: 40,
  }

  expected = """
    If Pallets burns:
      It spreads to Crates.
      Front is VULNERABLE:
        (the wall itself)  panel  64.1 kW/m²  limit 15  at 26 m along, 3 m up
        The separation is 0.5 m. It needs 5.73 m, with the fire 8.7 m south of where it is.
      MOVE it 4.6 m south. Rechecked there, every sampled point passes.
        Its corners would be [[24, -10.6], [28, -10.6], [28, -6.6], [24, -6.6]]

    If Crates burns:
      Front is VULNERABLE:
        (the wall itself)  panel  27.1 kW/m²  limit 15  at 30 m along, 2 m up
        The separation is 0.5 m. It needs 1 m, with the fire 0.5 m east of where it is.
      MOVE it 3.9 m east. Rechecked there, every sampled point passes.
        Its corners would be [[34.4, -1], [37.4, -1], [37.4, 3], [34.4, 3]]

    Fires that would overheat a wall: 2 of 2

    """
  expect_findings(site.file(), expected)
}

test "a stack that's too faint to be shifted still adds its heat" with scenarios {
  site = Site {
    materials: materials_with("panel", 14.72),
    stacks: [
      stack("Pallets", box(10, -6, 14, -2), flames: 6),
      timber("Bales", box(10, -9, 14, -6), flames: 4, power: 0.7),
    ],
    max_move: 40,
  }

  expected = """
    If Pallets burns:
      It spreads to Bales.
      Front is VULNERABLE:
        (the wall itself)  panel  63.6 kW/m²  limit 14.72  at 12 m along, 3 m up
        The separation is 2 m. It needs 6.7 m, with the fire 4.7 m south of where it is.
      MOVE it 4.67 m south and 11.27 m east. Rechecked there, every sampled point passes.
        Its corners would be [[21.27, -10.67], [25.27, -10.67], [25.27, -6.67], [21.27, -6.67]]

    If Bales burns:
      Front passes, with under 0.1 kW/m².
      It would catch if Pallets burns, and that fire overheats a wall.
      MOVE it 7.3 m south. Rechecked there, every sampled point passes.
        Its corners would be [[10, -16.3], [14, -16.3], [14, -13.3], [10, -13.3]]

    Fires that would overheat a wall: 1 of 2

    """
  expect_findings(site.file(), expected)
}

test "if every stack is too faint to be shifted, they all are" with scenarios {
  site = Site {
    materials: materials_with("panel", 0.05),
    stacks: [
      stack("Bales", box(10, -6, 12, -2), flames: 6, power: 0.2),
      timber("Sacks", box(12, -6, 14, -2), flames: 6, power: 0.15),
    ],
    max_move: 40,
  }

  expected = """
    If Bales burns:
      It spreads to Sacks.
      Front is VULNERABLE:
        (the wall itself)  panel  0.1 kW/m²  limit 0.05  at 11 m along, 3 m up
        The separation is 2 m. It needs 4.5 m, with the fire 2.5 m south of where it is.
      MOVE it 1.03 m south and 2.49 m west. Rechecked there, every sampled point passes.
        Its corners would be [[7.51, -7.03], [9.51, -7.03], [9.51, -3.03], [7.51, -3.03]]

    If Sacks burns:
      Front is VULNERABLE:
        (the wall itself)  panel  0.1 kW/m²  limit 0.05  at 13 m along, 3 m up
        The separation is 2 m. It needs 2.5 m, with the fire 0.5 m south of where it is.
      MOVE it 0.84 m south and 2.03 m east. Rechecked there, every sampled point passes.
        Its corners would be [[14.03, -6.84], [16.03, -6.84], [16.03, -2.84], [14.03, -2.84]]

    Fires that would overheat a wall: 2 of 2

    """
  expect_findings(site.file(), expected)
}

test "a building whose own windows light a stack isn't shifted from its wall" with scenarios {
  windows = [
    glow((10, 0), (14, 0), "south", height: 3),
    glow((30, 5), (30, 8), "east", height: 3),
    glow((14, 20), (10, 20), "north", height: 3),
  ]

  site = Site {
    stacks: [timber("Pallets", box(10, -7, 14, -3), flames: 6)],
    buildings: [building("Warehouse", windows)],
    max_move: 40,
  }

  expected = """
    If Pallets burns:
      Front is VULNERABLE:
        (the wall itself)  panel  44.3 kW/m²  limit 15  at 12 m along, 3 m up
        The separation is 3 m. It needs 6.6 m, with the fire 3.6 m south of where it is.
      MOVE it 3.9 m south. Rechecked there, every sampled point passes.
        Its corners would be [[10, -10.9], [14, -10.9], [14, -6.9], [10, -6.9]]

    If Warehouse burns:
      It spreads to Pallets.
      Front is VULNERABLE:
        (the wall itself)  panel  44.3 kW/m²  limit 15  at 12 m along, 3 m up
        The separation is 3 m. It needs 6.6 m, with the fire 3.6 m south of where it is.

    Fires that would overheat a wall: 2 of 2

    """
  expect_findings(site.file(), expected)
}

test "a building whose windows are in its slanted wall to the centimeter isn't shifted"
    with scenarios {
  corners = [(11.19, -4.87), (15.11, -4.08), (14.32, -0.16), (10.4, -0.95)]
  windows = [
    glow((9.8, 1.99), (13.72, 2.78), "south", height: 3),
    glow((28.41, 10.86), (27.81, 13.8), "east", height: 3),
    glow((9.75, 22.38), (5.83, 21.59), "north", height: 3),
  ]

  site = Site {
    walls: [wall("Front", (0, 0), (29.4, 5.96), "south")],
    stacks: [timber("Pallets", corners, flames: 6)],
    buildings: [building("Warehouse", windows)],
    max_move: 40,
  }

  expected = """
    If Pallets burns:
      Front is VULNERABLE:
        (the wall itself)  panel  44.3 kW/m²  limit 15  at 11.999 m along, 3 m up
        The separation is 2.99 m. It needs 6.6 m, with the fire 3.53 m south and 0.72 m east of where it is.
      MOVE it 3.82 m south and 0.77 m east. Rechecked there, every sampled point passes.
        Its corners would be [[11.96, -8.69], [15.88, -7.9], [15.09, -3.98], [11.17, -4.77]]

    If Warehouse burns:
      It spreads to Pallets.
      Front is VULNERABLE:
        (the wall itself)  panel  44.3 kW/m²  limit 15  at 11.999 m along, 3 m up
        The separation is 2.99 m. It needs 6.6 m, with the fire 3.53 m south and 0.72 m east of where it is.

    Fires that would overheat a wall: 2 of 2

    """
  expect_findings(site.file(), expected)
}

// Its other window is 6 m in front of the wall.
fn mill_with(wing: Rectangle) -> Site {
  mill = building("Mill", [glow((28, -6), (20, -6), "north"), wing])
  Site { walls: [front(height: 8)], buildings: [mill], max_move: 40 }
}

test "a window around the corner, or in the wall itself, doesn't set a separation" with scenarios {
  site = mill_with(each(glow((33, 8), (33, 4), "west"), glow((2, 0), (5, -0.01), "south")))

  expected = """
    If Mill burns:
      Front is VULNERABLE:
        (the wall itself)  panel  35.1 kW/m²  limit 15  at 24 m along, 2 m up
        The separation is 6 m. It needs 10.1 m, with the fire 4.1 m south of where it is.

    Fires that would overheat a wall: 1 of 1

    """
  expect_findings(site.file(), expected)
}

test "a building that's both beside a wall and in front of it goes straight out" with scenarios {
  site = mill_with(glow((35, 3), (35, -1), "west"))

  expected = """
    If Mill burns:
      Front is VULNERABLE:
        (the wall itself)  panel  35.2 kW/m²  limit 15  at 24 m along, 2 m up
        The separation is 5 m. It needs 6 m, with the fire 6.3 m south of where it is.

    Fires that would overheat a wall: 1 of 1

    """
  expect_findings(site.file(), expected)
}

test "a building that's wholly past a wall's end goes directly away" with scenarios {
  windows = [
    glow((22, -1), (22, -6), "west"),
    glow((22, -8), (22, -12), "west"),
    glow((22, 8), (22, 4), "west"),
  ]

  site = Site { walls: [front(length: 20)], buildings: [building("Mill", windows)], max_move: 30 }

  expected = """
    If Mill burns:
      Front is VULNERABLE:
        (the wall itself)  panel  31.4 kW/m²  limit 15  at 20 m along, 2 m up
        The separation is 2.23 m. It needs 4.74 m, with the fire 1.12 m south and 2.24 m east of where it is.

    Fires that would overheat a wall: 1 of 1

    """
  expect_findings(site.file(), expected)
}
