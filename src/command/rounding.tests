// Moves in round figures, as the command reports and draws them.
import server/scenarios { read_file, run_command }
import ../main { with_tool }
import ./expectations { expect_advice, expect_findings }
import ./sketch { Fence, Site, box, building, front, glow, stack, timber, wall }

// Without rounding, the stack is moved 6.1 m south.
fn open_yard(round_to: F64) -> Site {
  Site {
    walls: [front(height: 7, name: "Warehouse")],
    stacks: [stack("Pallets", box(12, -6, 18, -2), flames: 6)],
    spacing: 0.5,
    round_to,
  }
}

test "a move is rounded up, and a separation isn't" with scenarios {
  expected = """
    If Pallets burns:
      Warehouse is VULNERABLE:
        (the wall itself)  panel  73.5 kW/m²  limit 15  at 15 m along, 3 m up
        The separation is 2 m. It needs 8.1 m, with the fire 6.1 m south of where it is.
      MOVE it 6.5 m south. Rechecked there, every sampled point passes.
        Its corners would be [[12, -12.5], [18, -12.5], [18, -8.5], [12, -8.5]]

    Fires that would overheat a wall: 1 of 1

    """
  expect_findings(open_yard(round_to: 0.5).file(), expected)
}

test "a leg that's a multiple already stays, and the corners aren't rounded" with scenarios {
  site = Site {
    ..open_yard(round_to: 1),
    stacks: [stack("Pallets", box(12, -6.1, 18, -2.1), flames: 6)],
  }

  expected = """
    If Pallets burns:
      Warehouse is VULNERABLE:
        (the wall itself)  panel  71.6 kW/m²  limit 15  at 15 m along, 3 m up
        The separation is 2.1 m. It needs 8.1 m, with the fire 6 m south of where it is.
      MOVE it 6 m south. Rechecked there, every sampled point passes.
        Its corners would be [[12, -12.1], [18, -12.1], [18, -8.1], [12, -8.1]]

    Fires that would overheat a wall: 1 of 1

    """
  expect_findings(site.file(), expected)
}

test "legs to the south and west are rounded up in length" with scenarios {
  warehouse = wall("Warehouse", (0, 10), (24, 0), "south", height: 7, material: "brick")
  site = Site {
    walls: [warehouse.with_window(along: 12, sill: 1, width: 2, height: 1.5)],
    stacks: [stack("Pallets", box(8, -3, 12, 0), flames: 6)],
    spacing: 0.5,
    round_to: 0.5,
  }

  expected = """
    If Pallets burns:
      Warehouse is VULNERABLE:
        Window  glass  19.9 kW/m²  limit 10  at 14 m along, 2.5 m up
        The separation is 4.61 m. It needs 7.72 m, with the fire 2.86 m south and 1.19 m west of where it is.
      MOVE it 3 m south and 1.5 m west. Rechecked there, every sampled point passes.
        Its corners would be [[6.5, -6], [10.5, -6], [10.5, -3], [6.5, -3]]

    Fires that would overheat a wall: 1 of 1

    """
  expect_findings(site.file(), expected)
}

test "a stack's own move is rounded, and not an earlier step of its search" with scenarios {
  site = Site {
    walls: [wall("Warehouse", (24, 0), (0, 18), "northeast", height: 7)],
    stacks: [stack("Crates", [(14.8, 9.4), (16.6, 11.8), (13.4, 14.2), (11.6, 11.8)], flames: 4)],
    spacing: 0.5,
    round_to: 0.25,
  }

  expected = """
    If Crates burns:
      Warehouse is VULNERABLE:
        (the wall itself)  panel  55.4 kW/m²  limit 15  at 15 m along, 2 m up
        The separation is 2 m. It needs 5.4 m, with the fire 2.72 m north and 2.04 m east of where it is.
      MOVE it 2.75 m north and 2.25 m east. Rechecked there, every sampled point passes.
        Its corners would be [[17.05, 12.15], [18.85, 14.55], [15.65, 16.95], [13.85, 14.55]]

    Fires that would overheat a wall: 1 of 1

    """
  expect_findings(site.file(), expected)
}

test "every stack's move is rounded, in a fire that spreads too" with scenarios {
  site = Site {
    walls: [front(length: 40, height: 7, name: "Warehouse")],
    stacks: [
      timber("Pallets", box(6, -5, 10, -2), flames: 4),
      timber("Crates", box(28, -6.3, 32, -3.3), flames: 5),
    ],
    buildings: [building("Stores", [glow((27, 0), (33, 0), "south", height: 3)])],
    spacing: 0.5,
    max_move: 20,
    round_to: 1,
  }

  expected = """
    If Pallets burns:
      Warehouse is VULNERABLE:
        (the wall itself)  panel  55.4 kW/m²  limit 15  at 8 m along, 2 m up
        The separation is 2 m. It needs 5.4 m, with the fire 3.4 m south of where it is.
      MOVE it 4 m south. Rechecked there, every sampled point passes.
        Its corners would be [[6, -9], [10, -9], [10, -6], [6, -6]]

    If Crates burns:
      Warehouse is VULNERABLE:
        (the wall itself)  panel  36.3 kW/m²  limit 15  at 30 m along, 2.5 m up
        The separation is 3.3 m. It needs 6 m, with the fire 2.7 m south of where it is.
      MOVE it 6 m south. Rechecked there, every sampled point passes.
        Its corners would be [[28, -12.3], [32, -12.3], [32, -9.3], [28, -9.3]]

    If Stores burns:
      It spreads to Crates.
      Warehouse is VULNERABLE:
        (the wall itself)  panel  36.3 kW/m²  limit 15  at 30 m along, 2.5 m up
        The separation is 3.3 m. It needs 6 m, with the fire 2.7 m south of where it is.

    Fires that would overheat a wall: 3 of 3

    """
  expect_findings(site.file(), expected)
}

test "rounding may take a move past max_move" with scenarios {
  site = Site { ..open_yard(round_to: 5), max_move: 7 }

  expected = """
    If Pallets burns:
      Warehouse is VULNERABLE:
        (the wall itself)  panel  73.5 kW/m²  limit 15  at 15 m along, 3 m up
        The separation is 2 m. It needs 8.1 m, with the fire 6.1 m south of where it is.
      MOVE it 10 m south. Rechecked there, every sampled point passes.
        Its corners would be [[12, -16], [18, -16], [18, -12], [12, -12]]

    Fires that would overheat a wall: 1 of 1

    """
  expect_findings(site.file(), expected)
}

test "rounding doesn't make up for a max_move that's too short" with scenarios {
  site = Site { ..open_yard(round_to: 5), max_move: 6 }
  expect_advice(site.file(), "NO POSITION was found within 6 m")
}

// The stack passes from 6.1 m south, and meets the fence at 6.4.
test "rounding never takes a stack through a fence" with scenarios {
  pen = Fence { name: "Pen", posts: [(11, 0), (11, -12.4), (19, -12.4), (19, 0)] }
  (round_to, advice) = each((0.4, "MOVE it 6.4 m south."), (0.5, "NO POSITION"))
  expect_advice(Site { ..open_yard(round_to), fences: [pen] }.file(), advice)
}

// The stack passes between the walls from 6.1 to 6.4 m south.
test "a stack that rounding would take too near another wall goes another way" with scenarios {
  (round_to, advice) =
    each((0.4, "MOVE it 6.4 m south."), (0.5, "MOVE it 6.5 m south and 16 m east."))
  var site = open_yard(round_to)
  site.walls.insert(0, wall("Mill", (30, -20.5), (0, -20.5), "north", height: 7))
  expect_advice(site.file(), advice)
}

test "--svg draws a stack where its rounded move puts it" with scenarios {
  with_tool(() => {
    _ = run_command("- --svg maps.svg", input: open_yard(round_to: 0.5).file())
    drawn = read_file("maps.svg") else panic("it was saved")

    // The wall's 30 m fill 680 pixels, from x = 100 at y = 50.
    expect drawn.contains(`<polygon points="372,333.3 508,333.3 508,242.7 372,242.7"`)
    expect drawn.contains("<title>Pallets, moved 6.5 m south</title>")
  })
}

test "a stack between two walls gets a rounded move past their ends" with scenarios {
  site = Site {
    walls: [front(length: 20, name: "Warehouse"), wall("Mill", (20, -17.6), (0, -17.6), "north")],
    stacks: [stack("Pallets", box(11, -6.2, 15, -2.2), flames: 6)],
    max_move: 25,
    round_to: 1,
  }

  expected = """
    If Pallets burns:
      Warehouse is VULNERABLE:
        (the wall itself)  panel  59.1 kW/m²  limit 15  at 13 m along, 3 m up
        The separation is 2.2 m. It needs 6.6 m, with the fire 4.4 m south of where it is.
      Mill passes, with up to 5.5 kW/m².
      MOVE it 4 m south and 9 m east. Rechecked there, every sampled point passes.
        Its corners would be [[20, -10.2], [24, -10.2], [24, -6.2], [20, -6.2]]

    Fires that would overheat a wall: 1 of 1

    """
  expect_findings(site.file(), expected)
}
