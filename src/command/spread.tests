// How a fire spreads from stack to stack, as the command reports it.
import server/scenarios { run_command }
import ../main { with_tool }
import ./expectations { expect_findings }
import ./sketch { Site, Stack, box, building, front, glow, stack, timber }

test "each round of a fire gets a line, and spreading alone isn't a failure" with scenarios {
  site = Site {
    walls: [front("brick")],
    stacks: [
      timber("Far", box(18.5, -23, 21.5, -20), flames: 4),
      stack("Skip", box(6, -23, 9, -20), flames: 4),
      timber("Left", box(10, -23, 13, -20), flames: 4),
      timber("Behind", box(10, -27, 13, -24), flames: 4),
    ],
  }

  expected = """
    If Far burns:
      Front passes, with up to 1.0 kW/m².

    If Skip burns:
      It spreads to Left, Behind.
      Then it spreads to Far.
      Front passes, with up to 3.5 kW/m².

    If Left burns:
      It spreads to Behind.
      Then it spreads to Far.
      Front passes, with up to 2.6 kW/m².

    If Behind burns:
      It spreads to Left.
      Then it spreads to Far.
      Front passes, with up to 2.6 kW/m².

    Fires that would overheat a wall: 0 of 4

    """
  expect_findings(site.file(), expected, exit_code: 0)
}

test "a stack that overlaps a burning one catches, whatever it tolerates" with scenarios {
  stacks = [
    timber("Drums", box(5, -15, 8, -12), flames: 4),
    timber("Cages", box(7.98, -15, 10.98, -12), flames: 4),
    timber("Bins", box(11.5, -15, 14.5, -12), flames: 4),
  ]

  site = Site {
    walls: [front("brick")],
    stacks: stacks.map(each => Stack { ..each, material: "steel" }),
  }

  expected = """
    If Drums burns:
      It spreads to Cages.
      Front passes, with up to 5.1 kW/m².

    If Cages burns:
      It spreads to Drums.
      Front passes, with up to 5.1 kW/m².

    If Bins burns:
      Front passes, with up to 2.6 kW/m².

    Fires that would overheat a wall: 0 of 3

    """
  expect_findings(site.file(), expected, exit_code: 0)
}

test "stacks that pass alone are judged together, and each is moved" with scenarios {
  site = Site {
    stacks: [
      timber("West", box(8.5, -11, 12.5, -7), flames: 6),
      timber("Middle", box(13, -11, 17, -7), flames: 6),
      timber("East", box(17.5, -11, 21.5, -7), flames: 6),
    ],
    max_move: 30,
  }

  expected = """
    If West burns:
      It spreads to Middle, East.
      Front is VULNERABLE:
        (the wall itself)  panel  32.6 kW/m²  limit 15  at 15 m along, 3 m up
        The separation is 7 m. It needs 11.6 m, with the fire 4.6 m south of where it is.
      MOVE it 8.5 m west. Rechecked there, every sampled point passes.
        Its corners would be [[0, -11], [4, -11], [4, -7], [0, -7]]

    If Middle burns:
      It spreads to West, East.
      Front is VULNERABLE:
        (the wall itself)  panel  32.6 kW/m²  limit 15  at 15 m along, 3 m up
        The separation is 7 m. It needs 11.6 m, with the fire 4.6 m south of where it is.
      MOVE it 13.8 m south. Rechecked there, every sampled point passes.
        Its corners would be [[13, -24.8], [17, -24.8], [17, -20.8], [13, -20.8]]

    If East burns:
      It spreads to West, Middle.
      Front is VULNERABLE:
        (the wall itself)  panel  32.6 kW/m²  limit 15  at 15 m along, 3 m up
        The separation is 7 m. It needs 11.6 m, with the fire 4.6 m south of where it is.
      MOVE it 8.5 m east. Rechecked there, every sampled point passes.
        Its corners would be [[26, -11], [30, -11], [30, -7], [26, -7]]

    Fires that would overheat a wall: 3 of 3

    """
  expect_findings(site.file(), expected)
}

// The pallets pass by themselves, and so does the joinery, but it would light them.
fn joinery_yard() -> Site {
  Site {
    walls: [front("brick").with_window(along: 11, sill: 1, width: 2, height: 1.5)],
    stacks: [timber("Pallets", box(10, -11, 14, -8), flames: 5)],
    buildings: [building("Joinery", [glow((15, -17), (7, -17), "north")])],
    max_move: 30,
  }
}

test "a stack that would carry a building's fire to a wall is moved" with scenarios {
  expected = """
    If Pallets burns:
      Front passes, with up to 9.0 kW/m².
      It would catch if Joinery burns, and that fire overheats a wall.
      MOVE it 2.6 m north and 6.28 m east. Rechecked there, every sampled point passes.
        Its corners would be [[16.28, -8.4], [20.28, -8.4], [20.28, -5.4], [16.28, -5.4]]

    If Joinery burns:
      It spreads to Pallets.
      Front is VULNERABLE:
        Window  glass  14.6 kW/m²  limit 10  at 12 m along, 2.5 m up
        The separation is 8 m. It needs 10.4 m, with the fire 2.4 m south of where it is.

    Fires that would overheat a wall: 1 of 2

    """
  expect_findings(joinery_yard().file(), expected)
}

test "a moved stack's line names the first fire that it burns in and that does harm"
    with scenarios {
  var site = joinery_yard()
  site.buildings.insert(0, building("Bin", [glow((15, -12), (7, -12), "north", power: 1)]))
  site.buildings.insert(1, building("Kiln", [glow((15, -12), (7, -12), "north")]))
  with_tool(() => {
    printed = run_command("- --no-maps", input: site.file()).stdout
    expect printed.lines().filter(line => line.contains("would catch"))
      == ["  It would catch if Kiln burns, and that fire overheats a wall."]
    expect printed.count("MOVE it") + printed.count("NO POSITION") == 1
  })
}
