// Things that are against a wall to the centimeter, and those that are too far into it.
import server/scenarios
import ./expectations { expect_findings, expect_refusal }
import ./sketch { Fence, Part, Position, Site, Wall, building, front, glow, stack, wall }

// Few places on this wall are a whole number of centimeters east and north. It's 31.6228 m long.
fn slanted_wall() -> Wall {
  wall("Front", (0, 0), (30, 10), "south", material: "concrete")
}

fn slanted_site() -> Site {
  glazed = slanted_wall().with_window(along: 20, sill: 3, width: 4, height: 2)
  Site { walls: [glazed], spacing: 10, max_move: 1 }
}

test "a building that's against a wall to the centimeter casts its full power" with scenarios {
  joinery = building("Joinery", [glow((20, 6.67), (5, 1.67), "north")])
  site = Site { ..slanted_site(), buildings: [joinery] }

  expected = """
    If Joinery burns:
      Front is VULNERABLE:
        Window  glass  168.0 kW/m²  limit 10  at 20 m along, 3 m up
        The separation is 0 m. Even 1 m more wouldn't be enough.

    Fires that would overheat a wall: 1 of 1

    """
  expect_findings(site.file(), expected)
}

test "a building that's 5 cm into a wall touches it, and a deeper one is behind it" with scenarios {
  site = Site {
    walls: [front("concrete", length: 20).with_window(along: 14, sill: 3, width: 4, height: 2)],
    buildings: [
      building("Near", [glow((15, 0.05), (5, 0.05), "north")]),
      building("Behind", [glow((15, 0.051), (5, 0.051), "north")]),
    ],
    spacing: 10,
    max_move: 1,
  }

  expected = """
    If Near burns:
      Front is VULNERABLE:
        Window  glass  168.0 kW/m²  limit 10  at 14 m along, 3 m up
        The separation is 0 m. Even 1 m more wouldn't be enough.

    If Behind burns:
      Front passes, with no heat at all.

    Fires that would overheat a wall: 1 of 2

    """
  expect_findings(site.file(), expected)
}

test "a stack that's against a wall to the centimeter is surveyed" with scenarios {
  pallets = stack("Pallets", [(20, 6.67), (5, 1.67), (6, -1.33), (21, 3.67)], flames: 4)
  site = Site { ..slanted_site(), stacks: [pallets] }

  expected = """
    If Pallets burns:
      Front is VULNERABLE:
        Window  glass  100.0 kW/m²  limit 10  at 20 m along, 3 m up
        The separation is 0 m. Even 1 m more wouldn't be enough.
      NO POSITION was found within 1 m that's free and passes.

    Fires that would overheat a wall: 1 of 1

    """
  expect_findings(site.file(), expected)
}

// The wall and a fence make a corner at [0, 0].
fn corner_with(corners: [Position]) -> Site {
  Site {
    walls: [front("concrete", length: 20).with_window(along: 2, sill: 2, width: 2, height: 2)],
    stacks: [stack("Pallets", corners, flames: 3)],
    fences: [Fence { name: "Mesh", posts: [(0, 0), (0, -30), (20, -30)] }],
    spacing: 2,
  }
}

test "a stack in a corner is slid out of both, and its move starts from there" with scenarios {
  site = corner_with([(-0.03, 0.05), (2.97, 0.05), (2.97, -1.95), (-0.03, -1.95)])

  expected = """
    If Pallets burns:
      Front is VULNERABLE:
        Window  glass  100.0 kW/m²  limit 10  at 2 m along, 2 m up
        The separation is 0 m. It needs 5 m, with the fire 5 m south of where it is.
      MOVE it 5 m south. Rechecked there, every sampled point passes.
        Its corners would be [[0, -7], [3, -7], [3, -5], [0, -5]]

    Fires that would overheat a wall: 1 of 1

    """
  expect_findings(site.file(), expected)
}

test "a stack that's over 5 cm into a wall is refused" with scenarios {
  site = corner_with([(5, 0.051), (8, 0.051), (8, -2), (5, -2)])
  expect_refusal(site.file(), `stack "Pallets": it overlaps "Front", which it may only touch`)
}

fn clad_for(width: F64) -> Site {
  cladding = Part {
    name: "Cladding",
    along: 0,
    sill: 3,
    width,
    height: 3,
    material: "foam-cored panel",
  }

  Site {
    walls: [Wall { ..slanted_wall(), parts: [cladding] }],
    stacks: [stack("Pallets", [(31, 7), (34, 8), (35, 5), (32, 4)], flames: 5)],
    max_move: 0.5,
  }
}

test "cladding that's as long as its wall to the centimeter is judged to the end" with scenarios {
  expected = """
    If Pallets burns:
      Front is VULNERABLE:
        Cladding  foam-cored panel  24.2 kW/m²  limit 15  at 31.622 m along, 3 m up
        The separation is 3.16 m. Even 0.5 m more wouldn't be enough.
      NO POSITION was found within 0.5 m that's free and passes.

    Fires that would overheat a wall: 1 of 1

    """
  expect_findings(clad_for(31.63).file(), expected)
}

test "cladding that's over 5 cm longer than its wall is refused" with scenarios {
  expect_refusal(
    clad_for(31.68).file(),
    `wall "Front", part "Cladding": it reaches past the edge of the wall`,
  )
}
