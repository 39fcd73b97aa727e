// How the report words what a fire does to a wall.
import server/scenarios { CommandResult, run_command }
import ../main { with_tool, yard }
import ./expectations { expect_findings }
import ./sketch { Site, Stack, Wall, box, front, materials_with, stack }

test "the vulnerable surfaces are named" with scenarios {
  expected = """
    If Pallets burns:
      Front is VULNERABLE:
        Window             glass  55.4 kW/m²  limit 10  at 4 m along, 2 m up
        (the wall itself)  brick  49.8 kW/m²  limit 30  at 3 m along, 2 m up
        The separation is 2 m. It needs 6.8 m, with the fire 4.8 m south of where it is.
      Back passes, with no heat at all.
      MOVE it 4.8 m south. Rechecked there, every sampled point passes.
        Its corners would be [[2, -10.8], [6, -10.8], [6, -6.8], [2, -6.8]]

    If Shed burns:
      Front passes, with up to 3.8 kW/m².
      Back passes, with no heat at all.

    Fires that would overheat a wall: 1 of 2

    """
  with_tool(() => {
    expect run_command("yard.json --no-maps") == CommandResult { exit_code: 1, stdout: expected }
  })
}

test "every vulnerable part is printed, however many there are" with scenarios {
  vents = List.filled_by(30, i => {
    `{"name": "Vent N", "along": 3, "sill": 2, "width": 0.001, "height": 0.001, "material": "glass"},`.replace(
      "N",
      "{i}",
    )
  })

  with_tool(() => {
    ran = run_command("-", input: yard.replace(`"parts": [`, `"parts": [` + vents.join("")))
    for i in 0..30 { expect ran.stdout.contains("    Vent {i} ") }
    expect ran.stdout.contains("    Window ") and ran.stdout.contains("    (the wall itself) ")
  })
}

test "heat that's barely over a limit doesn't round down to it" with scenarios {
  with_tool(() => {
    ran = run_command("-", input: yard.replace(`"glass": 10`, `"glass": 55.4`))
    expect ran.stdout.contains("just over 55.4 kW/m²")
  })
}

test "heights are from the wall's own base, which may be above the stack's" with scenarios {
  site = Site {
    materials: materials_with("panel", 36.4),
    walls: [Wall { ..front(length: 20, height: 4, name: "Upper floor"), base: 55 }],
    stacks: [Stack { ..stack("Pallets", box(8, -6, 12, -3), flames: 4.5, power: 99), base: 52 }],
    spacing: 0.5,
    max_move: 20,
  }

  expected = """
    If Pallets burns:
      Upper floor is VULNERABLE:
        (the wall itself)  panel  just over 36.4 kW/m²  limit 36.4  at 10 m along, 0 m up
        The separation is 3 m. It needs 3.1 m, with the fire 0.1 m south of where it is.
      MOVE it 0.1 m south. Rechecked there, every sampled point passes.
        Its corners would be [[8, -6.1], [12, -6.1], [12, -3.1], [8, -3.1]]

    Fires that would overheat a wall: 1 of 1

    """
  expect_findings(site.file(), expected)
}
