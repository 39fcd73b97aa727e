// These tests run the real main on a simulated machine.
import server/scenarios { CommandResult, read_file, run_command, start_command }

pub const yard = `
  {
    "spacing": 0.5,
    "materials": {"brick": 30, "glass": 10},
    "walls": [
      {"name": "Front", "left": [0, 0], "right": [20, 0], "facing": "south", "height": 4,
       "material": "brick", "parts": [
        {"name": "Window", "along": 3, "sill": 1, "width": 2, "height": 2, "material": "glass"}
      ]},
      {"name": "Back", "left": [20, 10], "right": [0, 10], "facing": "north", "height": 4,
       "material": "brick"}
    ],
    "stacks": [
      {"name": "Pallets", "corners": [[2, -2], [6, -2], [6, -6], [2, -6]], "flame_height": 4,
       "power": 100}
    ],
    "buildings": [
      {"name": "Shed", "rectangles": [
        {"left": [19, -9], "right": [15, -9], "facing": "north", "height": 3, "power": 84}
      ]}
    ]
  }
  `

pub fn with_tool(scene: fn()) {
  scenarios.run(main, autostart: false, files: [("yard.json", yard)], scene)
}

test "the vulnerable surfaces are named" with scenarios {
  expected = """
    If Pallets burns:
      Front is VULNERABLE:
        Window             glass  55.4 kW/m²  limit 10  at 4 m along, 2 m up
        (the wall itself)  brick  49.8 kW/m²  limit 30  at 3 m along, 2 m up
        The separation is 2 m. It needs 6.8 m, with the fire 4.8 m south of where it is.
      Back passes, with no heat at all.
      MOVE it 4.8 m south. Rechecked there, every sampled point passes.
        Its corners would be [[2, -10.8], [6, -10.8], [6, -6.8], [2, -6.8]]

    If Shed burns:
      Front passes, with up to 3.8 kW/m².
      Back passes, with no heat at all.

    Fires that would overheat a wall: 1 of 2

    """
  with_tool(() => {
    expect run_command("yard.json --no-maps") == CommandResult { exit_code: 1, stdout: expected }
  })
}

test "each wall that receives heat is drawn, above the findings" with scenarios {
  with_tool(() => {
    printed = run_command("yard.json").stdout
    expect printed.ends_with(run_command("yard.json --no-maps").stdout)
    lines = printed.lines()
    expect lines[0] == "Front, 20 m by 4 m, at its worst from any one fire:"

    // This row was worked out separately, by adding up small pieces of the fires.
    expect lines[5]
      == "|+++++XXXXXXXXXXXXXXXXXXXX++++++=======--------::::::::::::::::::::::::::::::|"
    expect printed.contains("[X] over its material's limit") and not printed.contains("Back, ")
  })
}

test "a wall is drawn however little heat it receives" with scenarios {
  with_tool(() => {
    dim = yard.replace(`"power": 100`, `"power": 0.01`).replace(`"power": 84`, `"power": 0.01`)
    printed = run_command("-", input: dim).stdout
    expect printed.lines()[5] == "|{".".repeat(76)}|"
    expect printed.contains("Front passes, with under 0.1 kW/m².")
  })
}

test "a safe site exits with 0" with scenarios {
  with_tool(() => {
    ran = run_command("-", input: yard.replace(`"power": 100`, `"power": 10`))
    expect ran.exit_code == 0
    expect ran.stdout.ends_with("Fires that would overheat a wall: 0 of 2\n")
  })
}

test "it exits with 1 if only a later fire does harm" with scenarios {
  with_tool(() => {
    swapped = yard.replace(`"power": 100`, `"power": 10`).replace(`"power": 84`, `"power": 840`)
    ran = run_command("-", input: swapped)
    expect ran.exit_code == 1 and ran.stdout.ends_with("Fires that would overheat a wall: 1 of 2\n")
  })
}

test "every vulnerable part is printed, however many there are" with scenarios {
  vents = List.filled_by(30, i => {
    `{"name": "Vent N", "along": 3, "sill": 2, "width": 0.001, "height": 0.001, "material": "glass"},`.replace(
      "N",
      "{i}",
    )
  })

  with_tool(() => {
    ran = run_command("-", input: yard.replace(`"parts": [`, `"parts": [` + vents.join("")))
    for i in 0..30 { expect ran.stdout.contains("    Vent {i} ") }
    expect ran.stdout.contains("    Window ") and ran.stdout.contains("    (the wall itself) ")
  })
}

test "heat that's barely over a limit doesn't round down to it" with scenarios {
  with_tool(() => {
    ran = run_command("-", input: yard.replace(`"glass": 10`, `"glass": 55.4`))
    expect ran.stdout.contains("just over 55.4 kW/m²")
  })
}

test "--svg draws every wall, and escapes the names" with scenarios {
  with_tool(() => {
    expect run_command("- --svg maps.svg", input: yard.replace("Window", "<A & B>")).exit_code == 1
    drawn = read_file("maps.svg") else panic("it was saved")
    expect drawn.contains("Front</tspan>, 20 m by 4 m: up to 55.4 kW/m² from any one fire")
    expect drawn.contains("Back</tspan>, 20 m by 4 m: no heat at all from any one fire")
    expect drawn.contains("<title>&lt;A &amp; B&gt; (glass)</title>")
  })
}

test "--svg draws the site to scale, with the suggested move" with scenarios {
  with_tool(() => {
    _ = run_command("yard.json --svg maps.svg")
    drawn = read_file("maps.svg") else panic("it was saved")

    // From the back wall to the moved stack is 20.8 m, which fills 380 pixels.
    expect drawn.contains(`y1="232.7" x2="622.7" y2="232.7" stroke="#c4122f"`)
    expect drawn.contains(`y1="50" x2="257.3" y2="50" stroke="#2e7d32"`)
    expect drawn.contains(`<polygon points="293.8,430 366.9,430 366.9,356.9 293.8,356.9"`)
    expect drawn.contains("<title>Pallets, moved 4.8 m south</title>")
  })
}

test "--svg never overwrites the site, and a drawing that's lost exits with 3" with scenarios {
  with_tool(() => {
    expect run_command("yard.json --svg ./yard.json")
      == CommandResult { exit_code: 2, stderr: "firespread: --svg would overwrite the site file\n" }
    expect read_file("yard.json") == yard
    expect run_command("yard.json --svg missing/maps.svg").exit_code == 3
  })
}

test "bad input exits with 2 and prints no findings" with scenarios {
  with_tool(() => {
    expect run_command("x")
      == CommandResult { exit_code: 2, stderr: "firespread: \"x\": no such file or folder\n" }
    expect run_command("-", input: [0xff])
      == CommandResult { exit_code: 2, stderr: "firespread: the site file isn't UTF-8\n" }
    expect run_command("-", input: yard.replace(`"glass": 10`, `"glas": 10`)) == CommandResult {
      exit_code: 2,
      stderr: `firespread: wall "Front", part "Window": "glass" isn't one of the materials` + "\n",
    }

    expect run_command("").exit_code == 2
    expect run_command("--help").stdout.contains("usage")
  })
}

test "a reader that goes away ends the tool with 141, after the drawing is saved" with scenarios {
  with_tool(() => {
    process = start_command("yard.json --svg maps.svg")
    process.close_output()
    expect process.wait_for_exit(1m) == 141
    expect read_file("maps.svg") is not none
  })
}

const two_floors = `
  {
    "materials": {"glass": 10, "brick": 50}, "spacing": 0.5, "max_move": 40,
    "walls": [
      {"name": "Ground floor", "left": [0, 0], "right": [40, 0], "facing": "south", "height": 3,
       "material": "brick", "parts": [
        {"name": "Office window", "along": 11, "sill": 2, "width": 3, "height": 0.65,
         "material": "glass"}
      ]},
      {"name": "Upper floor", "left": [0, 0], "right": [40, 0], "facing": "south", "height": 5,
       "material": "brick", "base": 3}
    ],
    "stacks": [
      {"name": "Pallets", "corners": [[10, -10], [15, -10], [15, -6], [10, -6]], "flame_height": 6,
       "power": 100}
    ]
  }
  `

test "the plan shows a vulnerable floor in red, though the one above passes" with scenarios {
  expected = """
    If Pallets burns:
      Ground floor is VULNERABLE:
        Office window  glass  20.7 kW/m²  limit 10  at 12.5 m along, 2.65 m up
        The separation is 6 m. It needs 9.3 m, with the fire 3.3 m south of where it is.
      Upper floor passes, with up to 20.7 kW/m².
      MOVE it 3.3 m south. Rechecked there, every sampled point passes.
        Its corners would be [[10, -13.3], [15, -13.3], [15, -9.3], [10, -9.3]]

    Fires that would overheat a wall: 1 of 1

    """
  with_tool(() => {
    expect run_command("- --no-maps --svg site.svg", input: two_floors)
      == CommandResult { exit_code: 1, stdout: expected }
    drawn = read_file("site.svg") else panic("it was saved")
    floors = drawn.split('<').filter(tag => tag.starts_with(`line x1="100" y1="50" x2="780"`))
    expect floors.size == 2 and floors[1].contains(`stroke="#c4122f"`)
  })
}

test "a window's name is written with nothing behind it to hide its hatching" with scenarios {
  with_tool(() => {
    _ = run_command("- --no-maps --svg site.svg", input: two_floors)
    drawn = read_file("site.svg") else panic("it was saved")
    map = drawn.cut_text("Ground floor</tspan>").1 else panic("every wall has a map")
    expect map.contains("url(#over)") and map.contains(">Office window</text>")
    expect not map.split('<').any(tag => tag.starts_with("rect") and tag.contains("#ffffff"))
  })
}
