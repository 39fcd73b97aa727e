// Runs the real main on a simulated machine. This file has the tests of its files and exit codes,
// and command/ has those of what it prints and draws, by subject.
import server/scenarios { CommandResult, read_file, run_command, start_command }

pub const yard = `
  {
    "spacing": 0.5,
    "materials": {"brick": 30, "glass": 10},
    "walls": [
      {"name": "Front", "left": [0, 0], "right": [20, 0], "facing": "south", "height": 4,
       "material": "brick", "parts": [
        {"name": "Window", "along": 3, "sill": 1, "width": 2, "height": 2, "material": "glass"}
      ]},
      {"name": "Back", "left": [20, 10], "right": [0, 10], "facing": "north", "height": 4,
       "material": "brick"}
    ],
    "stacks": [
      {"name": "Pallets", "corners": [[2, -2], [6, -2], [6, -6], [2, -6]], "flame_height": 4,
       "power": 100}
    ],
    "buildings": [
      {"name": "Shed", "rectangles": [
        {"left": [19, -9], "right": [15, -9], "facing": "north", "height": 3, "power": 84}
      ]}
    ]
  }
  `

pub fn with_tool(scene: fn()) {
  scenarios.run(main, autostart: false, files: [("yard.json", yard)], scene)
}

test "a safe site exits with 0" with scenarios {
  with_tool(() => {
    ran = run_command("-", input: yard.replace(`"power": 100`, `"power": 10`))
    expect ran.exit_code == 0
    expect ran.stdout.ends_with("Fires that would overheat a wall: 0 of 2\n")
  })
}

test "a site exits with 1 if only a later fire does harm" with scenarios {
  with_tool(() => {
    swapped = yard.replace(`"power": 100`, `"power": 10`).replace(`"power": 84`, `"power": 840`)
    ran = run_command("-", input: swapped)
    expect ran.exit_code == 1 and ran.stdout.ends_with("Fires that would overheat a wall: 1 of 2\n")
  })
}

test "--svg never overwrites the site file" with scenarios {
  with_tool(() => {
    expect run_command("yard.json --svg {each("yard.json", "./yard.json")}")
      == CommandResult { exit_code: 2, stderr: "firespread: --svg would overwrite the site file\n" }
    expect read_file("yard.json") == yard
  })
}

test "a drawing that can't be saved exits with 3, and prints no findings" with scenarios {
  reason = `the drawing wasn't saved: "missing/yard.svg": no such file or folder`
  with_tool(() => {
    expect run_command("yard.json --svg missing/yard.svg")
      == CommandResult { exit_code: 3, stderr: "firespread: {reason}\n" }
  })
}

test "bad input exits with 2 and prints no findings" with scenarios {
  with_tool(() => {
    expect run_command("x")
      == CommandResult { exit_code: 2, stderr: "firespread: \"x\": no such file or folder\n" }
    expect run_command("-", input: [0xff])
      == CommandResult { exit_code: 2, stderr: "firespread: the site file isn't UTF-8\n" }
    expect run_command("-", input: yard.replace(`"glass": 10`, `"glas": 10`)) == CommandResult {
      exit_code: 2,
      stderr: `firespread: wall "Front", part "Window": "glass" isn't one of the materials` + "\n",
    }

    expect run_command("").exit_code == 2
    expect run_command("--help").stdout.contains("usage")
  })
}

test "a reader that goes away ends the tool with 141, after the drawing is saved" with scenarios {
  with_tool(() => {
    process = start_command("yard.json --svg maps.svg")
    process.close_output()
    expect process.wait_for_exit(1m) == 141
    expect read_file("maps.svg") is not none
  })
}
