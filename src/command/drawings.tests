// The heat maps in the terminal, and the plan and maps that --svg draws.
import server/scenarios { CommandResult, read_file, run_command, write_file }
import ../main { with_tool, yard }
import ./sketch { Site, Wall, box, building, front, glow, stack, wall }

test "each wall that receives heat is drawn, above the findings" with scenarios {
  with_tool(() => {
    printed = run_command("yard.json").stdout
    expect printed.ends_with(run_command("yard.json --no-maps").stdout)
    lines = printed.lines()
    expect lines[0] == "Front, 20 m by 4 m, at its worst from any one fire:"

    // This row was worked out separately, by adding up small pieces of the fires.
    expect lines[5]
      == "|+++++XXXXXXXXXXXXXXXXXXXX++++++=======--------::::::::::::::::::::::::::::::|"
    expect printed.contains("[X] over its material's limit") and not printed.contains("Back, ")
  })
}

test "a wall is drawn however little heat it receives" with scenarios {
  with_tool(() => {
    dim = yard.replace(`"power": 100`, `"power": 0.01`).replace(`"power": 84`, `"power": 0.01`)
    printed = run_command("-", input: dim).stdout
    expect printed.lines()[5] == "|{".".repeat(76)}|"
    expect printed.contains("Front passes, with under 0.1 kW/m².")
  })
}

test "--svg draws every wall, and escapes the names" with scenarios {
  with_tool(() => {
    expect run_command("- --svg maps.svg", input: yard.replace("Window", "<A & B>")).exit_code == 1
    drawn = read_file("maps.svg") else panic("it was saved")
    expect drawn.contains("Front</tspan>, 20 m by 4 m: up to 55.4 kW/m² from any one fire")
    expect drawn.contains("Back</tspan>, 20 m by 4 m: no heat at all from any one fire")
    expect drawn.contains("<title>&lt;A &amp; B&gt; (glass)</title>")
  })
}

test "--svg draws the site to scale, with the suggested move" with scenarios {
  with_tool(() => {
    _ = run_command("yard.json --svg maps.svg")
    drawn = read_file("maps.svg") else panic("it was saved")

    // From the back wall to the moved stack is 20.8 m, which fills 380 pixels.
    expect drawn.contains(`y1="232.7" x2="622.7" y2="232.7" stroke="#c4122f"`)
    expect drawn.contains(`y1="50" x2="257.3" y2="50" stroke="#2e7d32"`)
    expect drawn.contains(`<polygon points="293.8,430 366.9,430 366.9,356.9 293.8,356.9"`)
    expect drawn.contains("<title>Pallets, moved 4.8 m south</title>")
  })
}

fn two_floors() -> Site {
  ground = front("brick", length: 40, height: 3, name: "Ground floor")
  Site {
    walls: [
      ground.with_window(along: 11, sill: 2, width: 3, height: 0.65, name: "Office window"),
      Wall { ..ground, name: "Upper floor", base: 3, height: 5 },
    ],
    stacks: [stack("Pallets", box(10, -10, 15, -6), flames: 6)],
    spacing: 0.5,
    max_move: 40,
  }
}

test "the plan shows a vulnerable floor in red, though the one above passes" with scenarios {
  expected = """
    If Pallets burns:
      Ground floor is VULNERABLE:
        Office window  glass  20.7 kW/m²  limit 10  at 12.5 m along, 2.65 m up
        The separation is 6 m. It needs 9.3 m, with the fire 3.3 m south of where it is.
      Upper floor passes, with up to 20.7 kW/m².
      MOVE it 3.3 m south. Rechecked there, every sampled point passes.
        Its corners would be [[10, -13.3], [15, -13.3], [15, -9.3], [10, -9.3]]

    Fires that would overheat a wall: 1 of 1

    """
  with_tool(() => {
    expect run_command("- --no-maps --svg site.svg", input: two_floors().file())
      == CommandResult { exit_code: 1, stdout: expected }
    drawn = read_file("site.svg") else panic("it was saved")
    floors = drawn.split('<').filter(tag => tag.starts_with(`line x1="100" y1="50" x2="780"`))
    expect floors.size == 2 and floors[1].contains(`stroke="#c4122f"`)
  })
}

test "a window's name is written with nothing behind it to hide its hatching" with scenarios {
  with_tool(() => {
    _ = run_command("- --no-maps --svg site.svg", input: two_floors().file())
    drawn = read_file("site.svg") else panic("it was saved")
    map = drawn.cut_text("Ground floor</tspan>").1 else panic("every wall has a map")
    expect map.contains("url(#over)") and map.contains(">Office window</text>")
    expect not map.split('<').any(tag => tag.starts_with("rect") and tag.contains("#ffffff"))
  })
}

test "a wall's map has the worst of a stack and a building, and is followed by its key"
    with scenarios {
  site = Site {
    walls: [
      front("brick", length: 24, height: 4).with_window(along: 3, sill: 1, width: 2, height: 1.5),
      wall("Back", (24, 10), (0, 10), "north", height: 4, material: "brick"),
    ],
    stacks: [stack("Pallets", box(3.5, -7, 7.5, -3), flames: 5)],
    buildings: [building("Shed", [glow((21, -7), (17, -7), "north", height: 3)])],
    spacing: 0.5,
    max_move: 20,
  }

  expected = """
    Front, 24 m by 4 m, at its worst from any one fire:
    +----------------------------------------------------------------------------+
    |====+++++++++++****++++++++++++=======---------------==============---------|
    |====+++++++++++****++++++++++++=======--------------=================-------|
    |====+++++XXXXXXX***++++++++++++=======--------------=================-------|
    |====+++++XXXXXXX***++++++++++++=======--------------=================-------|
    |====+++++XXXXXXX***++++++++++++=======--------------=================-------|
    |======+++XXXXXXX+++++++++++++========---------------=================-------|
    |======+++++++++++++++++++++++========---------------=================-------|
    +----------------------------------------------------------------------------+

    kW/m², up to: [.] 2.5  [:] 5  [-] 10  [=] 20  [+] 40  [*] 80  [%] more
    [X] over its material's limit

    If Pallets burns:
      Front is VULNERABLE:
        Window  glass  39.8 kW/m²  limit 10  at 5 m along, 2.5 m up
        The separation is 3 m. It needs 7.6 m, with the fire 4.6 m south of where it is.
      Back passes, with no heat at all.
      MOVE it 4.07 m south and 1.68 m east. Rechecked there, every sampled point passes.
        Its corners would be [[5.18, -11.07], [9.18, -11.07], [9.18, -7.07], [5.18, -7.07]]

    If Shed burns:
      Front passes, with up to 12.1 kW/m².
      Back passes, with no heat at all.

    Fires that would overheat a wall: 1 of 2

    """
  with_tool(() => {
    write_file("yard.json", site.file())
    expect run_command("yard.json") == CommandResult { exit_code: 1, stdout: expected }
  })
}
