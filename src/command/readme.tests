// The first survey in README.md runs as it's shown.
import server/scenarios { run_command, write_file }
import ../main { with_tool }

const readme: [u8] = embed "../../README.md"
const example: [u8] = embed "../../examples/yard.json"

fn is_shown(text: Str) -> Bool {
  block = text.lines().map(line => if line.is_empty() { "\n" } else { "    {line}\n" }).join("")
  readme.contains("\n\n{block}\n")
}

test "README.md shows the example's whole site file, its command and its findings" with scenarios {
  arguments = "examples/yard.json --no-maps"
  expect is_shown(example.utf8() else panic("it's text"))
  expect is_shown("stet build -o tmp/firespread\ntmp/firespread {arguments}")
  with_tool(() => {
    write_file("examples/yard.json", example)
    expect is_shown(run_command(arguments).stdout)
  })
}
