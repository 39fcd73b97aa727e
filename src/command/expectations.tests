// What the tests in this folder expect of the whole command. Each is given a site file's text.
import server/scenarios { CommandResult, run_command }
import ../main { with_tool }

pub fn expect_findings(file: Str, findings: Str, exit_code: u8 = 1) {
  with_tool(() => {
    expect run_command("- --no-maps", input: file) == CommandResult { exit_code, stdout: findings }
  })
}

pub fn expect_advice(file: Str, advice: Str) {
  with_tool(() => {
    ran = run_command("- --no-maps", input: file)
    expect ran.exit_code == 1 and ran.stdout.contains(advice)
  })
}

pub fn expect_refusal(file: Str, reason: Str) {
  with_tool(() => {
    expect run_command("- --no-maps", input: file)
      == CommandResult { exit_code: 2, stderr: "firespread: {reason}\n" }
  })
}
