// These tests run the real main on a simulated machine.
import server/scenarios { CommandResult, run_command }

fn with_tool(scene: fn()) {
  scenarios.run(main, autostart: false, files: [("in.json", `{"a": [1, 2]}`)], scene)
}

test "a file or standard input is read" with scenarios {
  with_tool(() => {
    expect run_command("in.json") == CommandResult { stdout: "3 entries\n" }
    expect run_command("-", input: "[1, 2]") == CommandResult { stdout: "2 entries\n" }
    expect run_command("", input: "[1, 2]") == CommandResult { stdout: "2 entries\n" }
  })
}

test "each failure has its message and exit code" with scenarios {
  with_tool(() => {
    expect run_command("x")
      == CommandResult { exit_code: 2, stderr: "glance: \"x\": no such file or folder\n" }
    expect run_command("", input: "[1,\n?]")
      == CommandResult { exit_code: 1, stderr: "glance: line 2, column 1: this isn't valid JSON\n" }
  })
}
