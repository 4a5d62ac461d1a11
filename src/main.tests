// These tests run the real main on a simulated machine.
import server/scenarios { CommandResult, run_command }

fn with_tool(scene: fn()) {
  scenarios.run(main, autostart: false, files: [("in.json", `{"a": [1, 2]}`)], scene)
}

test "a file or standard input is read" with scenarios {
  with_tool(() => {
    expect run_command("in.json") == CommandResult { stdout: "3 entries\na: [1, 2]\n" }
    expect run_command("-", input: "[1, 2]")
      == CommandResult { stdout: "2 entries\n[0] 1\n[1] 2\n" }
    expect run_command("", input: "[1, 2]") == CommandResult { stdout: "2 entries\n[0] 1\n[1] 2\n" }
  })
}

test "each failure has its message and exit code" with scenarios {
  with_tool(() => {
    expect run_command("x")
      == CommandResult { exit_code: 2, stderr: "glance: \"x\": no such file or folder\n" }
    expect run_command("", input: "[1,\n?]")
      == CommandResult { exit_code: 1, stderr: "glance: line 2, column 1: this isn't valid JSON\n" }
  })
}

test "the size is taken from the options, and is 23 by 80 with no terminal" with scenarios {
  with_tool(() => {
    input = "[{List.filled_by(99, index => "\"{index}{"x".repeat(99)}\"").join(",")}]"
    lines = run_command("", input: input).stdout.lines().map(line => line.size)
    expect lines.size == 23 and lines.max() == 80
    expect run_command("in.json --rows 1 --columns 8") == CommandResult { stdout: "a +2 @1\n" }
  })
}

test "a size that can't be used is refused" with scenarios {
  with_tool(() => {
    expect run_command("in.json --rows 0").exit_code == 2
    expect run_command("in.json --columns -1").exit_code == 2
    expect run_command("in.json -c 4") == CommandResult {
      exit_code: 2,
      stderr: "glance: too few columns for a fold's count and label; 7 are enough\n",
    }
  })
}

test "--open shows one fold, and refuses a label that the file doesn't have" with scenarios {
  with_tool(() => {
    expect run_command("in.json --open @1+1")
      == CommandResult { stdout: "1 more entry in a\n[1] 2\n" }
    expect run_command("in.json --open @4")
      == CommandResult { exit_code: 2, stderr: "glance: this file has no fold @4\n" }
    expect run_command("in.json --open a") == CommandResult {
      exit_code: 2,
      stderr: "glance: --open needs a label, such as @12 or @12+3\n",
    }
  })
}

test "blocks are read too, and --format overrides the guess" with scenarios {
  with_tool(() => {
    expect run_command("", input: "a 1;\nb c \{ d 2; e; }")
      == CommandResult { stdout: "4 entries\na 1\nb c \{d 2; e}\n" }
    expect run_command("--format blocks", input: "[a]")
      == CommandResult { stdout: "1 entry\n[a]\n" }
    expect run_command("--format blocks", input: "[1]")
      == CommandResult { stdout: "1 entry\n[1]\n" }
    expect run_command("--format json", input: "a 1;").exit_code == 1
  })
}
