// These tests run the real main on a simulated machine.
import server/scenarios { CommandResult, run_command }

const quay: Str = embed "../examples/quay.json"

fn with_tool(scene: fn()) {
  scenarios.run(main, autostart: false, files: [("quay.json", quay)], scene)
}

test "a wall comes from a file or from standard input" with scenarios {
  with_tool(() => {
    from_file = run_command("quay.json")
    expect from_file.exit_code == 0 and from_file.stdout.contains("Excavation floor  7.000 m")
    expect run_command("", input: quay) == from_file
    expect run_command("-", input: quay) == from_file
  })
}

test "input that can't be used exits with 2" with scenarios {
  with_tool(() => {
    expect run_command("x")
      == CommandResult { exit_code: 2, stderr: "sheetpile: \"x\": no such file or folder\n" }
    expect run_command("", input: "\{\n[") == CommandResult {
      exit_code: 2,
      stderr: "sheetpile: must be JSON, but has a syntax error at line 2, column 1\n",
    }
  })
}
