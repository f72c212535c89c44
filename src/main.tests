// These tests run the real main on a simulated machine.
import server/scenarios { CommandResult, run_command, write_file }

const example_spec: [u8] = embed "../examples/hindquarter.cuts"

fn with_tool(scene: fn()) {
  scenarios.run(main, autostart: false, files: [("spec", example_spec)], scene)
}

test "check accepts the example" with scenarios {
  with_tool(() => {
    expect run_command("check spec") == CommandResult { stdout: "Every method's yields add up.\n" }
  })
}

test "check lists every problem, with its file and line" with scenarios {
  with_tool(() => {
    write_file("spec", "loin: 1 kg\n  method a: labor 0\n    steak: 99%\nri\u{1b}b: 2 kg\n")
    expect run_command("check spec") == CommandResult {
      exit_code: 1,
      stderr: "spec:2: the shares of method \"a\" total 99%, which is 1% short\n"
        + "spec:4: \"ri\\x1bb\" has no method under it\n",
    }
  })
}

test "a file that can't be read, or a wrong command line, exits with 2" with scenarios {
  with_tool(() => {
    expect run_command("check x")
      == CommandResult { exit_code: 2, stderr: "cutplan: \"x\": no such file or folder\n" }
    expect run_command("check").exit_code == 2
    expect run_command("--help").stdout.contains("usage")
  })
}
