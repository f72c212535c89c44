// These tests run the real main on a simulated machine.
import server/scenarios { CommandResult, run_command, write_file }

const example_spec: [u8] = embed "../examples/hindquarter.cuts"
const example_prices: [u8] = embed "../examples/prices.csv"
const example_plan: [u8] = embed "../examples/plan.txt"

fn with_tool(scene: fn()) {
  scenarios.run(
    main,
    autostart: false,
    files: [("spec", example_spec), ("prices", example_prices)],
    scene,
  )
}

test "check accepts the example" with scenarios {
  with_tool(() => {
    expect run_command("check spec") == CommandResult { stdout: "Every method's yields add up.\n" }
  })
}

test "check lists every problem, with its file and line" with scenarios {
  with_tool(() => {
    write_file("spec", "loin: 1 kg\n  method a: labor 0\n    steak: 99%\nri\u{1b}b: 2 kg\n")
    expect run_command("check spec") == CommandResult {
      exit_code: 1,
      stderr: "spec:2: the shares of method \"a\" total 99%, which is 1% short\n"
        + "spec:4: \"ri\\x1bb\" has no method under it\n",
    }
  })
}

test "a comment can't swallow the cuts after a lone carriage return" with scenarios {
  with_tool(() => {
    write_file(
      "spec",
      "a: 1 kg\n method m: labor 0\n  x: 100% # note\rb: 2 kg\r method m: labor 0\r  x: 100%\r",
    )
    write_file("prices", "product,price\nx,1")
    expect run_command(each("check spec", "plan spec prices"))
      == CommandResult { exit_code: 1, stderr: "spec:3: end each line with LF or CR LF\n" }
  })
}

test "a comment can't hand one cut's methods to the cut above" with scenarios {
  with_tool(() => {
    first_line = each("# round: 36.5 kg", "#A1 round: 36.5 kg")
    write_file("spec", example_spec.utf8_lossy().replace("round: 36.5 kg", first_line))
    expect run_command(each("check spec", "plan spec prices")) == CommandResult {
      exit_code: 1,
      stderr: "spec:27: this comment reads as a cut or a piece, but the method on line 28 isn't "
        + "commented out with it\n",
    }
  })
}

test "a file that can't be read, or a wrong command line, exits with 2" with scenarios {
  with_tool(() => {
    expect run_command("check x")
      == CommandResult { exit_code: 2, stderr: "cutplan: \"x\": no such file or folder\n" }
    expect run_command("check").exit_code == 2
    expect run_command("--help").stdout.contains("usage")
  })
}

test "plan prints the example's instructions" with scenarios {
  with_tool(() => {
    expect run_command("plan spec prices") == CommandResult { stdout: example_plan.utf8_lossy() }
  })
}

test "a missing price is reported once, and holds up only the cuts that need it" with scenarios {
  with_tool(() => {
    write_file(
      "spec",
      """
        rib: 2 kg
          method roast: labor 0
            roast: 100%
          method mince: labor 0
            Trim A: 100%
        shin: 1 kg
          method roast: labor 1
            roast: 100%
        neck: 3 kg
          method mince: labor 0
            trim a: 100%
        """,
    )
    write_file("prices", "product,price\nroast,10\ntrim A,\n")
    expect run_command("plan spec prices") == CommandResult {
      exit_code: 3,
      stderr: "spec:5: no price for \"Trim A\"\n",
      stdout: """
        CUTTING INSTRUCTIONS     kg  per kg  value  margin

        rib                   2.000                 NOT PLANNED: a price is missing

        shin                  1.000           9.00
          method roast                              only method
            roast             1.000   10.00  10.00
            labor                            -1.00

        neck                  3.000                 NOT PLANNED: a price is missing

        PRODUCTS              1.000          10.00
          roast               1.000   10.00  10.00

        WASTE                 0.000
        LABOR                                -1.00
        TOTAL                 1.000           9.00  INCOMPLETE: only the planned cuts

        """,
    }
  })
}

test "a tie is told apart from a lead that's too small to print" with scenarios {
  with_tool(() => {
    write_file("spec", "rib: 1 kg\n method a: labor 0\n  x: 100%\n method b: labor 0\n  y: 100%")
    write_file("prices", "product,price\nx,5\ny,5")
    expect run_command("plan spec prices").stdout.contains("  tied with b\n")
    write_file("prices", "product,price\nx,5\ny,5.0001")
    expect run_command("plan spec prices").stdout.contains("  less than 0.01 over a\n")
    write_file("prices", "product,price\nx,5\ny,5.01")
    expect run_command("plan spec prices").stdout.contains("  0.01 over a\n")
  })
}

test "no plan is printed from a file with a mistake in it" with scenarios {
  with_tool(() => {
    write_file("prices", "product,price\nx,5\nx,6")
    expect run_command("plan spec prices")
      == CommandResult { exit_code: 1, stderr: "prices:3: \"x\" is already on line 2\n" }
    write_file("spec", "rib: 1 kg")
    expect run_command("plan spec prices")
      == CommandResult { exit_code: 1, stderr: "spec:1: \"rib\" has no method under it\n" }
  })
}

test "with no cut planned, there's no total to mistake for zero" with scenarios {
  with_tool(() => {
    write_file("prices", "product,price")
    result = run_command("plan spec prices")
    expect result.exit_code == 3 and result.stderr.lines().size == 12
    expect not result.stdout.contains("TOTAL")
  })
}
