// These test the command line, `check`, and how a command stops at a file that it can't use.
import server/scenarios { CommandResult }
import ./machine { cutplan, example_prices, example_spec }

test "check accepts the example" with scenarios {
  expect cutplan("check spec", example_spec)
    == CommandResult { stdout: "Every method's yields add up.\n" }
}

test "check adds up an inner method's shares to the last decimal" with scenarios {
  spec_text = """
    rib: 12 kg
      method seamed: labor 3
        eye: 60%
          method steaks: labor 0 + 0.5/kg
            ribeye: 90%
            trim 50CL: 10%
        trim 50CL: 25%
        waste bone: 15%
    """
  expect cutplan("check spec", spec_text)
    == CommandResult { stdout: "Every method's yields add up.\n" }
  expect cutplan("check spec", spec_text.replace("90%", "89.9999%")) == CommandResult {
    exit_code: 1,
    stderr: "spec:4: the shares of method \"steaks\" total 99.9999%, which is 0.0001% short\n",
  }
}

test "check lists every problem, with its file and line" with scenarios {
  spec_text = "loin: 1 kg\n  method a: labor 0\n    steak: 99%\nri\u{1b}b: 2 kg\n"
  expect cutplan("check spec", spec_text) == CommandResult {
    exit_code: 1,
    stderr: "spec:2: the shares of method \"a\" total 99%, which is 1% short\n"
      + "spec:4: \"ri\\x1bb\" has no method under it\n",
  }
}

test "a comment can't swallow the cuts after a lone carriage return" with scenarios {
  spec_text =
    "a: 1 kg\n method m: labor 0\n  x: 100% # note\rb: 2 kg\r method m: labor 0\r  x: 100%\r"
  prices_text = "product,price\nx,1"
  expect cutplan(each("check spec", "plan spec prices"), spec_text, prices_text)
    == CommandResult { exit_code: 1, stderr: "spec:3: end each line with LF or CR LF\n" }
}

test "a comment can't hand one cut's methods to the cut above" with scenarios {
  first_line = each("# round: 36.5 kg", "#A1 round: 36.5 kg")
  spec_text = example_spec.replace("round: 36.5 kg", first_line)
  command = each("check spec", "plan spec prices")
  expect cutplan(command, spec_text, example_prices) == CommandResult {
    exit_code: 1,
    stderr: "spec:27: this comment reads as a cut or a piece, but the method on line 28 isn't "
      + "commented out with it\n",
  }
}

const shank_prices = "product,price\nmince,5\nribeye,30\n"

// These lines stand between the shank's two methods, from line 4 on.
fn plan_with_comment(lines: Str) -> CommandResult {
  spec_text = "shank: 10 kg\n  method mince: labor 0\n    mince: 100%\n{lines}\n"
    + "  method steaks: labor 0\n    ribeye: 100%\n"
  cutplan("plan spec prices", spec_text, shank_prices)
}

const refusal_of_line_4 = CommandResult {
  exit_code: 1,
  stderr: "spec:4: this comment reads as a cut or a piece, but the method on line 5 isn't "
    + "commented out with it\n",
}

test "a commented-out cut or piece is refused, however its amount is written" with scenarios {
  line = each("# rib: 5\tkg", "# rib: 5e0 kg", "# rib: 5\u{a0}kg", "# eye: 20\t%")
  expect plan_with_comment(line) == refusal_of_line_4
}

const shank_as_steaks = CommandResult {
  stdout: """
    CUTTING INSTRUCTIONS      kg  per kg   value  margin

    shank                 10.000          300.00
      method steaks                               250.00 over mince
        ribeye            10.000   30.00  300.00
        labor                               0.00

    PRODUCTS              10.000          300.00
      ribeye              10.000   30.00  300.00

    WASTE                  0.000
    LABOR                                   0.00
    TOTAL                 10.000          300.00

    """,
}

test "a method can be commented out with a mark and a tab" with scenarios {
  expect plan_with_comment("#\t  method shin: labor 0\n#\t    shin: 100%") == shank_as_steaks
  expect plan_with_comment("#\trib: 5 kg") == refusal_of_line_4
}

test "a note with a unit but no number is accepted" with scenarios {
  expect plan_with_comment(each("# units: kg", "# shares: % of the chilled weight"))
    == shank_as_steaks
  expect plan_with_comment("# rib: 5,5 kg") == refusal_of_line_4

  spec_text = """
    shank: 10 kg
    # units: kg
      method mince: labor 0
        mince: 100%
    #\t  method shin: labor 0
    #\t    shin: 100%
      method steaks: labor 0
        ribeye: 100%
    """
  expect cutplan("plan spec prices", spec_text, shank_prices) == shank_as_steaks
}

test "a file that can't be read, or a wrong command line, exits with 2" with scenarios {
  expect cutplan("check x")
    == CommandResult { exit_code: 2, stderr: "cutplan: \"x\": no such file or folder\n" }
  expect cutplan("check").exit_code == 2
  expect cutplan("--help").stdout.contains("usage")
}

test "no plan is printed from a file with a mistake in it" with scenarios {
  prices_text = "product,price\nx,5\nx,6"
  expect cutplan("plan spec prices", example_spec, prices_text)
    == CommandResult { exit_code: 1, stderr: "prices:3: \"x\" is already on line 2\n" }
  expect cutplan("plan spec prices", "rib: 1 kg", prices_text)
    == CommandResult { exit_code: 1, stderr: "spec:1: \"rib\" has no method under it\n" }
}
