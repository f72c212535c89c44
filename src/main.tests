// These test the command line, `check`, and how a command stops at a file that it can't use.
import server/scenarios { CommandResult }
import ./machine { cutplan, example_prices, example_spec }

test "check accepts the example" with scenarios {
  expect cutplan("check spec", example_spec)
    == CommandResult { stdout: "Every method's yields add up.\n" }
}

test "check adds up an inner method's shares to the last decimal" with scenarios {
  spec_text = """
    rib: 12 kg
      method seamed: labor 3
        eye: 60%
          method steaks: labor 0 + 0.5/kg
            ribeye: 90%
            trim 50CL: 10%
        trim 50CL: 25%
        waste bone: 15%
    """
  expect cutplan("check spec", spec_text)
    == CommandResult { stdout: "Every method's yields add up.\n" }
  expect cutplan("check spec", spec_text.replace("90%", "89.9999%")) == CommandResult {
    exit_code: 1,
    stderr: "spec:4: the shares of method \"steaks\" total 99.9999%, which is 0.0001% short\n",
  }
}

test "check lists every problem, with its file and line" with scenarios {
  spec_text = "loin: 1 kg\n  method a: labor 0\n    steak: 99%\nri\u{1b}b: 2 kg\n"
  expect cutplan("check spec", spec_text) == CommandResult {
    exit_code: 1,
    stderr: "spec:2: the shares of method \"a\" total 99%, which is 1% short\n"
      + "spec:4: \"ri\\x1bb\" has no method under it\n",
  }
}

test "a comment can't swallow the cuts after a lone carriage return" with scenarios {
  spec_text =
    "a: 1 kg\n method m: labor 0\n  x: 100% # note\rb: 2 kg\r method m: labor 0\r  x: 100%\r"
  prices_text = "product,price\nx,1"
  expect cutplan(each("check spec", "plan spec prices"), spec_text, prices_text)
    == CommandResult { exit_code: 1, stderr: "spec:3: end each line with LF or CR LF\n" }
}

test "a file that can't be read, or a wrong command line, exits with 2" with scenarios {
  expect cutplan("check x")
    == CommandResult { exit_code: 2, stderr: "cutplan: \"x\": no such file or folder\n" }
  expect cutplan("check").exit_code == 2
  expect cutplan("--help").stdout.contains("usage")
}

test "no plan is printed from a file with a mistake in it" with scenarios {
  prices_text = "product,price\nx,5\nx,6"
  expect cutplan("plan spec prices", example_spec, prices_text)
    == CommandResult { exit_code: 1, stderr: "prices:3: \"x\" is already on line 2\n" }
  expect cutplan("plan spec prices", "rib: 1 kg", prices_text)
    == CommandResult { exit_code: 1, stderr: "spec:1: \"rib\" has no method under it\n" }
}
