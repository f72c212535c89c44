// These tests type one name in several ways, and run the command on a simulated machine.
import server/scenarios { CommandResult, run_command, write_file }
import ./main

fn run_with(command: Str, spec_text: Str, price_rows: Str, sheet_text: Str = "") -> CommandResult {
  var seen = CommandResult {}
  scenarios.run(main.main, autostart: false, () => {
    write_file("spec", spec_text)
    write_file("prices", "product,price\n{price_rows}")
    write_file("sheet", sheet_text)
    seen = run_command(command)
  })

  seen
}

test "a price for waste is refused, however its name is spelled" with scenarios {
  spec_text = "shank: 10 kg\n  method mince: labor 0\n    mince: 70%\n    waste bone: 30%\n"
  expect run_with("plan spec prices", spec_text, "mince,5\nwaſte bone,1\n") == CommandResult {
    exit_code: 1,
    stderr: "prices:3: \"waſte bone\" is waste, which has no value; to price it, name it as a "
      + "product in both files\n",
  }
}
