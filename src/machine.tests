// Runs the real main on a simulated machine, for other tests.
import server/scenarios { CommandResult, run_command, write_file }
import ./main

pub const example_spec: Str = embed "../examples/hindquarter.cuts"
pub const example_prices: Str = embed "../examples/prices.csv"

// The command line can name the files "spec", "prices" and "sheet". One that isn't given is
// missing.
pub fn cutplan(
  arguments: Str,
  spec_text: Str? = none,
  prices_text: Str? = none,
  sheet_text: Str? = none,
) -> CommandResult {
  var seen = CommandResult {}
  scenarios.run(main.main, autostart: false, () => {
    if spec_text is some(text) { write_file("spec", text) }
    if prices_text is some(text) { write_file("prices", text) }
    if sheet_text is some(text) { write_file("sheet", text) }
    seen = run_command(arguments)
  })

  seen
}

pub fn with_heading(price_rows: Str) -> Text { "product,price\n{price_rows}" }
