// These tests type one name in several ways, and run the command on a simulated machine.
import random { Rng }
import server/scenarios { CommandResult, run_command, write_file }
import ./main
import ./samples

fn run_with(command: Str, spec_text: Str, price_rows: Str, sheet_text: Str = "") -> CommandResult {
  var seen = CommandResult {}
  scenarios.run(main.main, autostart: false, () => {
    write_file("spec", spec_text)
    write_file("prices", "product,price\n{price_rows}")
    write_file("sheet", sheet_text)
    seen = run_command(command)
  })

  seen
}

test "a price for waste is refused, however its name is spelled" with scenarios {
  spec_text = "shank: 10 kg\n  method mince: labor 0\n    mince: 70%\n    waste bone: 30%\n"
  expect run_with("plan spec prices", spec_text, "mince,5\nwaſte bone,1\n") == CommandResult {
    exit_code: 1,
    stderr: "prices:3: \"waſte bone\" is waste, which has no value; to price it, name it as a "
      + "product in both files\n",
  }
}

// In these files, each name stands between < and >.
const marked_spec = """
  <short loin>: 10 kg
    method <bone in>: labor 1
      <rib eye>: 40%
        method <thin slices>: labor 0
          <strip steak>: 100%
        method <whole>: labor 0
          <wastebone>: 50%
          <trimloin>: 50%
      <trim loin>: 10%
      <trim loin>: 20%
      <waste bone>: 25%
      <waste>: 5%
  <rib eye>: 2 kg
    method <thin slices>: labor 0
      <strip steak>: 100%
    method <whole>: labor 0
      <entrecôte>: 100%
  """

const marked_prices =
  "<strip steak>,30\n<wastebone>,1\n<trimloin>,2\n<trim loin>,3\n<entrecôte>,20\n"

const marked_sheet = "lot <short loin>: 2\nlot <rib eye>: 2\nlimit <rib eye>: <thin slices>: 3\n"

// Each list has the ways to type one letter.
const letters: List<List<Text>> = [["s", "S", "ſ"], ["k", "K", "\u{212a}"], ["ô", "Ô", "o\u{302}"]]

// Types a name that's in lower case in another way, which has to match it.
fn respelled(edit rng: Rng, name: Str) -> Text {
  var typed = ""
  for char in name.chars {
    letter = "{char}"
    ways = letters.first_where(each => each.has(letter)) else [letter, letter.upper_ascii()]
    typed += samples.pick(edit rng, ways)
  }

  typed
}

fn unmarked(text: Str) -> Text { text.replace("<", "").replace(">", "") }

fn with_names_respelled(edit rng: Rng, text: Str) -> Text {
  var typed = ""
  for part in text.split('>') {
    (before, name) = part.cut('<')
    typed += before + respelled(edit rng, name else "")
  }

  typed
}

// The weights and money in each row. They're sorted, since the summary's order goes by spelling.
fn figures(table_text: Str) -> List<Text> {
  table_text.lines().map(row => row.words().filter(word => word.has('.')).join(" ")).sorted()
}

test "respelling the names changes no figure, count against a limit or exit code" (seed: u64)
    with scenarios {
  var rng = random.new(seed)
  (last_row, exit_code): (Str, u8) =
    each(("<waste>,0", 0), ("<waste>,1", 1), ("<waste bone>,1", 1), ("<strip steak>,31", 1))
  price_rows = marked_prices + last_row
  command = "run spec prices sheet"
  plain = run_with(command, unmarked(marked_spec), unmarked(price_rows), unmarked(marked_sheet))
  seen = run_with(
    command,
    with_names_respelled(edit rng, marked_spec),
    with_names_respelled(edit rng, price_rows),
    with_names_respelled(edit rng, marked_sheet),
  )

  expect plain.exit_code == exit_code and seen.exit_code == exit_code
  expect seen.stderr.lines().size == Int(exit_code)
  expect figures(seen.stdout) == figures(plain.stdout)
  expect seen.stdout.ends_with(" 3 of 3 used\n") == (exit_code == 0)
}
