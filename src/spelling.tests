// These tests type one name in several ways, and run the command on a simulated machine.
import random { Rng }
import server/scenarios { CommandResult }
import ./machine { cutplan, with_heading }
import ./samples

test "a limit covers a piece whatever its spacing" with scenarios {
  spec_text = """
    full loin: 10 kg
      method boneless: labor 0
        striploin: 100%
          method steaks: labor 0
            strip steak: 100%
          method whole: labor 0
            roast: 100%
    short loin: 10 kg
      method boneless: labor 0
        strip loin: 100%
          method steaks: labor 0
            strip steak: 100%
          method whole: labor 0
            roast: 100%
    """
  prices_text = with_heading("strip steak,30\nroast,20\n")
  sheet_text = "lot full loin: 5\nlot short loin: 5\nlimit striploin: steaks: 2\n"
  expect cutplan("run spec prices sheet", spec_text, prices_text, sheet_text) == CommandResult {
    stdout: """
      CUTTING INSTRUCTIONS       kg  per kg     value  margin

      LOT 1: 2 of 5          20.000            600.00
      full loin              10.000            300.00
        method boneless                                only method
          striploin          10.000            300.00
            method steaks                              100.00 over whole
              strip steak    10.000   30.00    300.00
              labor                              0.00
          labor                                  0.00

      LOT 1: 3 of 5          30.000            600.00
      full loin              10.000            200.00
        method boneless                                only method
          striploin          10.000            200.00
            method whole                               only method
              roast          10.000   20.00    200.00
              labor                              0.00
          labor                                  0.00

      LOT 2: 5 of 5          50.000          1,000.00
      short loin             10.000            200.00
        method boneless                                only method
          strip loin         10.000            200.00
            method whole                               only method
              roast          10.000   20.00    200.00
              labor                              0.00
          labor                                  0.00

      PRODUCTS              100.000          2,200.00
        roast                80.000   20.00  1,600.00
        strip steak          20.000   30.00    600.00

      WASTE                   0.000
      LABOR                                      0.00
      TOTAL                 100.000          2,200.00

      LIMITS
        striploin: steaks                              2 of 2 used

      """,
  }
}

test "the only space that counts is the one after a first word trim or waste" with scenarios {
  spec_text = """
    loin: 20 kg
      method boneless: labor 4
        striploin: 30%
        strip steak: 20%
        trim 80 CL: 10%
        trim 80CL: 15%
        trim loin: 5%
        trimloin: 5%
        wastebone: 5%
        waste bone: 10%
    """
  prices_text = with_heading(
    "strip loin,25\nstripsteak,30\ntrim 80CL,5\ntrim loin,3\ntrimloin,12\nwastebone,0.50\n"
  )
  expect cutplan("plan spec prices", spec_text, prices_text) == CommandResult {
    stdout: """
      CUTTING INSTRUCTIONS      kg  per kg   value  margin

      loin                  20.000          306.50
        method boneless                             only method
          striploin          6.000   25.00  150.00
          strip steak        4.000   30.00  120.00
          trim 80 CL         2.000    5.00   10.00
          trim 80CL          3.000    5.00   15.00
          trim loin          1.000    3.00    3.00
          trimloin           1.000   12.00   12.00
          wastebone          1.000    0.50    0.50
          waste bone         2.000
          labor                              -4.00

      PRODUCTS              12.000          282.50
        strip steak          4.000   30.00  120.00
        striploin            6.000   25.00  150.00
        trimloin             1.000   12.00   12.00
        wastebone            1.000    0.50    0.50

      TRIM POOLS             6.000           28.00
        trim 80 CL           5.000    5.00   25.00
        trim loin            1.000    3.00    3.00

      WASTE                  2.000
      LABOR                                  -4.00
      TOTAL                 20.000          306.50

      """,
  }
}

test "names that differ only in their spaces are a repeat" with scenarios {
  spec_text = "shank: 10 kg\n  method bone in: labor 0\n    ribeye: 100%\n"
  expect cutplan("plan spec prices", spec_text, with_heading("mince,5\nribeye,30\nrib eye,31\n"))
    == CommandResult { exit_code: 1, stderr: "prices:4: \"rib eye\" is already on line 3\n" }
  expect cutplan("check spec", spec_text + "  method bonein: labor 0\n    a: 100%")
    == CommandResult { exit_code: 1, stderr: "spec:4: \"shank\" already has a method \"bonein\"\n" }

  sheet_text = "lot shank: 1\nlimit shank: bone in: 1\nlimit shank: bonein: 2"
  expect cutplan("run spec prices sheet", spec_text, with_heading("ribeye,30"), sheet_text)
    == CommandResult {
      exit_code: 1,
      stderr: "sheet:3: \"shank: bonein\" already has a limit on line 2\n",
    }
}

test "a Turkish name matches its own capitals" with scenarios {
  spec_text = """
    ön kol: 10 kg
      method ayır: labor 0
        İncik: 100%
          method dilim: labor 0
            osso buco: 100%
          method çek: labor 0
            kıyma: 100%
    incik: 10 kg
      method dilim: labor 0
        osso buco: 100%
      method çek: labor 0
        kıyma: 100%
    """
  prices_text = with_heading("osso buco,30\nKIYMA,20\n")
  sheet_text = "lot ön kol: 5\nlot incik: 5\nlimit incik: dilim: 2\n"
  expect cutplan("run spec prices sheet", spec_text, prices_text, sheet_text) == CommandResult {
    stdout: """
      CUTTING INSTRUCTIONS       kg  per kg     value  margin

      LOT 1: 2 of 5          20.000            600.00
      ön kol                 10.000            300.00
        method ayır                                    only method
          İncik              10.000            300.00
            method dilim                               100.00 over çek
              osso buco      10.000   30.00    300.00
              labor                              0.00
          labor                                  0.00

      LOT 1: 3 of 5          30.000            600.00
      ön kol                 10.000            200.00
        method ayır                                    only method
          İncik              10.000            200.00
            method çek                                 only method
              kıyma          10.000   20.00    200.00
              labor                              0.00
          labor                                  0.00

      LOT 2: 5 of 5          50.000          1,000.00
      incik                  10.000            200.00
        method çek                                     only method
          kıyma              10.000   20.00    200.00
          labor                                  0.00

      PRODUCTS              100.000          2,200.00
        kıyma                80.000   20.00  1,600.00
        osso buco            20.000   30.00    600.00

      WASTE                   0.000
      LABOR                                      0.00
      TOTAL                 100.000          2,200.00

      LIMITS
        incik: dilim                                   2 of 2 used

      """,
  }
}

// In these files, each name stands between < and >.
const marked_spec = """
  <short loin>: 10 kg
    method <bone in>: labor 1
      <rib eye>: 40%
        method <thin slices>: labor 0
          <strip steak>: 100%
        method <whole>: labor 0
          <wastebone>: 50%
          <trimloin>: 50%
      <trim loin>: 10%
      <trim loin>: 20%
      <waste bone>: 25%
      <waste>: 5%
  <rib eye>: 2 kg
    method <thin slices>: labor 0
      <strip steak>: 100%
    method <whole>: labor 0
      <entrecôte>: 100%
  """

const marked_prices =
  "<strip steak>,30\n<wastebone>,1\n<trimloin>,2\n<trim loin>,3\n<entrecôte>,20\n"

const marked_sheet = "lot <short loin>: 2\nlot <rib eye>: 2\nlimit <rib eye>: <thin slices>: 3\n"

// Each list has the ways to type one character.
const spellings: List<List<Text>> = [
  [" ", "  ", "\t", "\u{a0}", "\u{202f}"],
  ["i", "I", "ı", "İ", "I\u{307}"],
  ["s", "S", "ſ"],
  ["k", "K", "\u{212a}"],
  ["ô", "Ô", "o\u{302}"],
]

fn counted_spaces(name: Str) -> (Bool, Bool) {
  (name.starts_with("trim "), name.starts_with("waste "))
}

// Moves, adds and drops any spaces but the one after a first word trim or waste.
fn respaced(edit rng: Rng, name: Str) -> Text {
  loop {
    var typed = ""
    for char in name.replace(" ", "").chars {
      if not typed.is_empty() and rng.chance(0.2) { typed += " " }
      typed.push_char(char)
    }

    if counted_spaces(typed) == counted_spaces(name) { return typed }
  }
}

// Types a name that's in lower case in another way, which has to match it.
fn respelled(edit rng: Rng, name: Str) -> Text {
  var typed = ""
  for char in respaced(edit rng, name).chars {
    plain = "{char}"
    ways = spellings.first_where(each => each.has(plain)) else [plain, plain.upper_ascii()]
    typed += samples.pick(edit rng, ways)
  }

  typed
}

fn unmarked(text: Str) -> Text { text.replace("<", "").replace(">", "") }

fn with_names_respelled(edit rng: Rng, text: Str) -> Text {
  var typed = ""
  for part in text.split('>') {
    (before, name) = part.cut('<')
    typed += before + respelled(edit rng, name else "")
  }

  typed
}

// The weights and money in each row. They're sorted, since the summary's order goes by spelling.
fn figures(table_text: Str) -> List<Text> {
  table_text.lines().map(row => row.words().filter(word => word.has('.')).join(" ")).sorted()
}

test "respelling the names changes no figure, count against a limit or exit code" (seed: u64)
    with scenarios {
  var rng = random.new(seed)
  (last_row, exit_code): (Str, u8) =
    each(("<waste>,0", 0), ("<waste>,1", 1), ("<waste bone>,1", 1), ("<strip steak>,31", 1))
  prices_text = with_heading(marked_prices + last_row)
  command = "run spec prices sheet"
  plain = cutplan(command, unmarked(marked_spec), unmarked(prices_text), unmarked(marked_sheet))
  seen = cutplan(
    command,
    with_names_respelled(edit rng, marked_spec),
    with_names_respelled(edit rng, prices_text),
    with_names_respelled(edit rng, marked_sheet),
  )

  expect plain.exit_code == exit_code and seen.exit_code == exit_code
  expect seen.stderr.lines().size == Int(exit_code)
  expect figures(seen.stdout) == figures(plain.stdout)
  expect seen.stdout.ends_with(" 3 of 3 used\n") == (exit_code == 0)
}
