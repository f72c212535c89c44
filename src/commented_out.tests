import random
import server/scenarios { CommandResult }
import ./complaints { complaints }
import ./machine { cutplan, example_prices, example_spec }
import ./notation { is_read_as_amount, parse, visible_depths, with_shares }
import ./samples

// A cut with two methods, and a comment on line 4, between them.
fn between_methods(comment: Str) -> Text {
  with_shares(["a: 100%"]) + "{comment}\n  method b: labor 0\n    b: 100%"
}

test "a comment that could be the next method's cut is refused, even if it's been reworded" {
  comment = each("#rib: 5KG", "# rib: 0 kg", "# rib: 5,5 kg today", "# sold out: rib: 5 kg")
  expect complaints(parse, between_methods(comment)) == [
    "4: this comment reads as a cut or a piece, but the method on line 5 isn't commented out with it",
  ]
}

// Every text of up to `size` of these characters.
fn all_texts(alphabet: Str, size: Int) -> List<Text> {
  if size == 0 { return [""] }

  shorter = all_texts(alphabet, size - 1)
  [""] + shorter.flat_map(text => alphabet.char_list().map(char => "{text}{char}"))
}

// The readers of a cut and a share say what an amount is, so this follows any change to them.
test "any amount that a cut or a share may have counts as one in a comment" {
  unit = each("kg", "KG", "%")
  amounts = all_texts("05.,eE+-_ \t", 4)
    .map(number => number + unit)
    .filter(amount => is_read_as_amount(amount))
  expect amounts.size > 100
  expect amounts.filter(amount => complaints(parse, between_methods("# rib: {amount}")).is_empty())
    == []
}

test "a space that looks like any other doesn't hide an amount" {
  space = each("\t", "\u{a0}", "\u{2007}", "\u{2009}", "\u{202f}", "\u{3000}")
  comment = each("rib: 5 kg", "eye: 20 %", "rib: 1 000,5 kg", "rib: 5e0 kg", "gone: rib: 5 kg")
  expect complaints(parse, between_methods("# " + comment.replace(" ", space))).size == 1
}

test "punctuation and spaces before a unit are an amount only with a digit among them" {
  unit = each("kg", "%")
  for text in all_texts("5.,+- \t\u{a0}", 3) {
    expect complaints(parse, between_methods("# since 2027: {text}{unit} of 5")).size
      == Int(text.has('5'))
  }

  word = each("e", "inf", "NaN", "in")
  expect complaints(parse, between_methods("# units: {word} {unit}")).is_empty()
}

test "a tab anywhere in a comment's margin counts as one space" {
  for margin in all_texts("# \t", 6).filter(text => text.has('#')) {
    spaced = margin.replace("\t", " ")
    expect complaints(parse, between_methods("{margin}rib: 5 kg"))
      == complaints(parse, between_methods("{spaced}rib: 5 kg"))
  }
}

test "a product isn't divided by the methods of a piece that's commented out" {
  lines: List<Str> = ["a: 100%", "# b: 26%", "", "  # why", "  method c: labor 0", "    d: 100%"]
  expect complaints(parse, with_shares(lines)) == [
    "4: this comment reads as a cut or a piece, but the method on line 7 isn't commented out with it",
  ]
}

test "other comments may stand above a method" {
  comment = each(
    "# new in 2027",
    "# checked: 2027-01-07",
    "# method c: labor 0.20/kg # was: 5%",
    "  # usual weight: 5 kg",
    "#    waste: 5%",
  )
  expect complaints(parse, between_methods(comment)).is_empty()
}

// These are the limits that README.md gives.
test "a hidden first line that isn't caught leaves its methods to the line above" {
  hidden = each(
    "# rib",
    "# rib 5 kg",
    "# rib: about 5 kg",
    "# rib: 12 lb",
    "# rib: gone # was: 5 kg",
    "  # rib: 5 kg",
    "#   rib: 5 kg",
    "# rib: 5 kg\n    c: 0%",
  )
  expect parse(between_methods(hidden))[0].piece.methods.map(method => method.name.text)
    == ["a", "b"]

  cuts = parse(with_shares(["a: 100%", "# b", "  method c: labor 0", "    d: 100%"]))
  expect cuts[0].piece.methods[0].shares[0].output is :piece(a) and a.methods[0].name.text == "c"
}

// The lines of a drawn specification, without its comments and blank lines.
fn drawn_lines(edit rng: random.Rng) -> List<Text> {
  drawn = samples.random_cuts(edit rng, :round)
  text = samples.written(edit rng, drawn).text
  text.lines().filter(line => not visible_depths(line).is_empty()).map(line => "{line}\n")
}

fn is_method_line(line: Str) -> Bool { line.trim().lower_ascii().starts_with("method ") }

// Comments out the lines from `start` up to `end`, in one of the ways that people and editors do.
fn commented_out(edit rng: random.Rng, lines: [Text], start: Int, end: Int) -> Text {
  mark = samples.pick(edit rng, ["#", "# ", "## ", "# # ", "#\t", "#\t#\t"])
  column = rng.below(9)
  hidden = lines[start..end].map(line => {
    at = min(column, line.skip(0, " "))
    "{line[..at]}{mark}{line[at..]}"
  })

  lines[..start].join("") + hidden.join("") + lines[end..].join("")
}

// If it were accepted, the method would be offered for some other piece.
test "a method is refused if its piece is commented out" (seed: u64) {
  var rng = random.new(seed)
  lines = drawn_lines(edit rng)
  depths = visible_depths(lines.join(""))
  for at, line in lines {
    if not is_method_line(line) { continue }

    piece_at =
      depths[..at].find_last_where(depth => depth < depths[at]) else panic("it has a piece")
    expect not complaints(parse, commented_out(edit rng, lines, piece_at, at)).is_empty()
  }
}

test "a whole cut or method can be commented out, which is the same as deleting it" (seed: u64) {
  var rng = random.new(seed)
  lines = drawn_lines(edit rng)
  depths = visible_depths(lines.join(""))
  for at, line in lines {
    if depths[at] > 0 and not is_method_line(line) { continue }

    size = depths[at + 1..].find_where(depth => depth <= depths[at]) else lines.size - at - 1
    end = at + 1 + size
    blanked = lines[..at].join("") + "\n".repeat(end - at) + lines[end..].join("")
    commented = commented_out(edit rng, lines, at, end)
    expect complaints(parse, commented) == complaints(parse, blanked)
    if complaints(parse, blanked).is_empty() { expect parse(commented) == parse(blanked) }
  }
}

test "a comment can't hand one cut's methods to the cut above" with scenarios {
  first_line = each("# round: 36.5 kg", "#A1 round: 36.5 kg")
  spec_text = example_spec.replace("round: 36.5 kg", first_line)
  command = each("check spec", "plan spec prices")
  expect cutplan(command, spec_text, example_prices) == CommandResult {
    exit_code: 1,
    stderr: "spec:27: this comment reads as a cut or a piece, but the method on line 28 isn't "
      + "commented out with it\n",
  }
}

const shank_prices = "product,price\nmince,5\nribeye,30\n"

// These lines stand between the shank's two methods, from line 4 on.
fn plan_with_comment(lines: Str) -> CommandResult {
  spec_text = "shank: 10 kg\n  method mince: labor 0\n    mince: 100%\n{lines}\n"
    + "  method steaks: labor 0\n    ribeye: 100%\n"
  cutplan("plan spec prices", spec_text, shank_prices)
}

const refusal_of_line_4 = CommandResult {
  exit_code: 1,
  stderr: "spec:4: this comment reads as a cut or a piece, but the method on line 5 isn't "
    + "commented out with it\n",
}

test "a commented-out cut or piece is refused, however its amount is written" with scenarios {
  line = each("# rib: 5\tkg", "# rib: 5e0 kg", "# rib: 5\u{a0}kg", "# eye: 20\t%")
  expect plan_with_comment(line) == refusal_of_line_4
}

const shank_as_steaks = CommandResult {
  stdout: """
    CUTTING INSTRUCTIONS      kg  per kg   value  margin

    shank                 10.000          300.00
      method steaks                               250.00 over mince
        ribeye            10.000   30.00  300.00
        labor                               0.00

    PRODUCTS              10.000          300.00
      ribeye              10.000   30.00  300.00

    WASTE                  0.000
    LABOR                                   0.00
    TOTAL                 10.000          300.00

    """,
}

test "a method can be commented out with a mark and a tab" with scenarios {
  expect plan_with_comment("#\t  method shin: labor 0\n#\t    shin: 100%") == shank_as_steaks
  expect plan_with_comment("#\trib: 5 kg") == refusal_of_line_4
}

test "a note with a unit but no number is accepted" with scenarios {
  expect plan_with_comment(each("# units: kg", "# shares: % of the chilled weight"))
    == shank_as_steaks
  expect plan_with_comment("# rib: 5,5 kg") == refusal_of_line_4

  spec_text = """
    shank: 10 kg
    # units: kg
      method mince: labor 0
        mince: 100%
    #\t  method shin: labor 0
    #\t    shin: 100%
      method steaks: labor 0
        ribeye: 100%
    """
  expect cutplan("plan spec prices", spec_text, shank_prices) == shank_as_steaks
}
