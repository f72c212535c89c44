import random
import ./complaints { complaints }
import ./samples { Recipe, tidy }

// A specification whose only method has these lines under it, from line 3 on.
pub fn with_shares(lines: [Str]) -> Text {
  "loin: 10 kg\n  method a: labor 0\n" + lines.map(line => "    {line}\n").join("")
}

pub fn is_read_as_amount(text: Str) -> Bool {
  parse_weight(text) is not none or parse_percent(text) is not none
}

test "pieces and methods nest" {
  cuts = parse("""
    side: 150.5 KG
      Method Primals: Labor 4 + 0.25/kg
        loin: 60 %
          method whole: labor 0
            loin: 100%
        trim 80CL: 30%
        Waste bone: 10%
    """)
  expect cuts.size == 1 and cuts[0].weight == 150.5
  method = cuts[0].piece.methods[0]
  expect method.name.text == "Primals"
  expect method.labor == Labor { per_piece: 4, per_kilogram: 0.25 }
  expect method.shares[0].output is :piece(loin) and loin.methods[0].name.text == "whole"
  expect method.shares[1].output == :product(Product { name: Name("trim 80CL"), line: 6 })
  expect method.shares[2] == Share { percent: 10, output: :waste(Name("Waste bone")) }
}

test "the shares have to total exactly 100%" {
  expect complaints(parse, with_shares(["a: 33.3333%", "b: 66.6667%", "waste: 0%"])).is_empty()
  expect complaints(parse, with_shares(["a: 33.3333%", "b: 66.6666%"]))
    == [`2: the shares of method "a" total 99.9999%, which is 0.0001% short`]
  expect complaints(parse, with_shares(["a: 100%", "waste: 2.5%"]))
    == [`2: the shares of method "a" total 102.5%, which is 2.5% over`]
  expect complaints(parse, with_shares([]))
    == [`2: the shares of method "a" total 0%, which is 100% short`]
}

test "a wrong total doesn't hide another, above it or below it" {
  expect complaints(parse, with_shares(["rib: 90%", "  method b: labor 0", "    steak: 99%"])) == [
    `2: the shares of method "a" total 90%, which is 10% short`,
    `4: the shares of method "b" total 99%, which is 1% short`,
  ]
}

test "a bad share is reported once, and isn't counted as a wrong total" {
  line = each("a", "a: 50", "a: 5 kg", "a: -1%", "a: 101%", "a: 0.00001%", "a: 1,5%")
  expect complaints(parse, with_shares([line]))
    == [`3: expected a share from 0% to 100%, with up to 4 decimals, as in "steak: 12.5%"`]
}

test "a line in the wrong place, or with a part missing, is refused" {
  expect complaints(parse, "# nothing") == ["1: there are no cuts"]
  expect complaints(parse, "loin: 1 kg") == [`1: "loin" has no method under it`]
  expect complaints(parse, "method a: labor 0")
    == [`1: expected a large cut, as in "loin: 12.5 kg"`]
  expect complaints(parse, ": 1 kg\n method a: labor 0\n  b: 100%")
    == [`1: expected a large cut, as in "loin: 12.5 kg"`]
  expect complaints(parse, "loin: 1 kg\n  {each("steak: 100%", "method: labor 0")}")
    == [`2: expected a method, as in "method steaks: labor 4.50"`]
  expect complaints(parse, with_shares(["method b: labor 0"]))
    == ["3: a method goes under the piece that it divides"]
  expect complaints(parse, with_shares([": 100%"])) == ["3: the share has no name"]
  expect complaints(parse, with_shares(["trim: 100%"]))
    == [`3: trimmings need a grade, as in "trim 80CL"`]
  share = each("trim A: 100%", "waste: 100%")
  expect complaints(parse, with_shares([share, "  method b: labor 0"]))
    == ["3: waste and trimmings can't be divided further"]
}

test "two methods for one piece can't share a name" {
  expect complaints(parse, with_shares(["a: 100%"]) + "  method A: labor 1\n    b: 100%")
    == [`4: "loin" already has a method "A"`]
}

test "a weight is a positive number of whole grams" {
  expect parse_weight("0.001kg") == 0.001
  expect parse_weight(each("", "12", "12 lb", "0 kg", "-1 kg", "1.0005 kg", "1e30 kg")) is none
}

test "labor is charged by the piece, by weight or both, and has to be stated" {
  expect parse_labor("labor 4.5") == Labor { per_piece: 4.5, per_kilogram: 0 }
  expect parse_labor("labor 0.2/kg") == Labor { per_piece: 0, per_kilogram: 0.2 }
  expect parse_labor("labor 0.2/kg+1") == Labor { per_piece: 1, per_kilogram: 0.2 }
  expect parse_labor(each("", "4", "labor", "labor -1", "labor 1 + 2", "labor 1 +", "labor 1/h"))
    is none
}

// What was drawn, with an entry for each cut, method and share.
fn drawn_entries(recipes: [Recipe], depth: Int) -> List<Text> {
  var entries = List<Text>()
  for recipe in recipes {
    entries.push("{depth} method {recipe.name} {recipe.flat_labor} {recipe.labor_per_kg}")
    for part in recipe.parts {
      share = "{depth + 1} {tidy(part.name)} {part.millionths}"
      match part.becomes {
        :good(_) => entries.push("{share} product")
        :waste => entries.push("{share} waste")
        :piece(inner) => entries += ["{share} piece"] + drawn_entries(inner, depth + 2)
      }
    }
  }

  entries
}

// The same, of what was read.
fn read_entries(piece: Piece, depth: Int) -> List<Text> {
  var entries = List<Text>()
  for method in piece.methods {
    labor = "{method.labor.per_piece.units} {method.labor.per_kilogram.units}"
    entries.push("{depth} method {method.name.text} {labor}")
    for share in method.shares {
      units = share.percent.units
      match share.output {
        :product(product) => entries.push("{depth + 1} {product.name.text} {units} product")
        :waste(name) => entries.push("{depth + 1} {name.text} {units} waste")
        :piece(inner) => {
          entries.push("{depth + 1} {inner.name.text} {units} piece")
          entries += read_entries(inner, depth + 2)
        }
      }
    }
  }

  entries
}

test "every cut, method and share is read as it was written" (seed: u64) {
  var rng = random.new(seed)
  drawn = samples.random_cuts(edit rng, each(samples.Numbers.all))
  cuts = parse(samples.written(edit rng, drawn).text)
  expect cuts.map(cut => (cut.piece.name.text, cut.weight.units, read_entries(cut.piece, 1)))
    == drawn.map(cut => (tidy(cut.name), cut.grams, drawn_entries(cut.recipes, 1)))
}

const line_breaks: List<Text> = ["\r", "\u{b}", "\u{c}", "\u{85}", "\u{2028}", "\u{2029}"]

// How deep each line is, as a person would see it. This doesn't use the outline reader.
pub fn visible_depths(text: Str) -> List<Int> {
  var plain = text.replace("\u{a0}", " ")
  for line_break in line_breaks { plain = plain.replace(line_break, "\n") }

  var depths = List<Int>(), open_indents = List<Int>()
  for line in plain.split('\n') {
    content = line.trim()
    is_item_number = content.get(1) is some('0'..='9')
    if content.is_empty() or (content.starts_with("#") and not is_item_number) { continue }

    indent = line.size - line.trim_start().size
    open_indents.retain(open => open < indent)
    depths.push(open_indents.size)
    open_indents.push(indent)
  }

  depths
}

fn read_depths(cuts: [LargeCut]) -> List<Int> {
  var depths = List<Int>()
  for cut in cuts {
    depths.push(0)
    for entry in read_entries(cut.piece, 1) {
      depths.push(entry.cut(' ').0.to_int() else panic("an entry starts with its depth"))
    }
  }

  depths
}

const example: [u8] = embed "../examples/hindquarter.cuts"

// A cut that was dropped without a word would be missing from the day's instructions.
test "a damaged specification is either refused or read whole" (position: u16, new_byte: u8?) {
  var input = copy example
  index = Int(position) % input.size
  if new_byte is some(byte) { input[index] = byte } else { input.truncate(index) }
  text = input.utf8_lossy()
  cuts = parse(text) catch e {
    expect not e.list.is_empty()
    return
  }

  expect read_depths(cuts) == visible_depths(text)
}

// Makes a slip of the kind that an editor or a paste would, in one line and its ending.
fn with_slip(edit rng: random.Rng, text: Str) -> Text {
  var lines: List<Text> = text.lines().map(line => "{line}\n")
  edit line = lines[rng.below(lines.size)]
  line = match rng.below(7) {
    0 => ""
    1 => line + line
    2 => " ".repeat(rng.below(9)) + line.trim_start()
    3 => samples.pick(edit rng, ["#", "# ", "\t"]) + line
    4 => line.replace(":", samples.pick(edit rng, ["", ";", ":#"]))
    else => line.replace("\n", samples.pick(edit rng, line_breaks))
  }

  lines.join("")
}

test "after a slip, a specification is refused, or has each line at its depth" (seed: u64) {
  var rng = random.new(seed)
  drawn = samples.random_cuts(edit rng, :round)
  intact = samples.written(edit rng, drawn).text
  for _ in 0..10 {
    text = with_slip(edit rng, intact)
    cuts = parse(text) catch e {
      expect not e.list.is_empty()
      continue
    }

    expect read_depths(cuts) == visible_depths(text)
  }
}
