// Each problem with a specification, as its line number and message.
fn complaints(text: Str) -> List<Text> {
  _ = parse(text) catch e { return e.list.map(each => "{each.line}: {each.message}") }
  []
}

// A specification whose only method has these lines under it, from line 3 on.
fn with_shares(lines: [Str]) -> Text {
  "loin: 10 kg\n  method a: labor 0\n" + lines.map(line => "    {line}\n").join("")
}

test "pieces and methods nest" {
  cuts = parse("""
    side: 150.5 KG
      Method Primals: Labor 4 + 0.25/kg
        loin: 60 %
          method whole: labor 0
            loin: 100%
        trim 80CL: 30%
        Waste bone: 10%
    """)
  expect cuts.size == 1 and cuts[0].weight == 150.5
  method = cuts[0].piece.methods[0]
  expect method.name.text == "Primals"
  expect method.labor == Labor { per_piece: 4, per_kilogram: 0.25 }
  expect method.shares[0].output is :piece(loin) and loin.methods[0].name.text == "whole"
  expect method.shares[1].output == :product(Product { name: Name("trim 80CL"), line: 6 })
  expect method.shares[2] == Share { percent: 10, output: :waste(Name("Waste bone")) }
}

test "the shares have to total exactly 100%" {
  expect complaints(with_shares(["a: 33.3333%", "b: 66.6667%", "waste: 0%"])).is_empty()
  expect complaints(with_shares(["a: 33.3333%", "b: 66.6666%"]))
    == [`2: the shares of method "a" total 99.9999%, which is 0.0001% short`]
  expect complaints(with_shares(["a: 100%", "waste: 2.5%"]))
    == [`2: the shares of method "a" total 102.5%, which is 2.5% over`]
  expect complaints(with_shares([]))
    == [`2: the shares of method "a" total 0%, which is 100% short`]
}

test "a wrong total doesn't hide another, above it or below it" {
  expect complaints(with_shares(["rib: 90%", "  method b: labor 0", "    steak: 99%"])) == [
    `2: the shares of method "a" total 90%, which is 10% short`,
    `4: the shares of method "b" total 99%, which is 1% short`,
  ]
}

test "a bad share is reported once, and isn't counted as a wrong total" {
  line = each("a", "a: 50", "a: 5 kg", "a: -1%", "a: 101%", "a: 0.00001%", "a: 1,5%")
  expect complaints(with_shares([line]))
    == [`3: expected a share from 0% to 100%, with up to 4 decimals, as in "steak: 12.5%"`]
}

test "a line in the wrong place, or with a part missing, is refused" {
  expect complaints("# nothing") == ["1: there are no cuts"]
  expect complaints("loin: 1 kg") == [`1: "loin" has no method under it`]
  expect complaints("method a: labor 0") == [`1: expected a large cut, as in "loin: 12.5 kg"`]
  expect complaints("loin: 1 kg\n  steak: 100%")
    == [`2: expected a method, as in "method steaks: labor 4.50"`]
  expect complaints(with_shares(["method b: labor 0"]))
    == ["3: a method goes under the piece that it divides"]
  expect complaints(with_shares([": 100%"])) == ["3: the share has no name"]
  expect complaints(with_shares(["trim: 100%"])) == [`3: trimmings need a grade, as in "trim 80CL"`]
  expect complaints(with_shares([each("trim A: 100%", "waste: 100%"), "  method b: labor 0"]))
    == ["3: waste and trimmings can't be divided further"]
}

test "two methods for one piece can't share a name" {
  expect complaints(with_shares(["a: 100%"]) + "  method A: labor 1\n    b: 100%")
    == [`4: "loin" already has a method "A"`]
}

test "a weight is a positive number of whole grams" {
  expect parse_weight("0.001kg") == 0.001
  expect parse_weight(each("", "12", "12 lb", "0 kg", "-1 kg", "1.0005 kg", "1e30 kg")) is none
}

test "labor is charged by the piece, by weight or both, and has to be stated" {
  expect parse_labor("labor 4.5") == Labor { per_piece: 4.5, per_kilogram: 0 }
  expect parse_labor("labor 0.2/kg") == Labor { per_piece: 0, per_kilogram: 0.2 }
  expect parse_labor("labor 0.2/kg+1") == Labor { per_piece: 1, per_kilogram: 0.2 }
  expect parse_labor(each("", "4", "labor", "labor -1", "labor 1 + 2", "labor 1 +", "labor 1/h"))
    is none
}

const example: [u8] = embed "../examples/hindquarter.cuts"

// A cut that was dropped without a word would be missing from the day's instructions.
test "a damaged specification is either refused or read whole" (position: u16, new_byte: u8?) {
  var input = copy example
  index = Int(position) % input.size
  if new_byte is some(byte) { input[index] = byte } else { input.truncate(index) }
  text = input.utf8_lossy()
  cuts = parse(text) catch e {
    expect not e.list.is_empty()
    return
  }

  expect cuts.size == outline.parse(text).size
}
