import ./names { Name }
import ./notation
import ./prices as price_list
import ./tree { Labor }

// The loin is worth more as steaks than whole, but only if it's heavy enough to repay the labor.
fn side(weight: Str) -> Text {
  """
    side: {weight} kg
      method quick: labor 0
        roast: 100%
      method primals: labor 0
        loin: 50%
          method whole: labor 0
            loin: 100%
          method steaks: labor 20
            steak: 100%
        trim A: 50%
    """
}

const all_prices = "roast,10\nloin,12\nsteak,22\ntrim a,6"

fn outcome(spec_text: Str, price_rows: Str) -> Outcome {
  plan_cut(notation.parse(spec_text)[0], price_list.parse("product,price\n{price_rows}"))
}

fn planned(spec_text: Str, price_rows: Str) -> Decision {
  :planned(decision) = outcome(spec_text, price_rows) else panic("a price is missing")
  decision
}

test "the best use of an inner piece decides the method above it" {
  heavy = planned(side("10"), all_prices)
  expect heavy.method().method.text == "primals" and heavy.value.text() == "120.00"
  expect heavy.method().portions[0].fate is :divide(loin) and loin.method().method.text == "steaks"

  light = planned(side("2"), all_prices)
  expect light.method().method.text == "quick" and light.value.text() == "20.00"
}

test "weights that don't divide evenly still total the piece" {
  decision = planned(
    "a: 1 kg\n method b: labor 0\n  c: 33.3333%\n  c: 33.3334%\n  waste: 0%\n  c: 33.3333%",
    "c,1",
  )
  expect decision.method().portions.map(portion => portion.weight) == [0.333, 0.334, 0, 0.333]
}

fn grams_of_shares(grams: Int, percents: [Percent]) -> List<Int> {
  shares = percents.map(percent => Share { percent, output: :waste(Name("waste")) })
  method = Method.of(Name("a"), Labor { per_piece: 0, per_kilogram: 0 }, shares)
    else panic("the shares total 100%")
  weigh_shares(method, Kilograms.units(grams)).map(weight => weight.units)
}

test "spare grams go to the shares that lost most, and not to the largest or the first" {
  expect grams_of_shares(10, [71, 12, 17]) == [7, 1, 2]
  expect grams_of_shares(10, [54, 29, 17]) == [5, 3, 2]
}

test "of shares that lost the same, the earlier get the spare grams" {
  expect grams_of_shares(1, [0, 50, 50]) == [0, 1, 0]
  expect grams_of_shares(7, [25, 25, 25, 25]) == [2, 2, 2, 1]
  expect grams_of_shares(10, [15, 85]) == [2, 8]
  expect grams_of_shares(10, [85, 15]) == [9, 1]
  expect grams_of_shares(10, [16, 16, 68]) == [2, 1, 7]
  expect grams_of_shares(130, List.filled(100, 1)) == List.filled(30, 2) + List.filled(70, 1)
}

test "the largest weight is split without overflow" {
  half = Int.max_value() / 2
  expect grams_of_shares(Int.max_value(), [50, 50]) == [half + 1, half]
}

test "an unpriced product stops the choice, even in a method that looks hopeless" {
  cut = notation.parse(side("2"))[0]
  listed = price_list.parse("product,price\nroast,1000\nloin,12\nsteak,")
  expect plan_cut(cut, listed) is :unpriced

  missing = find_unpriced(cut.piece, listed)
  expect missing.map(product => "{product.line} {product.name.text}") == ["9 steak", "10 trim A"]
}

test "a price of zero is a price" {
  expect planned(side("2"), "roast,0\nloin,0\nsteak,0\ntrim a,0").value.is_zero()
}
