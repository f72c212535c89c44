// Checks all that `plan` prints against the best of every combination of methods.
import random { Rng }
import server/scenarios
import ./machine { cutplan }
import ./model { LeftOut, Prices, Way, all_ways, best_of, is_priced, kg, seed_count }
import ./samples { Cut, Numbers, tidy }
import ./tenths_check { check_tenths }

// A rare tree has billions of combinations. One with more than this is drawn again.
const max_ways = 5000

fn expected_rows(cuts: [Cut], prices: Prices) -> List<Text> {
  var day = Way { rows: ["CUTTING INSTRUCTIONS kg per kg value margin"] }
  for cut in cuts {
    day.rows.push("")
    if is_priced(cut.recipes, prices) {
      day = day.then(best_of(all_ways(tidy(cut.name), cut.recipes, cut.grams, prices, "")))
    } else {
      day.rows.push("{tidy(cut.name)} {kg(cut.grams)} NOT PLANNED: a price is missing")
    }
  }

  planned = cuts.filter(cut => is_priced(cut.recipes, prices))
  day.rows + model.summary_rows(day, planned.map(cut => cut.grams), cuts.size, prices)
}

fn small_enough_cuts(edit rng: Rng, numbers: Numbers) -> List<Cut> {
  loop {
    cuts = samples.random_cuts(edit rng, numbers)
    if cuts.all(cut => model.way_count(cut.recipes) <= F64(max_ways)) { return cuts }
  }
}

fn compare_with_model(seed: u64, numbers: Numbers, left_out: Int) {
  var rng = random.new(seed)
  cuts = small_enough_cuts(edit rng, numbers)
  prices = model.random_prices(edit rng, numbers, left_out)
  file = samples.written(edit rng, cuts)
  prices_text = model.price_list(edit rng, prices)
  seen = cutplan("plan spec prices", file.text, prices_text)
  in_tenths = cutplan("plan spec prices --tenths", file.text, prices_text)

  errors = model.expected_errors(file.mentions, prices)
  expect seen.stderr == errors
  expect seen.exit_code == if errors.is_empty() { 0 } else { 3 }
  expect seen.stdout.lines().map(row => model.without_padding(row)) == expected_rows(cuts, prices)
  check_tenths(seen, in_tenths)
}

test "the printed plan is the best of all combinations" with scenarios {
  compare_with_model(u64(each(0..seed_count)), each(Numbers.all), left_out: 0)
}

test "prices that are left out are reported, and hold up just the cuts that need them"
    with scenarios {
  compare_with_model(u64(each(0..seed_count)), :ragged, left_out: each(1, 3))
}

test "the command agrees with the model on fresh seeds" (
  seed: u64,
  numbers: Numbers,
  left_out: LeftOut,
) with scenarios {
  compare_with_model(seed, numbers, left_out)
}
