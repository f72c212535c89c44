// Checks all that the command prints against a model that tries every combination of methods. The
// model shares no code with the program. Its money is in ten-millionths.
import random { Rng }
import server/scenarios { CommandResult, run_command, write_file }
import ./main
import ./samples { Cut, File, Numbers, Part, Recipe, decimal, goods, tidy }

const seed_count = 300

// A rare tree has billions of combinations. One with more than this is drawn again.
const max_ways = 5000

// Each price is under its good's position in `goods`.
type Prices = Map<Int, Int>

type Sale { good: Int, name: Text, grams: Int }

// One complete way to cut a piece, and the rows that instruct it.
type Way {
  value: Int = 0,
  labor: Int = 0,
  waste: Int = 0,
  sales: List<Sale> = [],
  rows: List<Text> = [],
}

fn Way.then(self, next: Way) -> Way {
  Way {
    value: @value + next.value,
    labor: @labor + next.labor,
    waste: @waste + next.waste,
    sales: @sales + next.sales,
    rows: @rows + next.rows,
  }
}

fn kg(grams: Int) -> Text { decimal(grams, 3).with_commas() }

fn money(amount: Int) -> Text {
  decimal(amount.sign() * ((amount.abs() + 50_000) / 100_000), 2).with_commas()
}

fn price_text(price: Int) -> Text {
  if price % 100 == 0 { return decimal(price / 100, 2) }
  if price % 10 == 0 { decimal(price / 10, 3) } else { decimal(price, 4) }
}

// Rounds each share down, and then hands out the spare grams one at a time.
fn split(grams: Int, parts: [Part]) -> List<Int> {
  var given = parts.map(part => grams * part.millionths / 1_000_000)
  while given.sum() < grams {
    var neediest = 0, most_owed = 0
    for at, part in parts {
      owed = grams * part.millionths - 1_000_000 * given[at]
      if owed > most_owed { (neediest, most_owed) = (at, owed) }
    }

    given[neediest] += 1
  }

  given
}

// Lists the ways that start with one recipe, with those that use earlier inner recipes first.
fn ways_by(recipe: Recipe, grams: Int, prices: Prices, indent: Str) -> List<Way> {
  var ways: List<Way> = [Way {}]
  for at, part_grams in split(grams, recipe.parts) {
    name = tidy(recipe.parts[at].name)
    weighed = "{indent}{name} {kg(part_grams)}"
    endings: List<Way> = match recipe.parts[at].becomes {
      :good(good) => {
        value = part_grams * prices[good]
        row = "{weighed} {price_text(prices[good])} {money(value)}"
        [Way { value, sales: [Sale { good, name, grams: part_grams }], rows: [row] }]
      }
      :waste => [Way { waste: part_grams, rows: [weighed] }]
      :piece(inner) => all_ways(name, inner, part_grams, prices, indent)
    }

    ways = ways.flat_map(way => endings.map(ending => way.then(ending)))
  }

  labor = 1000 * recipe.flat_labor + grams * recipe.labor_per_kg
  ways.map(way => way.then(Way { value: -labor, labor, rows: ["{indent}labor {money(-labor)}"] }))
}

fn all_ways(name: Str, recipes: [Recipe], grams: Int, prices: Prices, indent: Str) -> List<Way> {
  by_recipe = recipes.map(recipe => ways_by(recipe, grams, prices, "{indent}    "))
  bests = by_recipe.map(ways => best_of(ways).value)
  var ways = List<Way>()
  for at, recipe in recipes {
    method_row = "{indent}  method {recipe.name} {margin(recipes, bests, at)}"
    for way in by_recipe[at] {
      piece_row = "{indent}{name} {kg(grams)} {money(way.value)}"
      ways.push(Way { rows: [piece_row, method_row] }.then(way))
    }
  }

  ways
}

fn best_of(ways: [Way]) -> Way { ways.min_by(way => -way.value) else panic("there's a way") }

fn margin(recipes: [Recipe], bests: [Int], chosen: Int) -> Text {
  var others = List<(Int, Int)>()
  for at, best in bests {
    if at != chosen { others.push((bests[chosen] - best, at)) }
  }

  (lead, second) = others.min() else return "only method"
  if lead == 0 { return "tied with {recipes[second].name}" }

  shown = if lead < 100_000 { "less than 0.01" } else { money(lead) }
  "{shown} over {recipes[second].name}"
}

fn is_priced(recipes: [Recipe], prices: Prices) -> Bool {
  recipes.all(recipe => recipe.parts.all(part => match part.becomes {
    :good(good) => prices.has(good)
    :waste => true
    :piece(inner) => is_priced(inner, prices)
  }))
}

fn section_rows(heading: Str, members: [Int], sales: [Sale], prices: Prices) -> List<Text> {
  var rows = List<Text>(), all_grams = 0, all_value = 0
  for good in members {
    first = sales.first_where(sale => sale.good == good) else continue
    grams = sales.filter(sale => sale.good == good).sum(sale => sale.grams)
    value = grams * prices[good]
    rows.push("  {first.name} {kg(grams)} {price_text(prices[good])} {money(value)}")
    all_grams += grams
    all_value += value
  }

  if rows.is_empty() { [] } else { ["", "{heading} {kg(all_grams)} {money(all_value)}"] + rows }
}

fn expected_rows(cuts: [Cut], prices: Prices) -> List<Text> {
  var day = Way { rows: ["CUTTING INSTRUCTIONS kg per kg value margin"] }
  for cut in cuts {
    day.rows.push("")
    if is_priced(cut.recipes, prices) {
      day = day.then(best_of(all_ways(tidy(cut.name), cut.recipes, cut.grams, prices, "")))
    } else {
      day.rows.push("{tidy(cut.name)} {kg(cut.grams)} NOT PLANNED: a price is missing")
    }
  }

  planned = cuts.filter(cut => is_priced(cut.recipes, prices))
  if planned.is_empty() { return day.rows }

  note = if planned.size < cuts.size { " INCOMPLETE: only the planned cuts" } else { "" }
  foot: List<Text> = [
    "",
    "WASTE {kg(day.waste)}",
    "LABOR {money(-day.labor)}",
    "TOTAL {kg(planned.sum(cut => cut.grams))} {money(day.value)}{note}",
  ]
  day.rows
    + section_rows("PRODUCTS", [0, 1, 2], day.sales, prices)
    + section_rows("TRIM POOLS", [3, 4], day.sales, prices)
    + foot
}

fn expected_errors(file: File, prices: Prices) -> Text {
  var errors = "", reported = Set<Int>()
  for mention in file.mentions {
    if not prices.has(mention.good) and reported.add(mention.good) {
      errors += "spec:{mention.line}: no price for \"{mention.name}\"\n"
    }
  }

  errors
}

// This is a float, since it may be far too large for an Int.
fn way_count(recipes: [Recipe]) -> F64 {
  var count = 0.0
  for recipe in recipes {
    var product = 1.0
    for part in recipe.parts {
      if part.becomes is :piece(inner) { product *= way_count(inner) }
    }

    count += product
  }

  count
}

fn small_enough_cuts(edit rng: Rng, numbers: Numbers) -> List<Cut> {
  loop {
    cuts = samples.random_cuts(edit rng, numbers)
    if cuts.all(cut => way_count(cut.recipes) <= F64(max_ways)) { return cuts }
  }
}

fn random_prices(edit rng: Rng, numbers: Numbers, left_out: Int) -> Prices {
  var prices = Prices(), order = [0, 1, 2, 3, 4]
  rng.shuffle(edit order)
  for good in order[left_out..] {
    prices[good] = match numbers {
      :round => 10_000 * rng.between(-1, 3)
      :ragged => rng.between(-20_000, 300_000)
    }
  }

  prices
}

// A price that's left out has either a blank cell or no row. Waste may be listed without a value.
fn price_list(edit rng: Rng, prices: Prices) -> Text {
  var rows: List<Text> = ["never sold,1\n", "wastewater credit,1.25\n"]
  for name in ["waste", "WASTE bone", "waste fat"] {
    price = samples.pick(edit rng, ["", " ", "0", "0.0000", "-0"])
    if rng.chance(0.5) { rows.push("{name},{price}\n") }
  }

  for good, names in goods {
    name = samples.pick(edit rng, names)
    if prices.get(good) is some(price) {
      rows.push("{name},{decimal(price, 4)}\n")
    } else if rng.chance(0.5) {
      rows.push("{name},\n")
    }
  }

  rng.shuffle(edit rows)
  "product,price\n" + rows.join("")
}

// Keeps a row's indent, and leaves single spaces between its words.
fn without_padding(row: Str) -> Text { row[..row.skip(0, " ")] + row.words().list().join(" ") }

fn compare_with_model(seed: u64, numbers: Numbers, left_out: Int) {
  var rng = random.new(seed)
  cuts = small_enough_cuts(edit rng, numbers)
  prices = random_prices(edit rng, numbers, left_out)
  file = samples.written(edit rng, cuts)
  prices_text = price_list(edit rng, prices)

  var seen = CommandResult {}
  scenarios.run(main.main, autostart: false, () => {
    write_file("spec", file.text)
    write_file("prices", prices_text)
    seen = run_command("plan spec prices")
  })

  errors = expected_errors(file, prices)
  expect seen.stderr == errors
  expect seen.exit_code == if errors.is_empty() { 0 } else { 3 }
  expect seen.stdout.lines().map(row => without_padding(row)) == expected_rows(cuts, prices)
}

test "the printed plan is the best of all combinations" with scenarios {
  compare_with_model(u64(each(0..seed_count)), each(Numbers.all), left_out: 0)
}

test "prices that are left out are reported, and hold up just the cuts that need them"
    with scenarios {
  compare_with_model(u64(each(0..seed_count)), :ragged, left_out: each(1, 3))
}

type LeftOut = Int where 0 <= it <= 5

test "the command agrees with the model on fresh seeds" (
  seed: u64,
  numbers: Numbers,
  left_out: LeftOut,
) with scenarios {
  compare_with_model(seed, numbers, left_out)
}
