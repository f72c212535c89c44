// Checks all that the command prints against a model that tries every combination of methods. The
// model shares no code with the program. Its money is in ten-millionths.
import random { Rng }
import unicode
import server/scenarios
import ./floor_copy { check_tenths }
import ./machine { cutplan, with_heading }
import ./samples { Cut, Mention, Numbers, Part, Recipe, decimal, goods, piece_named, tidy }

const seed_count = 300

// A rare tree has billions of combinations. One with more than this is drawn again.
const max_ways = 5000

// Each price is under its good's position in `goods`.
type Prices = Map<Int, Int>

type Sale { good: Int, name: Text, grams: Int }

// One complete way to cut a piece, and the rows that instruct it.
type Way {
  value: Int = 0,
  labor: Int = 0,
  waste: Int = 0,
  sales: List<Sale> = [],
  rows: List<Text> = [],
  uses: List<(Int, Text)> = [],  // Each is a piece and a recipe's name.
}

fn Way.then(self, next: Way) -> Way {
  Way {
    value: @value + next.value,
    labor: @labor + next.labor,
    waste: @waste + next.waste,
    sales: @sales + next.sales,
    rows: @rows + next.rows,
    uses: @uses + next.uses,
  }
}

fn kg(grams: Int) -> Text { decimal(grams, 3).with_commas() }

fn money(amount: Int) -> Text {
  decimal(amount.sign() * ((amount.abs() + 50_000) / 100_000), 2).with_commas()
}

fn price_text(price: Int) -> Text {
  if price % 100 == 0 { return decimal(price / 100, 2) }
  if price % 10 == 0 { decimal(price / 10, 3) } else { decimal(price, 4) }
}

// Rounds each share down, and then hands out the spare grams one at a time.
fn split(grams: Int, parts: [Part]) -> List<Int> {
  var given = parts.map(part => grams * part.millionths / 1_000_000)
  while given.sum() < grams {
    var neediest = 0, most_owed = 0
    for at, part in parts {
      owed = grams * part.millionths - 1_000_000 * given[at]
      if owed > most_owed { (neediest, most_owed) = (at, owed) }
    }

    given[neediest] += 1
  }

  given
}

// Lists the ways that start with one recipe, with those that use earlier inner recipes first.
fn ways_by(recipe: Recipe, grams: Int, prices: Prices, indent: Str) -> List<Way> {
  var ways: List<Way> = [Way {}]
  for at, part_grams in split(grams, recipe.parts) {
    name = tidy(recipe.parts[at].name)
    weighed = "{indent}{name} {kg(part_grams)}"
    endings: List<Way> = match recipe.parts[at].becomes {
      :good(good) => {
        value = part_grams * prices[good]
        row = "{weighed} {price_text(prices[good])} {money(value)}"
        [Way { value, sales: [Sale { good, name, grams: part_grams }], rows: [row] }]
      }
      :waste => [Way { waste: part_grams, rows: [weighed] }]
      :piece(inner) => all_ways(name, inner, part_grams, prices, indent)
    }

    ways = ways.flat_map(way => endings.map(ending => way.then(ending)))
  }

  labor = 1000 * recipe.flat_labor + grams * recipe.labor_per_kg
  ways.map(way => way.then(Way { value: -labor, labor, rows: ["{indent}labor {money(-labor)}"] }))
}

fn all_ways(name: Str, recipes: [Recipe], grams: Int, prices: Prices, indent: Str) -> List<Way> {
  by_recipe = recipes.map(recipe => ways_by(recipe, grams, prices, "{indent}    "))
  bests = by_recipe.map(ways => best_of(ways).value)
  var ways = List<Way>()
  for at, recipe in recipes {
    method_row = "{indent}  method {recipe.name} {margin(recipes, bests, at)}"
    for way in by_recipe[at] {
      piece_row = "{indent}{name} {kg(grams)} {money(way.value)}"
      ways.push(
        Way { rows: [piece_row, method_row], uses: [(piece_named(name), recipe.name)] }.then(way)
      )
    }
  }

  ways
}

fn best_of(ways: [Way]) -> Way { ways.min_by(way => -way.value) else panic("there's a way") }

fn margin(recipes: [Recipe], bests: [Int], chosen: Int) -> Text {
  var others = List<(Int, Int)>()
  for at, best in bests {
    if at != chosen { others.push((bests[chosen] - best, at)) }
  }

  (lead, second) = others.min() else return "only method"
  if lead == 0 { return "tied with {recipes[second].name}" }

  shown = if lead < 100_000 { "less than 0.01" } else { money(lead) }
  "{shown} over {recipes[second].name}"
}

fn is_priced(recipes: [Recipe], prices: Prices) -> Bool {
  recipes.all(recipe => recipe.parts.all(part => match part.becomes {
    :good(good) => prices.has(good)
    :waste => true
    :piece(inner) => is_priced(inner, prices)
  }))
}

fn section_rows(heading: Str, members: [Int], sales: [Sale], prices: Prices) -> List<Text> {
  var rows = List<Text>(), all_grams = 0, all_value = 0
  firsts = members.filter_map(good => sales.first_where(sale => sale.good == good))
  for first in firsts.sorted_by(sale => unicode.lower(sale.name)) {
    good = first.good
    grams = sales.filter(sale => sale.good == good).sum(sale => sale.grams)
    value = grams * prices[good]
    rows.push("  {first.name} {kg(grams)} {price_text(prices[good])} {money(value)}")
    all_grams += grams
    all_value += value
  }

  if rows.is_empty() { [] } else { ["", "{heading} {kg(all_grams)} {money(all_value)}"] + rows }
}

fn expected_rows(cuts: [Cut], prices: Prices) -> List<Text> {
  var day = Way { rows: ["CUTTING INSTRUCTIONS kg per kg value margin"] }
  for cut in cuts {
    day.rows.push("")
    if is_priced(cut.recipes, prices) {
      day = day.then(best_of(all_ways(tidy(cut.name), cut.recipes, cut.grams, prices, "")))
    } else {
      day.rows.push("{tidy(cut.name)} {kg(cut.grams)} NOT PLANNED: a price is missing")
    }
  }

  planned = cuts.filter(cut => is_priced(cut.recipes, prices))
  day.rows + summary_rows(day, planned.map(cut => cut.grams), cuts.size, prices)
}

fn summary_rows(day: Way, planned_grams: [Int], cut_count: Int, prices: Prices) -> List<Text> {
  if planned_grams.is_empty() { return [] }

  note = if planned_grams.size < cut_count { " INCOMPLETE: only the planned cuts" } else { "" }
  foot: List<Text> = [
    "",
    "WASTE {kg(day.waste)}",
    "LABOR {money(-day.labor)}",
    "TOTAL {kg(planned_grams.sum())} {money(day.value)}{note}",
  ]
  section_rows("PRODUCTS", [0, 1, 2, 3, 4], day.sales, prices)
    + section_rows("TRIM POOLS", [5, 6], day.sales, prices)
    + foot
}

fn expected_errors(mentions: [Mention], prices: Prices) -> Text {
  var errors = "", reported = Set<Int>()
  for mention in mentions {
    if not prices.has(mention.good) and reported.add(mention.good) {
      errors += "spec:{mention.line}: no price for \"{mention.name}\"\n"
    }
  }

  errors
}

// This is a float, since it may be far too large for an Int.
fn way_count(recipes: [Recipe]) -> F64 {
  var count = 0.0
  for recipe in recipes {
    var product = 1.0
    for part in recipe.parts {
      if part.becomes is :piece(inner) { product *= way_count(inner) }
    }

    count += product
  }

  count
}

fn small_enough_cuts(edit rng: Rng, numbers: Numbers) -> List<Cut> {
  loop {
    cuts = samples.random_cuts(edit rng, numbers)
    if cuts.all(cut => way_count(cut.recipes) <= F64(max_ways)) { return cuts }
  }
}

fn random_prices(edit rng: Rng, numbers: Numbers, left_out: Int) -> Prices {
  var prices = Prices(), order = List.filled_by(goods.size, good => good)
  rng.shuffle(edit order)
  for good in order[left_out..] {
    prices[good] = match numbers {
      :round => 10_000 * rng.between(-1, 3)
      :ragged => rng.between(-20_000, 300_000)
    }
  }

  prices
}

// A price that's left out has either a blank cell or no row. Waste may be listed without a value.
fn price_list(edit rng: Rng, prices: Prices) -> Text {
  var rows: List<Text> = ["never sold,1\n", "wastewater credit,1.25\n"]
  for name in ["waste", "WASTE bone", "waste fat"] {
    price = samples.pick(edit rng, ["", " ", "0", "0.0000", "-0"])
    if rng.chance(0.5) { rows.push("{name},{price}\n") }
  }

  for good, names in goods {
    name = samples.pick(edit rng, names)
    if prices.get(good) is some(price) {
      rows.push("{name},{decimal(price, 4)}\n")
    } else if rng.chance(0.5) {
      rows.push("{name},\n")
    }
  }

  rng.shuffle(edit rows)
  with_heading(rows.join(""))
}

// Keeps a row's indent, and leaves single spaces between its words.
fn without_padding(row: Str) -> Text { row[..row.skip(0, " ")] + row.words().list().join(" ") }

fn compare_with_model(seed: u64, numbers: Numbers, left_out: Int) {
  var rng = random.new(seed)
  cuts = small_enough_cuts(edit rng, numbers)
  prices = random_prices(edit rng, numbers, left_out)
  file = samples.written(edit rng, cuts)
  prices_text = price_list(edit rng, prices)
  seen = cutplan("plan spec prices", file.text, prices_text)
  in_tenths = cutplan("plan spec prices --tenths", file.text, prices_text)

  errors = expected_errors(file.mentions, prices)
  expect seen.stderr == errors
  expect seen.exit_code == if errors.is_empty() { 0 } else { 3 }
  expect seen.stdout.lines().map(row => without_padding(row)) == expected_rows(cuts, prices)
  check_tenths(seen, in_tenths)
}

test "the printed plan is the best of all combinations" with scenarios {
  compare_with_model(u64(each(0..seed_count)), each(Numbers.all), left_out: 0)
}

test "prices that are left out are reported, and hold up just the cuts that need them"
    with scenarios {
  compare_with_model(u64(each(0..seed_count)), :ragged, left_out: each(1, 3))
}

type LeftOut = Int where 0 <= it <= 7

test "the command agrees with the model on fresh seeds" (
  seed: u64,
  numbers: Numbers,
  left_out: LeftOut,
) with scenarios {
  compare_with_model(seed, numbers, left_out)
}

// The rest checks `run`, with a model that takes the carcasses one by one.

// `cut` is a position among the cuts.
type Lot { cut: Int, count: Int, grams: Int }
type Limit { piece: Text, recipe: Text, allowed: Int, used: Int = 0 }

fn Limit.covers(self, piece: Int, recipe: Str) -> Bool {
  piece_named(@piece) == piece and @recipe == recipe
}

// Every carcass's own rows are in `way`.
type Carcass { way: Way, exit_code: u8 }

fn without_closed(name: Str, recipes: [Recipe], limits: [Limit]) -> List<Recipe> {
  var open = List<Recipe>()
  for recipe in recipes {
    is_used_up = limits.any(
      limit => limit.covers(piece_named(name), recipe.name) and limit.used == limit.allowed
    )
    parts = recipe.parts.map(part => if part.becomes is :piece(inner) {
      Part { ..part, becomes: :piece(without_closed(part.name, inner, limits)) }
    } else {
      part
    })

    is_stuck = parts.any(part => part.becomes is :piece(inner) and inner.is_empty())
    if not is_used_up and not is_stuck { open.push(Recipe { ..recipe, parts }) }
  }

  open
}

fn next_carcass(cut: Cut, grams: Int, edit limits: List<Limit>, prices: Prices) -> Carcass {
  open = without_closed(cut.name, cut.recipes, limits)
  unplanned = "{tidy(cut.name)} {kg(grams)} NOT PLANNED:"
  if open.is_empty() {
    return Carcass { way: Way { rows: ["{unplanned} no method is left"] }, exit_code: 4 }
  }

  if not is_priced(open, prices) {
    return Carcass { way: Way { rows: ["{unplanned} a price is missing"] }, exit_code: 3 }
  }

  way = best_of(all_ways(tidy(cut.name), open, grams, prices, ""))
  for edit limit in limits {
    if way.uses.any(((piece, recipe)) => limit.covers(piece, recipe)) { limit.used += 1 }
  }

  Carcass { way, exit_code: 0 }
}

// Returns the rows and the exit code.
fn expected_run(
  cuts: [Cut],
  lots: [Lot],
  take limits: List<Limit>,
  prices: Prices,
) -> (List<Text>, u8) {
  var rows: List<Text> = ["CUTTING INSTRUCTIONS kg per kg value margin"]
  var day = Way {}, planned_grams = List<Int>(), codes = List<u8>()
  for at, lot in lots {
    var carcasses = List<Carcass>()
    for _ in 0..lot.count {
      carcass = next_carcass(cuts[lot.cut], lot.grams, edit limits, prices)
      day = day.then(carcass.way)
      if carcass.exit_code == 0 {
        planned_grams.push(lot.grams)
      } else {
        codes.push(carcass.exit_code)
      }

      carcasses.push(carcass)
    }

    for batch in carcasses.chunks_by(carcass => carcass.way.rows) {
      value = if batch[0].exit_code == 0 {
        " " + money(batch.sum(each => each.way.value))
      } else {
        ""
      }

      rows += ["", "LOT {at + 1}: {batch.size} of {lot.count} {kg(batch.size * lot.grams)}{value}"]
      rows += batch[0].way.rows
    }
  }

  rows += summary_rows(day, planned_grams, lots.sum(lot => lot.count), prices)
  if not limits.is_empty() { rows += ["", "LIMITS"] }
  for limit in limits {
    rows.push("  {limit.piece.upper_ascii()}: {limit.recipe} {limit.used} of {limit.allowed} used")
  }

  (rows, codes.min() else 0)
}

// Each pair of names gets a limit or not, wherever it's found.
fn add_random_limits(edit rng: Rng, edit limits: List<Limit>, name: Str, recipes: [Recipe]) {
  for recipe in recipes {
    is_new = not limits.any(limit => limit.covers(piece_named(name), recipe.name))
    if is_new and rng.chance(0.4) {
      limits.push(Limit { piece: tidy(name), recipe: recipe.name, allowed: rng.below(6) })
    }

    for part in recipe.parts {
      if part.becomes is :piece(inner) {
        add_random_limits(edit rng, edit limits, part.name, inner)
      }
    }
  }
}

// The limits' lines fall anywhere among the lots', and have their pieces in capitals.
fn sheet_text(edit rng: Rng, cuts: [Cut], lots: [Lot], limits: [Limit]) -> Text {
  var lines = lots.map(lot => {
    weight = if lot.grams == cuts[lot.cut].grams { "" } else { " x {decimal(lot.grams, 3)} kg" }
    "lot {cuts[lot.cut].name}: {lot.count}{weight}"
  })

  var at = 0
  for limit in limits {
    at = rng.between(at, lines.size)
    lines.insert(at, "limit {limit.piece.upper_ascii()}: {limit.recipe}: {limit.allowed}")
    at += 1
  }

  lines.join("\n")
}

// A lot can't name a cut that shares its name, and this model tries every way for every carcass.
fn cuts_for_a_run(edit rng: Rng, numbers: Numbers) -> List<Cut> {
  loop {
    cuts = samples.random_cuts(edit rng, numbers)
    are_distinct = Set.of(cuts.map(cut => piece_named(cut.name))).size == cuts.size
    if are_distinct and cuts.all(cut => way_count(cut.recipes) <= 200.0) { return cuts }
  }
}

fn compare_run_with_model(seed: u64, numbers: Numbers, left_out: Int) {
  var rng = random.new(seed), lots = List<Lot>(), limits = List<Limit>()
  cuts = cuts_for_a_run(edit rng, numbers)
  for _ in 0..=rng.below(4) {
    cut = rng.below(cuts.size)
    grams = if rng.chance(0.5) { cuts[cut].grams } else { rng.between(1, 200_000) }
    lots.push(Lot { cut, count: rng.between(1, 6), grams })
  }

  for cut in cuts {
    add_random_limits(edit rng, edit limits, cut.name, cut.recipes)
  }

  rng.shuffle(edit limits)
  prices = random_prices(edit rng, numbers, left_out)
  file = samples.written(edit rng, cuts)
  prices_text = price_list(edit rng, prices)
  sheet = sheet_text(edit rng, cuts, lots, limits)
  seen = cutplan("run spec prices sheet", file.text, prices_text, sheet)
  in_tenths = cutplan("run spec prices sheet --tenths", file.text, prices_text, sheet)

  (rows, exit_code) = expected_run(cuts, lots, limits, prices)
  mentions = file.mentions.filter(mention => lots.any(lot => lot.cut == mention.cut))
  expect seen.stderr == expected_errors(mentions, prices)
  expect seen.stdout.lines().map(row => without_padding(row)) == rows
  expect seen.exit_code == exit_code
  check_tenths(seen, in_tenths)
}

test "a run is the same as planning its carcasses one by one" with scenarios {
  compare_run_with_model(u64(each(0..seed_count)), each(Numbers.all), left_out: each(0, 1))
}

test "a run agrees with the model on fresh seeds" (seed: u64, numbers: Numbers, left_out: LeftOut)
    with scenarios {
  compare_run_with_model(seed, numbers, left_out)
}
