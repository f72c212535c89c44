// A slow model that tries every combination of methods, for plan_model.tests and run_model.tests.
// It shares no code with the program. Its money is in ten-millionths.
import random { Rng }
import unicode
import ./machine { with_heading }
import ./samples { Mention, Numbers, Part, Recipe, decimal, goods, is_trim, piece_named, tidy }

pub const seed_count = 300

const every_good = List.filled_by(goods.size, good => good)

// How many of the goods have no price.
pub type LeftOut = Int where 0 <= it <= 7

// Each price is under its good's position in `goods`.
pub type Prices = Map<Int, Int>

pub data Sale { good: Int, name: Text, grams: Int }

// One complete way to cut a piece, and the rows that instruct it.
pub data Way {
  value: Int = 0,
  labor: Int = 0,
  waste: Int = 0,
  sales: List<Sale> = [],
  rows: List<Text> = [],
  uses: List<(Int, Text)> = [],  // Each is a piece and a recipe's name.
}

pub fn Way.then(self, next: Way) -> Way {
  Way {
    value: @value + next.value,
    labor: @labor + next.labor,
    waste: @waste + next.waste,
    sales: @sales + next.sales,
    rows: @rows + next.rows,
    uses: @uses + next.uses,
  }
}

pub fn kg(grams: Int) -> Text { decimal(grams, 3).with_commas() }

pub fn money(amount: Int) -> Text {
  decimal(amount.sign() * ((amount.abs() + 50_000) / 100_000), 2).with_commas()
}

fn price_text(price: Int) -> Text {
  if price % 100 == 0 { return decimal(price / 100, 2) }
  if price % 10 == 0 { decimal(price / 10, 3) } else { decimal(price, 4) }
}

// Rounds each share down, and then hands out the spare grams one at a time.
fn split(grams: Int, parts: [Part]) -> List<Int> {
  var given = parts.map(part => grams * part.millionths / 1_000_000)
  while given.sum() < grams {
    var neediest = 0, most_owed = 0
    for at, part in parts {
      owed = grams * part.millionths - 1_000_000 * given[at]
      if owed > most_owed { (neediest, most_owed) = (at, owed) }
    }

    given[neediest] += 1
  }

  given
}

// Lists the ways that start with one recipe, with those that use earlier inner recipes first.
fn ways_by(recipe: Recipe, grams: Int, prices: Prices, indent: Str) -> List<Way> {
  var ways: List<Way> = [Way {}]
  for at, part_grams in split(grams, recipe.parts) {
    name = tidy(recipe.parts[at].name)
    weighed = "{indent}{name} {kg(part_grams)}"
    endings: List<Way> = match recipe.parts[at].becomes {
      :good(good) => {
        value = part_grams * prices[good]
        row = "{weighed} {price_text(prices[good])} {money(value)}"
        [Way { value, sales: [Sale { good, name, grams: part_grams }], rows: [row] }]
      }
      :waste => [Way { waste: part_grams, rows: [weighed] }]
      :piece(inner) => all_ways(name, inner, part_grams, prices, indent)
    }

    ways = ways.flat_map(way => endings.map(ending => way.then(ending)))
  }

  labor = 1000 * recipe.flat_labor + grams * recipe.labor_per_kg
  ways.map(way => way.then(Way { value: -labor, labor, rows: ["{indent}labor {money(-labor)}"] }))
}

pub fn all_ways(
  name: Str,
  recipes: [Recipe],
  grams: Int,
  prices: Prices,
  indent: Str,
) -> List<Way> {
  by_recipe = recipes.map(recipe => ways_by(recipe, grams, prices, "{indent}    "))
  bests = by_recipe.map(ways => best_of(ways).value)
  var ways = List<Way>()
  for at, recipe in recipes {
    method_row = "{indent}  method {recipe.name} {margin(recipes, bests, at)}"
    for way in by_recipe[at] {
      piece_row = "{indent}{name} {kg(grams)} {money(way.value)}"
      ways.push(
        Way { rows: [piece_row, method_row], uses: [(piece_named(name), recipe.name)] }.then(way)
      )
    }
  }

  ways
}

pub fn best_of(ways: [Way]) -> Way { ways.min_by(way => -way.value) else panic("there's a way") }

fn margin(recipes: [Recipe], bests: [Int], chosen: Int) -> Text {
  var others = List<(Int, Int)>()
  for at, best in bests {
    if at != chosen { others.push((bests[chosen] - best, at)) }
  }

  (lead, second) = others.min() else return "only method"
  if lead == 0 { return "tied with {recipes[second].name}" }

  shown = if lead < 100_000 { "less than 0.01" } else { money(lead) }
  "{shown} over {recipes[second].name}"
}

pub fn is_priced(recipes: [Recipe], prices: Prices) -> Bool {
  recipes.all(recipe => recipe.parts.all(part => match part.becomes {
    :good(good) => prices.has(good)
    :waste => true
    :piece(inner) => is_priced(inner, prices)
  }))
}

fn section_rows(heading: Str, sales: [Sale], prices: Prices) -> List<Text> {
  var rows = List<Text>(), all_grams = 0, all_value = 0
  firsts = every_good.filter_map(good => sales.first_where(sale => sale.good == good))
  for first in firsts.sorted_by(sale => unicode.lower(sale.name)) {
    good = first.good
    grams = sales.filter(sale => sale.good == good).sum(sale => sale.grams)
    value = grams * prices[good]
    rows.push("  {first.name} {kg(grams)} {price_text(prices[good])} {money(value)}")
    all_grams += grams
    all_value += value
  }

  if rows.is_empty() { [] } else { ["", "{heading} {kg(all_grams)} {money(all_value)}"] + rows }
}

pub fn summary_rows(day: Way, planned_grams: [Int], cut_count: Int, prices: Prices) -> List<Text> {
  if planned_grams.is_empty() { return [] }

  note = if planned_grams.size < cut_count { " INCOMPLETE: only the planned cuts" } else { "" }
  foot: List<Text> = [
    "",
    "WASTE {kg(day.waste)}",
    "LABOR {money(-day.labor)}",
    "TOTAL {kg(planned_grams.sum())} {money(day.value)}{note}",
  ]
  section_rows("PRODUCTS", day.sales.filter(sale => not is_trim(sale.good)), prices)
    + section_rows("TRIM POOLS", day.sales.filter(sale => is_trim(sale.good)), prices)
    + foot
}

pub fn expected_errors(mentions: [Mention], prices: Prices) -> Text {
  var errors = "", reported = Set<Int>()
  for mention in mentions {
    if not prices.has(mention.good) and reported.add(mention.good) {
      errors += "spec:{mention.line}: no price for \"{mention.name}\"\n"
    }
  }

  errors
}

// This is a float, since it may be far too large for an Int.
pub fn way_count(recipes: [Recipe]) -> F64 {
  var count = 0.0
  for recipe in recipes {
    var product = 1.0
    for part in recipe.parts {
      if part.becomes is :piece(inner) { product *= way_count(inner) }
    }

    count += product
  }

  count
}

pub fn random_prices(edit rng: Rng, numbers: Numbers, left_out: Int) -> Prices {
  var prices = Prices(), order = copy every_good
  rng.shuffle(edit order)
  for good in order[left_out..] {
    prices[good] = match numbers {
      :round => 10_000 * rng.between(-1, 3)
      :ragged => rng.between(-20_000, 300_000)
    }
  }

  prices
}

// A price that's left out has either a blank cell or no row. Waste may be listed without a value.
pub fn price_list(edit rng: Rng, prices: Prices) -> Text {
  var rows: List<Text> = ["never sold,1\n", "wastewater credit,1.25\n"]
  for name in ["waste", "WASTE bone", "waste fat"] {
    price = samples.pick(edit rng, ["", " ", "0", "0.0000", "-0"])
    if rng.chance(0.5) { rows.push("{name},{price}\n") }
  }

  for good, names in goods {
    name = samples.pick(edit rng, names)
    if prices.get(good) is some(price) {
      rows.push("{name},{decimal(price, 4)}\n")
    } else if rng.chance(0.5) {
      rows.push("{name},\n")
    }
  }

  rng.shuffle(edit rows)
  with_heading(rows.join(""))
}

// Keeps a row's indent, and leaves single spaces between its words.
pub fn without_padding(row: Str) -> Text { row[..row.skip(0, " ")] + row.words().list().join(" ") }
