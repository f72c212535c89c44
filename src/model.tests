// Checks the whole command against a model that tries every combination of methods. The model
// shares no code with the program. Its weights and prices are whole numbers, so nothing is rounded.
import random
import server/scenarios { run_command }
import ./main

const goods: List<Text> = ["roast", "steak", "trim A", "trim B"]

// Each share is a number of quarters, and 64 kg can be quartered at each of these levels.
const start_kg = 64
const levels = 3

// The seeds are fixed, since a rare tree would have billions of combinations.
const seed_count = 300

type Recipe { flat_labor: Int, labor_per_kg: Int, parts: List<Part> }
type Part { quarters: Int, becomes: Becomes }
type Becomes = good(Text) | waste | piece(List<Recipe>)

// One complete way to cut a piece. `steps` has its method and weight lines, in order.
type Way { value: Int, sold: List<(Text, Int)> = [], steps: List<Text> = [] }

fn random_recipes(edit rng: random.Rng, levels_left: Int) -> List<Recipe> {
  var recipes = List<Recipe>()
  for _ in 0..=rng.below(3) {
    var parts = List<Part>(), quarters_left = 4
    while quarters_left > 0 {
      quarters = 1 + rng.below(quarters_left)
      quarters_left -= quarters
      becomes: Becomes = match rng.below(6) {
        0 => :waste
        1 | 2 if levels_left > 1 => :piece(random_recipes(edit rng, levels_left - 1))
        else => :good(goods[rng.below(goods.size)])
      }

      parts.push(Part { quarters, becomes })
    }

    recipes.push(Recipe { flat_labor: 8 * rng.below(2), labor_per_kg: rng.below(2), parts })
  }

  recipes
}

fn written(recipes: [Recipe], indent: Str) -> Text {
  var text = ""
  for at, recipe in recipes {
    text += "{indent}method m{at}: labor {recipe.flat_labor} + {recipe.labor_per_kg}/kg\n"
    for part in recipe.parts {
      share = "{25 * part.quarters}%"
      text += match part.becomes {
        :good(name) => "{indent} {name}: {share}\n"
        :waste => "{indent} waste: {share}\n"
        :piece(inner) => "{indent} piece: {share}\n" + written(inner, "{indent}  ")
      }
    }
  }

  text
}

// Lists the ways that start with one recipe, with those that use earlier inner recipes first.
fn ways_by(recipe: Recipe, kg: Int, prices: Map<Text, Int>) -> List<Way> {
  var ways: List<Way> = [Way { value: -recipe.flat_labor - recipe.labor_per_kg * kg }]
  for part in recipe.parts {
    part_kg = kg * part.quarters / 4
    endings: List<Way> = match part.becomes {
      :good(name) => {
        price = prices.get(name) else panic("the model has every price")
        [Way { value: part_kg * price, sold: [(name, part_kg)], steps: ["{name} {part_kg}.000"] }]
      }
      :waste => [Way { value: 0, steps: ["waste {part_kg}.000"] }]
      :piece(inner) => all_ways(inner, part_kg, prices)
    }

    ways = ways.flat_map(way => endings.map(ending => Way {
      value: way.value + ending.value,
      sold: way.sold + ending.sold,
      steps: way.steps + ending.steps,
    }))
  }

  ways
}

fn all_ways(recipes: [Recipe], kg: Int, prices: Map<Text, Int>) -> List<Way> {
  var ways = List<Way>()
  for at, recipe in recipes {
    by_recipe = ways_by(recipe, kg, prices)
    heading: List<Text> = ["piece {kg}.000", "method m{at} {margin(recipes, at, kg, prices)}"]
    for way in by_recipe {
      ways.push(Way { ..way, steps: heading + way.steps + ["labor"] })
    }
  }

  ways
}

fn best_by(recipe: Recipe, kg: Int, prices: Map<Text, Int>) -> Int {
  ways_by(recipe, kg, prices).map(way => way.value).max() else panic("a recipe has a way")
}

fn margin(recipes: [Recipe], chosen: Int, kg: Int, prices: Map<Text, Int>) -> Text {
  var others = List<(Int, Int)>()
  for at, recipe in recipes {
    if at != chosen { others.push((-best_by(recipe, kg, prices), at)) }
  }

  (loss, second) = others.min() else return "only method"
  lead = best_by(recipes[chosen], kg, prices) + loss
  if lead == 0 { "tied with m{second}" } else { "{lead}.00 over m{second}" }
}

// Runs the command, and returns its exit code, its errors and its rows with single spaces.
fn run_plan(spec_text: Str, prices: Map<Text, Int>) -> (Int, Text, List<Text>) {
  price_rows = prices.map((name, price) => "{name},{price}\n").join("")
  var seen: (Int, Text, List<Text>) = (0, "", [])
  files: List<(Text, Text)> = [("spec", spec_text), ("prices", "product,price\n{price_rows}")]
  scenarios.run(main.main, autostart: false, () => {
    for (name, text) in files { scenarios.write_file(name, text) }
    result = run_command("plan spec prices")
    rows = result.stdout.lines().map(row => row.words().list().join(" "))
    seen = (result.exit_code, result.stderr, rows)
  })

  seen
}

fn random_prices(edit rng: random.Rng) -> Map<Text, Int> {
  var prices = Map<Text, Int>()
  for name in goods { prices[name] = rng.below(5) - 1 }
  prices
}

test "the printed plan is the best of all combinations" with scenarios {
  var rng = random.new(u64(each(0..seed_count)))
  recipes = random_recipes(edit rng, levels)
  prices = random_prices(edit rng)
  ways = all_ways(recipes, start_kg, prices)
  best = ways.min_by(way => -way.value) else panic("there's a way")

  (exit_code, errors, rows) = run_plan("piece: {start_kg} kg\n" + written(recipes, " "), prices)
  expect exit_code == 0 and errors == ""
  for at, step in best.steps { expect "{rows[2 + at]} ".starts_with("{step} ") }
  summary = rows[2 + best.steps.size..]
  expect summary[0] == "" and summary.last() == "TOTAL {start_kg}.000 {best.value}.00"
  for name, price in prices {
    kg = best.sold.sum(sale => if sale.0 == name { sale.1 } else { 0 })
    pool: List<Text> = if kg == 0 { [] } else { ["{name} {kg}.000 {price}.00 {kg * price}.00"] }
    expect summary.filter(row => row.starts_with(name)) == pool
  }
}

test "a price that's left out is reported if any method needs it" with scenarios {
  var rng = random.new(u64(each(0..seed_count)))
  spec_text = "piece: {start_kg} kg\n" + written(random_recipes(edit rng, levels), " ")
  var prices = random_prices(edit rng)
  left_out = goods[rng.below(goods.size)]
  prices.retain((name, _) => name != left_out)

  (exit_code, errors, rows) = run_plan(spec_text, prices)
  if spec_text.lines().find_where(line => line.contains(left_out)) is some(at) {
    expect exit_code == 3 and errors == "spec:{at + 1}: no price for \"{left_out}\"\n"
    expect rows[2..] == ["piece {start_kg}.000 NOT PLANNED: a price is missing"]
  } else {
    expect exit_code == 0 and errors == ""
  }
}
