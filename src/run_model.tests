// Checks all that `run` prints against a model that takes the carcasses one by one.
import random { Rng }
import server/scenarios
import ./machine { cutplan }
import ./model { LeftOut, Prices, Way, all_ways, best_of, is_priced, kg, money, seed_count }
import ./samples { Cut, Numbers, Part, Recipe, decimal, piece_named, tidy }
import ./tenths_check { check_tenths }

// Every way is tried again for each carcass, so a cut with more than this is drawn again.
const max_ways = 200

// `cut` is a position among the cuts.
type Lot { cut: Int, count: Int, grams: Int }
type Limit { piece: Text, recipe: Text, allowed: Int, used: Int = 0 }

fn Limit.covers(self, piece: Int, recipe: Str) -> Bool {
  piece_named(@piece) == piece and @recipe == recipe
}

// Every carcass's own rows are in `way`.
type Carcass { way: Way, exit_code: u8 }

fn without_closed(name: Str, recipes: [Recipe], limits: [Limit]) -> List<Recipe> {
  var open = List<Recipe>()
  for recipe in recipes {
    is_used_up = limits.any(
      limit => limit.covers(piece_named(name), recipe.name) and limit.used == limit.allowed
    )
    parts = recipe.parts.map(part => if part.becomes is :piece(inner) {
      Part { ..part, becomes: :piece(without_closed(part.name, inner, limits)) }
    } else {
      part
    })

    is_stuck = parts.any(part => part.becomes is :piece(inner) and inner.is_empty())
    if not is_used_up and not is_stuck { open.push(Recipe { ..recipe, parts }) }
  }

  open
}

fn next_carcass(cut: Cut, grams: Int, edit limits: List<Limit>, prices: Prices) -> Carcass {
  open = without_closed(cut.name, cut.recipes, limits)
  unplanned = "{tidy(cut.name)} {kg(grams)} NOT PLANNED:"
  if open.is_empty() {
    return Carcass { way: Way { rows: ["{unplanned} no method is left"] }, exit_code: 4 }
  }

  if not is_priced(open, prices) {
    return Carcass { way: Way { rows: ["{unplanned} a price is missing"] }, exit_code: 3 }
  }

  way = best_of(all_ways(tidy(cut.name), open, grams, prices, ""))
  for edit limit in limits {
    if way.uses.any(((piece, recipe)) => limit.covers(piece, recipe)) { limit.used += 1 }
  }

  Carcass { way, exit_code: 0 }
}

// Returns the rows and the exit code.
fn expected_run(
  cuts: [Cut],
  lots: [Lot],
  take limits: List<Limit>,
  prices: Prices,
) -> (List<Text>, u8) {
  var rows: List<Text> = ["CUTTING INSTRUCTIONS kg per kg value margin"]
  var day = Way {}, planned_grams = List<Int>(), codes = List<u8>()
  for at, lot in lots {
    var carcasses = List<Carcass>()
    for _ in 0..lot.count {
      carcass = next_carcass(cuts[lot.cut], lot.grams, edit limits, prices)
      day = day.then(carcass.way)
      if carcass.exit_code == 0 {
        planned_grams.push(lot.grams)
      } else {
        codes.push(carcass.exit_code)
      }

      carcasses.push(carcass)
    }

    for batch in carcasses.chunks_by(carcass => carcass.way.rows) {
      value = if batch[0].exit_code == 0 {
        " " + money(batch.sum(each => each.way.value))
      } else {
        ""
      }

      rows += ["", "LOT {at + 1}: {batch.size} of {lot.count} {kg(batch.size * lot.grams)}{value}"]
      rows += batch[0].way.rows
    }
  }

  rows += model.summary_rows(day, planned_grams, lots.sum(lot => lot.count), prices)
  if not limits.is_empty() { rows += ["", "LIMITS"] }
  for limit in limits {
    rows.push("  {limit.piece.upper_ascii()}: {limit.recipe} {limit.used} of {limit.allowed} used")
  }

  (rows, codes.min() else 0)
}

// Each pair of names gets a limit or not, wherever it's found.
fn add_random_limits(edit rng: Rng, edit limits: List<Limit>, name: Str, recipes: [Recipe]) {
  for recipe in recipes {
    is_new = not limits.any(limit => limit.covers(piece_named(name), recipe.name))
    if is_new and rng.chance(0.4) {
      limits.push(Limit { piece: tidy(name), recipe: recipe.name, allowed: rng.below(6) })
    }

    for part in recipe.parts {
      if part.becomes is :piece(inner) {
        add_random_limits(edit rng, edit limits, part.name, inner)
      }
    }
  }
}

// The limits' lines fall anywhere among the lots', and have their pieces in capitals.
fn sheet_text(edit rng: Rng, cuts: [Cut], lots: [Lot], limits: [Limit]) -> Text {
  var lines = lots.map(lot => {
    weight = if lot.grams == cuts[lot.cut].grams { "" } else { " x {decimal(lot.grams, 3)} kg" }
    "lot {cuts[lot.cut].name}: {lot.count}{weight}"
  })

  var at = 0
  for limit in limits {
    at = rng.between(at, lines.size)
    lines.insert(at, "limit {limit.piece.upper_ascii()}: {limit.recipe}: {limit.allowed}")
    at += 1
  }

  lines.join("\n")
}

// A lot can't name a cut that shares its name.
fn cuts_for_a_run(edit rng: Rng, numbers: Numbers) -> List<Cut> {
  loop {
    cuts = samples.random_cuts(edit rng, numbers)
    are_distinct = Set.of(cuts.map(cut => piece_named(cut.name))).size == cuts.size
    if are_distinct and cuts.all(cut => model.way_count(cut.recipes) <= F64(max_ways)) {
      return cuts
    }
  }
}

fn compare_run_with_model(seed: u64, numbers: Numbers, left_out: Int) {
  var rng = random.new(seed), lots = List<Lot>(), limits = List<Limit>()
  cuts = cuts_for_a_run(edit rng, numbers)
  for _ in 0..=rng.below(4) {
    cut = rng.below(cuts.size)
    grams = if rng.chance(0.5) { cuts[cut].grams } else { rng.between(1, 200_000) }
    lots.push(Lot { cut, count: rng.between(1, 6), grams })
  }

  for cut in cuts {
    add_random_limits(edit rng, edit limits, cut.name, cut.recipes)
  }

  rng.shuffle(edit limits)
  prices = model.random_prices(edit rng, numbers, left_out)
  file = samples.written(edit rng, cuts)
  prices_text = model.price_list(edit rng, prices)
  sheet = sheet_text(edit rng, cuts, lots, limits)
  seen = cutplan("run spec prices sheet", file.text, prices_text, sheet)
  in_tenths = cutplan("run spec prices sheet --tenths", file.text, prices_text, sheet)

  (rows, exit_code) = expected_run(cuts, lots, limits, prices)
  mentions = file.mentions.filter(mention => lots.any(lot => lot.cut == mention.cut))
  expect seen.stderr == model.expected_errors(mentions, prices)
  expect seen.stdout.lines().map(row => model.without_padding(row)) == rows
  expect seen.exit_code == exit_code
  check_tenths(seen, in_tenths)
}

test "a run is the same as planning its carcasses one by one" with scenarios {
  compare_run_with_model(u64(each(0..seed_count)), each(Numbers.all), left_out: each(0, 1))
}

test "a run agrees with the model on fresh seeds" (seed: u64, numbers: Numbers, left_out: LeftOut)
    with scenarios {
  compare_run_with_model(seed, numbers, left_out)
}
