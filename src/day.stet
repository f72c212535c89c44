// Plans all of the day's large cuts, adds up the plans, and finds the prices that are missing.
import ./plan { Decision, sells_at }
import ./planner { Outcome, is_outcome_of, lacks_price }
import ./prices { Prices }
import ./totals { Totals, discarded_grams, labor_cost, sold_grams }
import ./tree { LargeCut, Product }

pub data Day { results: List<CutResult>, totals: Totals, unpriced: List<Product> }

pub data CutResult { cut: LargeCut, outcome: Outcome }

pub fn plan_day(cuts: [LargeCut], prices: Prices) -> Day {
  claim result.results.size == cuts.size and every i in 0..cuts.size {
    result.results[i].cut == cuts[i] and is_outcome_of(result.results[i].outcome, cuts[i], prices)
  }

  claim lists_unpriced(result.unpriced, cuts, prices)
  claim are_totals_of(result.totals, result.results, prices)

  results = cuts.map(cut => CutResult { cut, outcome: planner.plan_cut(cut, prices) })
  unpriced = first_of_each_name(results.flat_map(each => each.outcome.unpriced_products()))
  totals = add_up(results, prices)
  Day { results, totals, unpriced }
}

// Says that `totals` has what the planned cuts yield and cost, at these prices.
spec fn are_totals_of(totals: Totals, results: [CutResult], prices: Prices) -> Bool {
  identical(totals.prices, prices)
    and totals.waste_grams == over_plans(results, plan => discarded_grams(plan))
    and totals.labor.exact() == over_plans(results, plan => labor_cost(plan))
    and totals.all_grams() == over_plans(results, plan => plan.weight.units)
    and totals.net_value() == over_plans(results, plan => plan.value.exact())
    and every key: Text {
      totals.pooled_grams(key) == over_plans(results, plan => sold_grams(plan, key))
    }
}

spec fn over_plans(results: [CutResult], amount: fn(Decision) -> Int) -> Int {
  results.sum(each => if each.outcome is :planned(plan) { amount(plan) } else { 0 })
}

fn add_up(results: [CutResult], prices: Prices) -> Totals {
  proved require every each in results {
    if each.outcome is :planned(plan) { sells_at(plan, prices) }
  }

  claim are_totals_of(result, results, prices)

  var totals = Totals(prices)
  for at, each in results {
    invariant are_totals_of(totals, results[..at], prices)

    if each.outcome is :planned(plan) { totals.add(plan, count: 1) }
  }

  totals
}

// Says that `listed` names each product that any cut may yield and that has no price, once, and
// names nothing else.
pub spec fn lists_unpriced(listed: [Product], cuts: [LargeCut], prices: Prices) -> Bool {
  (every product in listed {
    any cut in cuts { lacks_price(cut.piece, product, prices) }
  })
    and every cut in cuts {
      every product: Product {
        if lacks_price(cut.piece, product, prices) { times_named(listed, product.name.key) == 1 }
      }
    }
}

spec fn times_named(products: [Product], key: Text) -> Int {
  products.count(product => product.name.key == key)
}

pub fn list_unpriced(cuts: [LargeCut], prices: Prices) -> List<Product> {
  claim lists_unpriced(result, cuts, prices)

  first_of_each_name(cuts.flat_map(cut => planner.find_unpriced(cut.piece, prices)))
}

fn first_of_each_name(products: [Product]) -> List<Product> {
  claim every product in result { products.has(product) }
  claim every product in products { times_named(result, product.name.key) == 1 }

  var firsts = List<Product>(), seen = Set<Text>()
  for at, product in products {
    invariant every key: Text { times_named(firsts, key) == Int(seen.has(key)) }
    invariant every earlier in products[..at] { seen.has(earlier.name.key) }

    if seen.add(product.name.key) { firsts.push(product) }
  }

  firsts
}
