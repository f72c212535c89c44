// Plans all of the day's large cuts, adds up the plans, and finds the prices that are missing.
import ./missing_prices { names_each_missing_price, unpriced_products }
import ./plan { Decision, sells_at }
import ./planner { Outcome, is_outcome_of }
import ./prices { Prices }
import ./totals { Totals, discarded_grams, labor_cost, sold_grams }
import ./tree { LargeCut, Product }

pub data Day { results: List<CutResult>, totals: Totals, unpriced: List<Product> }

pub data CutResult { cut: LargeCut, outcome: Outcome }

pub fn plan_day(cuts: [LargeCut], prices: Prices) -> Day {
  claim result.results.size == cuts.size and every i in 0..cuts.size {
    result.results[i].cut == cuts[i] and is_outcome_of(result.results[i].outcome, cuts[i], prices)
  }

  claim names_each_missing_price(result.unpriced, cuts, prices)
  claim are_totals_of(result.totals, result.results, prices)

  results = cuts.map(cut => CutResult { cut, outcome: planner.plan_cut(cut, prices) })
  unpriced = unpriced_products(cuts, prices)
  totals = add_up(results, prices)
  Day { results, totals, unpriced }
}

// Says that `totals` has what the planned cuts yield and cost, at these prices.
spec fn are_totals_of(totals: Totals, results: [CutResult], prices: Prices) -> Bool {
  identical(totals.prices, prices)
    and totals.waste_grams == over_plans(results, plan => discarded_grams(plan))
    and totals.labor.exact() == over_plans(results, plan => labor_cost(plan))
    and totals.all_grams() == over_plans(results, plan => plan.weight.units)
    and totals.net_value() == over_plans(results, plan => plan.value.exact())
    and every key: Text {
      totals.pooled_grams(key) == over_plans(results, plan => sold_grams(plan, key))
    }
}

spec fn over_plans(results: [CutResult], amount: fn(Decision) -> Int) -> Int {
  results.sum(each => if each.outcome is :planned(plan) { amount(plan) } else { 0 })
}

fn add_up(results: [CutResult], prices: Prices) -> Totals {
  proved require every each in results {
    if each.outcome is :planned(plan) { sells_at(plan, prices) }
  }

  claim are_totals_of(result, results, prices)

  var totals = Totals(prices)
  for at, each in results {
    invariant are_totals_of(totals, results[..at], prices)

    if each.outcome is :planned(plan) { totals.add(plan, count: 1) }
  }

  totals
}
