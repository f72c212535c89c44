// What `plan` and `run` both work out: how the carcasses are cut, what they add up to, and which
// prices are missing.
import ./amounts { Count }
import ./missing_prices { names_each_missing_price, unpriced_products }
import ./plan { Decision, sells_at }
import ./planner { Outcome }
import ./prices { Prices }
import ./totals { Totals, discarded_grams, labor_cost, sold_grams }
import ./tree { LargeCut, Product }

pub data Schedule { batches: List<Batch>, totals: Totals, unpriced: List<Product> }

// Carcasses of one lot that have the same instructions.
pub data Batch {
  lot: Size,  // This is a position among the sheet's lots, or in `plan`, among the large cuts.
  count: Count,
  outcome: Outcome,  // This is for each one of the carcasses.
}

// `cuts` are those whose missing prices are to be reported.
pub fn Schedule.new(take batches: List<Batch>, cuts: [LargeCut], prices: Prices) -> Schedule {
  proved require use_listed_prices(batches, prices)

  claim result.batches == old batches
  claim are_totals_of(result.totals, result.batches, prices)
  claim names_each_missing_price(result.unpriced, cuts, prices)

  totals = add_up(batches, prices)
  Schedule { batches, totals, unpriced: unpriced_products(cuts, prices) }
}

pub spec fn use_listed_prices(batches: [Batch], prices: Prices) -> Bool {
  every batch in batches {
    if batch.outcome is :planned(plan) { sells_at(plan, prices) }
  }
}

// Says that `totals` has what every planned carcass yields and costs, at these prices.
pub spec fn are_totals_of(totals: Totals, batches: [Batch], prices: Prices) -> Bool {
  identical(totals.prices, prices)
    and totals.waste_grams == over_carcasses(batches, plan => discarded_grams(plan))
    and totals.labor.exact() == over_carcasses(batches, plan => labor_cost(plan))
    and totals.all_grams() == over_carcasses(batches, plan => plan.weight.units)
    and totals.net_value() == over_carcasses(batches, plan => plan.value.exact())
    and every key: Text {
      totals.pooled_grams(key) == over_carcasses(batches, plan => sold_grams(plan, key))
    }
}

spec fn over_carcasses(batches: [Batch], amount: fn(Decision) -> Int) -> Int {
  batches.sum(batch => if batch.outcome is :planned(plan) { batch.count * amount(plan) } else { 0 })
}

fn add_up(batches: [Batch], prices: Prices) -> Totals {
  proved require use_listed_prices(batches, prices)

  claim are_totals_of(result, batches, prices)

  var totals = Totals(prices)
  for at, batch in batches {
    invariant are_totals_of(totals, batches[..at], prices)

    if batch.outcome is :planned(plan) { totals.add(plan, batch.count) }
  }

  totals
}
