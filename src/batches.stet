// Plans a day's run. A carcass's plan only changes when a limit is used up, so a lot is planned a
// batch at a time, and the work doesn't grow with the number of carcasses.
import ./amounts { Count }
import ./closing { Remaining, open_part }
import ./day { list_unpriced }
import ./names { MethodKey }
import ./plan { Decision }
import ./planner { Outcome, plan_cut }
import ./prices { Prices }
import ./sheet { Lot, Sheet }
import ./totals { Totals }
import ./tree { LargeCut, Product }

pub data Run { batches: List<Batch>, remaining: Remaining, totals: Totals, unpriced: List<Product> }

// `lot` is a position in the sheet's lots, and `outcome` is for each one of the carcasses.
pub data Batch { lot: Size, count: Count, outcome: Outcome }

pub fn plan_run(sheet: Sheet, cuts: [LargeCut], prices: Prices) -> Run {
  var remaining = Remaining(), batches = List<Batch>()
  for key, limit in sheet.limits { remaining[key] = limit.allowed }

  for at, lot in sheet.lots {
    var waiting: Int = lot.count
    while waiting > 0 {
      outcome = plan_carcass(lot, cuts, remaining, prices)
      count = draw_on_limits(edit remaining, methods_used(outcome), waiting)
      batches.push(Batch { lot: at, count, outcome })
      waiting -= count
    }
  }

  totals = add_up(batches, prices)
  Run { batches, remaining, totals, unpriced: list_unpriced(named_cuts(sheet, cuts), prices) }
}

fn plan_carcass(lot: Lot, cuts: [LargeCut], remaining: Remaining, prices: Prices) -> Outcome {
  piece = open_part(cuts[lot.cut].piece, remaining) else return :no_method_left
  plan_cut(LargeCut { weight: lot.weight, piece }, prices)
}

// This is a set, since a carcass counts once however many of its pieces use a method.
fn methods_used(outcome: Outcome) -> Set<MethodKey> {
  var methods = Set<MethodKey>()
  if outcome is :planned(decision) { add_chosen(edit methods, decision) }

  methods
}

fn add_chosen(edit methods: Set<MethodKey>, decision: Decision) {
  chosen = decision.method()
  methods.put(MethodKey(decision.name, chosen.method))
  for portion in chosen.portions {
    if portion.fate is :divide(inner) { add_chosen(edit methods, inner) }
  }
}

// Lets as many of the waiting carcasses use these methods as their limits allow, and says how many.
fn draw_on_limits(edit remaining: Remaining, methods: Set<MethodKey>, waiting: Count) -> Count {
  var count: Int = waiting
  for key in methods {
    if remaining.get(key) is some(left) { count = min(count, left) }
  }

  for key in methods {
    if edit remaining.get(key) is some(left) { left -= count }
  }

  count
}

fn add_up(batches: [Batch], prices: Prices) -> Totals {
  var totals = Totals(prices)
  for batch in batches {
    if batch.outcome is :planned(plan) { totals.add(plan, batch.count) }
  }

  totals
}

// These stay in the specification's order, so that a missing price is reported at its first line.
fn named_cuts(sheet: Sheet, cuts: [LargeCut]) -> List<LargeCut> {
  named = Set.of(sheet.lots.map(lot => lot.cut))
  var kept = List<LargeCut>()
  for at, cut in cuts {
    if named.has(at) { kept.push(cut) }
  }

  kept
}
