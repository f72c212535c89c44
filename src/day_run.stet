// Plans a day's run. A carcass's plan only changes when a limit is used up, so a lot is planned a
// batch at a time, and the work doesn't grow with the number of carcasses.
import ./amounts { Count }
import ./closing { Remaining, has_open_method, is_open_part, open_part }
import ./missing_prices { names_each_missing_price }
import ./names { MethodKey }
import ./plan { Decision, Portion, sells_at }
import ./planner { Outcome, is_outcome_of, plan_cut }
import ./prices { Prices }
import ./schedule { Batch, Schedule, are_totals_of, use_listed_prices }
import ./sheet { Limits, Lot, Sheet }
import ./tree { LargeCut }

pub data Run { schedule: Schedule, remaining: Remaining }

pub fn plan_run(sheet: Sheet, cuts: [LargeCut], prices: Prices) -> Run {
  spec all_batches = result.schedule.batches

  // No more carcasses use a method than its limit allows, and what's left of the limit is true.
  claim every key, limit in sheet.limits { carcasses_using(all_batches, key) <= limit.allowed }
  claim is_left_after(result.remaining, sheet.limits, all_batches)

  // Every carcass is in one batch, in the sheet's order.
  claim are_in_order(all_batches, sheet.lots.size)
  claim every at, lot in sheet.lots { carcasses_of(all_batches, at) == lot.count }

  // Each batch is planned from all that the earlier ones left open. By the first claim, none of its
  // methods can close before its last carcass.
  claim are_planned_in_turn(all_batches, sheet, cuts, prices)

  claim are_totals_of(result.schedule.totals, all_batches, prices)
  claim names_each_missing_price(result.schedule.unpriced, named_cuts(sheet, cuts), prices)

  (batches, remaining) = plan_batches(sheet, cuts, prices)
  Run { schedule: Schedule(batches, named_cuts(sheet, cuts), prices), remaining }
}

spec fn carcasses_of(batches: [Batch], lot: Int) -> Int {
  batches.sum(batch => if batch.lot == lot { batch.count } else { 0 })
}

pub spec fn carcasses_using(batches: [Batch], key: MethodKey) -> Int {
  batches.sum(batch => if outcome_uses(batch.outcome, key) { batch.count } else { 0 })
}

spec fn outcome_uses(outcome: Outcome, key: MethodKey) -> Bool {
  outcome is :planned(decision) and chooses(decision, key)
}

// Says that the instructions have this method for a piece of this name, at any depth.
spec fn chooses(decision: Decision, key: MethodKey) -> Bool {
  chosen = decision.options[decision.chosen]
  (key.piece == decision.name.key and key.method == chosen.method.key)
    or any portion in chosen.portions { portion_chooses(portion, key) }
}

spec fn portion_chooses(portion: Portion, key: MethodKey) -> Bool {
  portion.fate is :divide(inner) and chooses(inner, key)
}

spec fn is_left_after(remaining: Remaining, limits: Limits, batches: [Batch]) -> Bool {
  every key: MethodKey {
    if limits.get(key) is some(limit) {
      remaining.get(key) is some(left) and left == limit.allowed - carcasses_using(batches, key)
    } else {
      not remaining.has(key)
    }
  }
}

spec fn are_in_order(batches: [Batch], lot_count: Int) -> Bool {
  (every batch in batches { batch.lot < lot_count })
    and every i in 1..batches.size { batches[i - 1].lot <= batches[i].lot }
}

spec fn are_planned_in_turn(
  batches: [Batch],
  sheet: Sheet,
  cuts: [LargeCut],
  prices: Prices,
) -> Bool {
  every i, batch in batches {
    batch.lot < sheet.lots.size and any remaining: Remaining {
      is_left_after(remaining, sheet.limits, batches[..i])
        and is_open_outcome(batch.outcome, sheet.lots[batch.lot], cuts, remaining, prices)
    }
  }
}

// Says that a carcass gets what `plan` would give it, if its closed methods were deleted.
spec fn is_open_outcome(
  outcome: Outcome,
  lot: Lot,
  cuts: [LargeCut],
  remaining: Remaining,
  prices: Prices,
) -> Bool {
  cut = cuts.get(lot.cut) else return false
  if not has_open_method(cut.piece, remaining) { return outcome is :no_method_left }

  any open: LargeCut {
    open.weight == lot.weight
      and is_open_part(open.piece, cut.piece, remaining)
      and is_outcome_of(outcome, open, prices)
  }
}

fn plan_batches(sheet: Sheet, cuts: [LargeCut], prices: Prices) -> (List<Batch>, Remaining) {
  claim is_left_after(result.1, sheet.limits, result.0)
  claim every _, left in result.1 { left >= 0 }
  claim are_in_order(result.0, sheet.lots.size)
  claim every at, lot in sheet.lots { carcasses_of(result.0, at) == lot.count }
  claim are_planned_in_turn(result.0, sheet, cuts, prices) and use_listed_prices(result.0, prices)

  var remaining = Remaining(), batches = List<Batch>()
  for key, limit in sheet.limits { remaining[key] = limit.allowed }

  for at, lot in sheet.lots {
    invariant is_left_after(remaining, sheet.limits, batches)
    invariant every _, left in remaining { left >= 0 }

    var waiting: Int = lot.count
    while waiting > 0 {
      invariant 0 <= waiting <= lot.count and carcasses_of(batches, at) == lot.count - waiting

      outcome = plan_carcass(lot, cuts, remaining, prices)
      count = draw_on_limits(edit remaining, methods_used(outcome), waiting)
      batches.push(Batch { lot: at, count, outcome })
      waiting -= count
    }
  }

  (batches, remaining)
}

fn plan_carcass(lot: Lot, cuts: [LargeCut], remaining: Remaining, prices: Prices) -> Outcome {
  claim is_open_outcome(result, lot, cuts, remaining, prices)
  claim if result is :planned(plan) { sells_at(plan, prices) }

  piece = open_part(cuts[lot.cut].piece, remaining) else return :no_method_left
  plan_cut(LargeCut { weight: lot.weight, piece }, prices)
}

// This is a set, since a carcass counts once however many of its pieces use a method.
fn methods_used(outcome: Outcome) -> Set<MethodKey> {
  claim every key: MethodKey { result.has(key) == outcome_uses(outcome, key) }

  var methods = Set<MethodKey>()
  if outcome is :planned(decision) { add_chosen(edit methods, decision) }

  methods
}

fn add_chosen(edit methods: Set<MethodKey>, decision: Decision) {
  claim every key: MethodKey {
    methods.has(key) == ((old methods).has(key) or chooses(decision, key))
  }

  chosen = decision.method()
  methods.put(MethodKey(decision.name, chosen.method))
  spec before = methods
  for at, portion in chosen.portions {
    invariant every key: MethodKey {
      methods.has(key)
        == (before.has(key) or any i in 0..at { portion_chooses(chosen.portions[i], key) })
    }

    if portion.fate is :divide(inner) { add_chosen(edit methods, inner) }
  }
}

// Lets as many of the waiting carcasses use these methods as their limits allow, and says how many.
fn draw_on_limits(edit remaining: Remaining, methods: Set<MethodKey>, waiting: Count) -> Count {
  claim result <= waiting
  claim every key: MethodKey {
    if (old remaining).get(key) is some(before) {
      remaining.get(key) is some(left)
        and if methods.has(key) { left == before - result >= 0 } else { left == before }
    } else {
      not remaining.has(key)
    }
  }

  var count: Int = waiting
  for key in methods {
    invariant count <= waiting and every done in methods {
      if not _rest.has(done) and remaining.get(done) is some(left) { count <= left }
    }

    if remaining.get(key) is some(left) { count = min(count, left) }
  }

  for key in methods {
    invariant every other: MethodKey {
      if (old remaining).get(other) is some(before) {
        remaining.get(other) is some(left)
          and left == before - if methods.has(other) and not _rest.has(other) { count } else { 0 }
      } else {
        not remaining.has(other)
      }
    }

    if edit remaining.get(key) is some(left) { left -= count }
  }

  count
}

// These stay in the specification's order, so that a missing price is reported at its first line.
fn named_cuts(sheet: Sheet, cuts: [LargeCut]) -> List<LargeCut> {
  claim every cut: LargeCut {
    result.has(cut) == any lot in sheet.lots { cuts.get(lot.cut) == cut }
  }

  named = Set.of(sheet.lots.map(lot => lot.cut))
  var kept = List<LargeCut>()
  for at, cut in cuts {
    if named.has(at) { kept.push(cut) }
  }

  kept
}
