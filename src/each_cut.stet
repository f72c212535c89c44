// Works out what `plan` prints, by taking each large cut as a lot of one carcass.
import ./missing_prices { names_each_missing_price }
import ./planner { is_outcome_of, plan_cut }
import ./prices { Prices }
import ./schedule { Batch, Schedule, are_totals_of }
import ./tree { LargeCut }

pub fn plan_each_cut(cuts: [LargeCut], prices: Prices) -> Schedule {
  claim result.batches.size == cuts.size and every at, batch in result.batches {
    batch.lot == at and batch.count == 1 and is_outcome_of(batch.outcome, cuts[at], prices)
  }

  claim names_each_missing_price(result.unpriced, cuts, prices)
  claim are_totals_of(result.totals, result.batches, prices)

  var batches = List<Batch>()
  for at, cut in cuts {
    batches.push(Batch { lot: at, count: 1, outcome: plan_cut(cut, prices) })
  }

  Schedule(batches, cuts, prices)
}
