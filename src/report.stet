// Lays out the plans as cutting instructions.
import unicode
import ./amounts { Money, Weight, rate_text }
import ./day_run { Run }
import ./names { Name }
import ./plan { Decision, Portion }
import ./planner { Outcome }
import ./readings { Precision, Reading, shows }
import ./schedule { Batch, Schedule }
import ./sheet { Limit, Lot, Sheet }
import ./summary { Section, summarize }
import ./totals { Totals }
import ./tree { LargeCut }

// One line of the table. A row with nothing in it is a blank line.
type Row {
  label: Text = "",
  weight: Text = "",
  price: Text = "",
  value: Text = "",
  note: Text = "",
}

fn Row.cells(self) -> List<Text> { [@label, @weight, @price, @value, @note] }

pub fn render_plan(schedule: Schedule, cuts: [LargeCut], precision: Precision) -> Text {
  lay_out(with_summary(cut_rows(schedule.batches, cuts, precision), schedule, precision))
}

pub fn render_run(run: Run, sheet: Sheet, cuts: [LargeCut], precision: Precision) -> Text {
  instructions = lot_rows(run.schedule.batches, sheet.lots, cuts, precision)
  lay_out(with_summary(instructions, run.schedule, precision) + limit_rows(run, sheet))
}

fn lay_out(take rows: List<Row>) -> Text {
  var cells = List<List<Text>>()
  for row in take rows { cells.push(row.cells()) }

  unicode.format_table(cells, [:left, :right, :right, :right, :left])
}

fn heading_row() -> Row {
  Row {
    label: "CUTTING INSTRUCTIONS",
    weight: "kg",
    price: "per kg",
    value: "value",
    note: "margin",
  }
}

fn cut_rows(batches: [Batch], cuts: [LargeCut], precision: Precision) -> List<Row> {
  var rows: List<Row> = [heading_row()]
  for batch in batches {
    cut = cuts[batch.lot]
    rows.push(Row {})
    add_outcome(edit rows, cut.piece.name, cut.weight, batch.outcome, precision)
  }

  rows
}

fn lot_rows(batches: [Batch], lots: [Lot], cuts: [LargeCut], precision: Precision) -> List<Row> {
  var rows: List<Row> = [heading_row()]
  for batch in batches {
    lot = lots[batch.lot]
    rows.push(Row {})
    rows.push(batch_row(batch, lot, precision))
    add_outcome(edit rows, cuts[lot.cut].piece.name, lot.weight, batch.outcome, precision)
  }

  rows
}

fn batch_row(batch: Batch, lot: Lot, precision: Precision) -> Row {
  Row {
    label: "LOT {(batch.lot + 1).with_commas()}: {count_text(batch.count, lot.count)}",
    weight: Reading(i128(lot.weight.units) * batch.count, precision).text(),
    value: if batch.outcome is :planned(plan) { plan.value.times(batch.count).text() } else { "" },
  }
}

fn limit_rows(run: Run, sheet: Sheet) -> List<Row> {
  if sheet.limits.is_empty() { return [] }

  heading: List<Row> = [Row {}, Row { label: "LIMITS" }]
  heading + sheet.limits.map((key, limit) => limit_row(limit, limit.allowed - run.remaining[key]))
}

fn limit_row(limit: Limit, used: Int) -> Row {
  Row {
    label: indented("{limit.piece.text}: {limit.method.text}", 1),
    note: "{count_text(used, limit.allowed)} used",
  }
}

fn count_text(part: Int, whole: Int) -> Text { "{part.with_commas()} of {whole.with_commas()}" }

fn add_outcome(
  edit rows: List<Row>,
  name: Name,
  weight: Weight,
  outcome: Outcome,
  precision: Precision,
) {
  match outcome {
    :planned(decision) =>
      add_decision(edit rows, decision, Reading(decision.weight.units, precision), depth: 0)
    :unpriced => rows.push(unplanned_row(name, weight, precision, "a price is missing"))
    :no_method_left => rows.push(unplanned_row(name, weight, precision, "no method is left"))
  }
}

fn unplanned_row(name: Name, weight: Weight, precision: Precision, reason: Str) -> Row {
  Row {
    ..weighed_row(name, Reading(weight.units, precision), depth: 0),
    note: "NOT PLANNED: {reason}",
  }
}

fn add_decision(edit rows: List<Row>, decision: Decision, weight: Reading, depth: Int) {
  proved require weight.grams == decision.weight.units

  method = decision.method()
  rows.push(Row { ..weighed_row(decision.name, weight, depth), value: decision.value.text() })

  rows.push(Row {
    label: indented("method {method.method.text}", depth + 1),
    note: margin_note(decision),
  })

  weights = weight.split(method.portions.map(portion => i128(portion.weight.units)))
  for at, portion in method.portions { add_portion(edit rows, portion, weights[at], depth + 2) }
  rows.push(Row { label: indented("labor", depth + 2), value: cost_text(method.labor) })
}

fn add_portion(edit rows: List<Row>, portion: Portion, weight: Reading, depth: Int) {
  proved require weight.grams == portion.weight.units

  match portion.fate {
    :sell(name, price) => rows.push(Row {
      ..weighed_row(name, weight, depth),
      price: rate_text(price),
      value: portion.value().text(),
    })
    :discard(name) => rows.push(weighed_row(name, weight, depth))
    :divide(decision) => add_decision(edit rows, decision, weight, depth)
  }
}

fn margin_note(decision: Decision) -> Text {
  margin = decision.margin() else return "only method"
  if margin.lead.is_zero() { return "tied with {margin.runner_up.text}" }

  lead = if Money.flat(0.01).exceeds(margin.lead) { "less than 0.01" } else { margin.lead.text() }
  "{lead} over {margin.runner_up.text}"
}

// With nothing planned there's no summary, since its total could be mistaken for zero.
fn with_summary(take rows: List<Row>, schedule: Schedule, precision: Precision) -> List<Row> {
  // The foot has the proved figures, and a total that leaves out a cut never passes for the whole.
  claim if any batch in schedule.batches { batch.outcome is :planned(_) } {
    result is [.., waste, labor, total]
      and shows(waste.weight, schedule.totals.waste_grams, precision)
      and labor.value == cost_text(schedule.totals.labor)
      and shows(total.weight, summarize(schedule.totals).total_grams, precision)
      and total.value == summarize(schedule.totals).total_value.text()
      and total.note.is_empty() == every batch in schedule.batches { batch.outcome is :planned(_) }
  }

  planned_count = schedule.batches.count(batch => batch.outcome is :planned(_))
  if planned_count > 0 {
    is_complete = planned_count == schedule.batches.size
    add_summary(edit rows, schedule.totals, precision, is_complete)
  }

  rows
}

fn add_summary(edit rows: List<Row>, totals: Totals, precision: Precision, is_complete: Bool) {
  summary = summarize(totals)
  total = Reading(summary.total_grams, precision)
  [products, trim, waste] = total.split([
    summary.products.grams,
    summary.trim.grams,
    totals.waste_grams,
  ]) else panic("each part has a reading")

  add_section(edit rows, "PRODUCTS", summary.products, products)
  add_section(edit rows, "TRIM POOLS", summary.trim, trim)
  rows.push(Row {})
  rows.push(Row { label: "WASTE", weight: waste.text() })
  rows.push(Row { label: "LABOR", value: cost_text(totals.labor) })
  rows.push(Row {
    label: "TOTAL",
    weight: total.text(),
    value: summary.total_value.text(),
    note: if is_complete { "" } else { "INCOMPLETE: only the planned cuts" },
  })
}

fn add_section(edit rows: List<Row>, heading: Str, section: Section, weight: Reading) {
  proved require weight.grams == section.grams

  if section.pools.is_empty() { return }

  rows.push(Row {})
  rows.push(Row { label: heading, weight: weight.text(), value: section.value.text() })

  weights = weight.split(section.pools.map(pool => pool.grams))
  for at, pool in section.pools {
    rows.push(Row {
      label: indented(pool.name.text, 1),
      weight: weights[at].text(),
      price: rate_text(pool.price),
      value: pool.value.text(),
    })
  }
}

fn cost_text(cost: Money) -> Text { Money.zero().minus(cost).text() }

fn weighed_row(name: Name, weight: Reading, depth: Int) -> Row {
  Row { label: indented(name.text, depth), weight: weight.text() }
}

fn indented(text: Str, depth: Int) -> Text { "  ".repeat(depth) + text }
