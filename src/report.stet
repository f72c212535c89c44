// Lays out the plans as cutting instructions.
import unicode
import ./amounts { Money, Weight, rate_text }
import ./batches { Batch, Run }
import ./day { Day }
import ./names { Name }
import ./plan { Decision, Portion }
import ./planner { Outcome }
import ./readings { Precision, Reading, shows }
import ./sheet { Limit, Lot, Sheet }
import ./summary { Section, summarize }
import ./totals { Totals }
import ./tree { LargeCut }

// One line of the table. A row with nothing in it is a blank line.
type Row {
  label: Text = "",
  weight: Text = "",
  price: Text = "",
  value: Text = "",
  note: Text = "",
}

fn Row.cells(self) -> List<Text> { [@label, @weight, @price, @value, @note] }

pub fn render(day: Day, precision: Precision) -> Text { lay_out(rows_of(day, precision)) }

pub fn render_run(run: Run, sheet: Sheet, cuts: [LargeCut], precision: Precision) -> Text {
  lay_out(run_rows(run, sheet, cuts, precision) + limit_rows(run, sheet))
}

fn lay_out(take rows: List<Row>) -> Text {
  var cells = List<List<Text>>()
  for row in take rows { cells.push(row.cells()) }

  unicode.format_table(cells, [:left, :right, :right, :right, :left])
}

fn heading_row() -> Row {
  Row {
    label: "CUTTING INSTRUCTIONS",
    weight: "kg",
    price: "per kg",
    value: "value",
    note: "margin",
  }
}

fn rows_of(day: Day, precision: Precision) -> List<Row> {
  // The foot has the proved figures, and a total that leaves out a cut never passes for the whole.
  claim if any each in day.results { each.outcome is :planned(_) } {
    result is [.., waste, labor, total]
      and shows(waste.weight, day.totals.waste_grams, precision)
      and labor.value == cost_text(day.totals.labor)
      and shows(total.weight, summarize(day.totals).total_grams, precision)
      and total.value == summarize(day.totals).total_value.text()
      and total.note.is_empty() == every each in day.results { each.outcome is :planned(_) }
  }

  var rows: List<Row> = [heading_row()]
  for each in day.results {
    rows.push(Row {})
    add_outcome(edit rows, each.cut.piece.name, each.cut.weight, each.outcome, precision)
  }

  planned_count = day.results.count(each => each.outcome is :planned(_))
  if planned_count > 0 {
    add_summary(edit rows, day.totals, precision, is_complete: planned_count == day.results.size)
  }

  rows
}

fn run_rows(run: Run, sheet: Sheet, cuts: [LargeCut], precision: Precision) -> List<Row> {
  claim if any batch in run.batches { batch.outcome is :planned(_) } {
    result is [.., waste, labor, total]
      and shows(waste.weight, run.totals.waste_grams, precision)
      and labor.value == cost_text(run.totals.labor)
      and shows(total.weight, summarize(run.totals).total_grams, precision)
      and total.value == summarize(run.totals).total_value.text()
      and total.note.is_empty() == every batch in run.batches { batch.outcome is :planned(_) }
  }

  var rows: List<Row> = [heading_row()]
  for batch in run.batches {
    lot = sheet.lots[batch.lot]
    rows.push(Row {})
    rows.push(batch_row(batch, lot, precision))
    add_outcome(edit rows, cuts[lot.cut].piece.name, lot.weight, batch.outcome, precision)
  }

  planned_count = run.batches.count(batch => batch.outcome is :planned(_))
  if planned_count > 0 {
    add_summary(edit rows, run.totals, precision, is_complete: planned_count == run.batches.size)
  }

  rows
}

fn batch_row(batch: Batch, lot: Lot, precision: Precision) -> Row {
  Row {
    label: "LOT {(batch.lot + 1).with_commas()}: {count_text(batch.count, lot.count)}",
    weight: Reading(i128(lot.weight.units) * batch.count, precision).text(),
    value: if batch.outcome is :planned(plan) { plan.value.times(batch.count).text() } else { "" },
  }
}

fn limit_rows(run: Run, sheet: Sheet) -> List<Row> {
  if sheet.limits.is_empty() { return [] }

  heading: List<Row> = [Row {}, Row { label: "LIMITS" }]
  heading + sheet.limits.map((key, limit) => limit_row(limit, limit.allowed - run.remaining[key]))
}

fn limit_row(limit: Limit, used: Int) -> Row {
  Row {
    label: indented("{limit.piece.text}: {limit.method.text}", 1),
    note: "{count_text(used, limit.allowed)} used",
  }
}

fn count_text(part: Int, whole: Int) -> Text { "{part.with_commas()} of {whole.with_commas()}" }

fn add_outcome(
  edit rows: List<Row>,
  name: Name,
  weight: Weight,
  outcome: Outcome,
  precision: Precision,
) {
  match outcome {
    :planned(decision) =>
      add_decision(edit rows, decision, Reading(decision.weight.units, precision), depth: 0)
    :unpriced => rows.push(unplanned_row(name, weight, precision, "a price is missing"))
    :no_method_left => rows.push(unplanned_row(name, weight, precision, "no method is left"))
  }
}

fn unplanned_row(name: Name, weight: Weight, precision: Precision, reason: Str) -> Row {
  Row {
    ..weighed_row(name, Reading(weight.units, precision), depth: 0),
    note: "NOT PLANNED: {reason}",
  }
}

fn add_decision(edit rows: List<Row>, decision: Decision, weight: Reading, depth: Int) {
  proved require weight.grams == decision.weight.units

  method = decision.method()
  rows.push(Row { ..weighed_row(decision.name, weight, depth), value: decision.value.text() })

  rows.push(Row {
    label: indented("method {method.method.text}", depth + 1),
    note: margin_note(decision),
  })

  weights = weight.split(method.portions.map(portion => i128(portion.weight.units)))
  for at, portion in method.portions { add_portion(edit rows, portion, weights[at], depth + 2) }
  rows.push(Row { label: indented("labor", depth + 2), value: cost_text(method.labor) })
}

fn add_portion(edit rows: List<Row>, portion: Portion, weight: Reading, depth: Int) {
  proved require weight.grams == portion.weight.units

  match portion.fate {
    :sell(name, price) => rows.push(Row {
      ..weighed_row(name, weight, depth),
      price: rate_text(price),
      value: portion.value().text(),
    })
    :discard(name) => rows.push(weighed_row(name, weight, depth))
    :divide(decision) => add_decision(edit rows, decision, weight, depth)
  }
}

fn margin_note(decision: Decision) -> Text {
  margin = decision.margin() else return "only method"
  if margin.lead.is_zero() { return "tied with {margin.runner_up.text}" }

  lead = if Money.flat(0.01).exceeds(margin.lead) { "less than 0.01" } else { margin.lead.text() }
  "{lead} over {margin.runner_up.text}"
}

fn add_summary(edit rows: List<Row>, totals: Totals, precision: Precision, is_complete: Bool) {
  summary = summarize(totals)
  total = Reading(summary.total_grams, precision)
  [products, trim, waste] = total.split([
    summary.products.grams,
    summary.trim.grams,
    totals.waste_grams,
  ]) else panic("each part has a reading")

  add_section(edit rows, "PRODUCTS", summary.products, products)
  add_section(edit rows, "TRIM POOLS", summary.trim, trim)
  rows.push(Row {})
  rows.push(Row { label: "WASTE", weight: waste.text() })
  rows.push(Row { label: "LABOR", value: cost_text(totals.labor) })
  rows.push(Row {
    label: "TOTAL",
    weight: total.text(),
    value: summary.total_value.text(),
    note: if is_complete { "" } else { "INCOMPLETE: only the planned cuts" },
  })
}

fn add_section(edit rows: List<Row>, heading: Str, section: Section, weight: Reading) {
  proved require weight.grams == section.grams

  if section.pools.is_empty() { return }

  rows.push(Row {})
  rows.push(Row { label: heading, weight: weight.text(), value: section.value.text() })

  weights = weight.split(section.pools.map(pool => pool.grams))
  for at, pool in section.pools {
    rows.push(Row {
      label: indented(pool.name.text, 1),
      weight: weights[at].text(),
      price: rate_text(pool.price),
      value: pool.value.text(),
    })
  }
}

fn cost_text(cost: Money) -> Text { Money.zero().minus(cost).text() }

fn weighed_row(name: Name, weight: Reading, depth: Int) -> Row {
  Row { label: indented(name.text, depth), weight: weight.text() }
}

fn indented(text: Str, depth: Int) -> Text { "  ".repeat(depth) + text }
