// Lays out the plans as cutting instructions.
import unicode
import ./amounts { Money, Weight, kilograms_text, rate_text }
import ./day { Day }
import ./names { Name }
import ./plan { Decision, Portion }
import ./planner { Outcome }
import ./summary { Section, summarize }

// One line of the table. A row with nothing in it is a blank line.
type Row {
  label: Text = "",
  weight: Text = "",
  price: Text = "",
  value: Text = "",
  note: Text = "",
}

fn Row.cells(self) -> List<Text> { [@label, @weight, @price, @value, @note] }

pub fn render(day: Day) -> Text {
  cells = rows_of(day).map(row => row.cells())
  unicode.format_table(cells, [:left, :right, :right, :right, :left])
}

fn rows_of(day: Day) -> List<Row> {
  // The foot has the proved figures, and a total that leaves out a cut never passes for the whole.
  claim if any each in day.results { each.outcome is :planned(_) } {
    result is [.., waste, labor, total]
      and waste.weight == kilograms_text(day.totals.waste_grams)
      and labor.value == cost_text(day.totals.labor)
      and total.weight == kilograms_text(summarize(day.totals).total_grams)
      and total.value == summarize(day.totals).total_value.text()
      and total.note.is_empty() == every each in day.results { each.outcome is :planned(_) }
  }

  var rows: List<Row> = [
    Row {
      label: "CUTTING INSTRUCTIONS",
      weight: "kg",
      price: "per kg",
      value: "value",
      note: "margin",
    },
  ]
  for each in day.results {
    rows.push(Row {})
    add_outcome(edit rows, each.cut.piece.name, each.cut.weight, each.outcome)
  }

  add_summary(edit rows, day)
  rows
}

fn add_outcome(edit rows: List<Row>, name: Name, weight: Weight, outcome: Outcome) {
  match outcome {
    :planned(decision) => add_decision(edit rows, decision, depth: 0)
    :unpriced(_) => rows.push(unplanned_row(name, weight, "a price is missing"))
    :no_method_left => rows.push(unplanned_row(name, weight, "no method is left"))
  }
}

fn unplanned_row(name: Name, weight: Weight, reason: Str) -> Row {
  Row { ..weighed_row(name, weight, depth: 0), note: "NOT PLANNED: {reason}" }
}

fn add_decision(edit rows: List<Row>, decision: Decision, depth: Int) {
  method = decision.method()
  rows.push(Row {
    ..weighed_row(decision.name, decision.weight, depth),
    value: decision.value.text(),
  })

  rows.push(Row {
    label: indented("method {method.method.text}", depth + 1),
    note: margin_note(decision),
  })

  for portion in method.portions { add_portion(edit rows, portion, depth + 2) }
  rows.push(Row { label: indented("labor", depth + 2), value: cost_text(method.labor) })
}

fn add_portion(edit rows: List<Row>, portion: Portion, depth: Int) {
  match portion.fate {
    :sell(name, price) => rows.push(Row {
      ..weighed_row(name, portion.weight, depth),
      price: rate_text(price),
      value: portion.value().text(),
    })
    :discard(name) => rows.push(weighed_row(name, portion.weight, depth))
    :divide(decision) => add_decision(edit rows, decision, depth)
  }
}

fn margin_note(decision: Decision) -> Text {
  margin = decision.margin() else return "only method"
  if margin.lead.is_zero() { return "tied with {margin.runner_up.text}" }

  lead = if Money.flat(0.01).exceeds(margin.lead) { "less than 0.01" } else { margin.lead.text() }
  "{lead} over {margin.runner_up.text}"
}

fn add_summary(edit rows: List<Row>, day: Day) {
  planned_count = day.results.count(result => result.outcome is :planned(_))
  if planned_count == 0 { return }

  summary = summarize(day.totals)
  add_section(edit rows, "PRODUCTS", summary.products)
  add_section(edit rows, "TRIM POOLS", summary.trim)
  rows.push(Row {})
  rows.push(Row { label: "WASTE", weight: kilograms_text(day.totals.waste_grams) })
  rows.push(Row { label: "LABOR", value: cost_text(day.totals.labor) })
  rows.push(Row {
    label: "TOTAL",
    weight: kilograms_text(summary.total_grams),
    value: summary.total_value.text(),
    note: if planned_count < day.results.size { "INCOMPLETE: only the planned cuts" } else { "" },
  })
}

fn add_section(edit rows: List<Row>, heading: Str, section: Section) {
  if section.pools.is_empty() { return }

  rows.push(Row {})
  rows.push(Row {
    label: heading,
    weight: kilograms_text(section.grams),
    value: section.value.text(),
  })

  for pool in section.pools {
    rows.push(Row {
      label: indented(pool.name.text, 1),
      weight: kilograms_text(pool.grams),
      price: rate_text(pool.price),
      value: pool.value.text(),
    })
  }
}

fn cost_text(cost: Money) -> Text { Money.zero().minus(cost).text() }

fn weighed_row(name: Name, weight: Weight, depth: Int) -> Row {
  Row { label: indented(name.text, depth), weight: kilograms_text(weight.units) }
}

fn indented(text: Str, depth: Int) -> Text { "  ".repeat(depth) + text }
