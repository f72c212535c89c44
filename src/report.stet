// Lays out the plans as cutting instructions.
import unicode
import ./amounts { Money, Weight, kilograms_text, rate_text }
import ./day { Day }
import ./names { Name }
import ./plan { Decision, Portion }
import ./totals { Pool }

// One line of the table. A row with nothing in it is a blank line.
type Row {
  label: Text = "",
  weight: Text = "",
  price: Text = "",
  value: Text = "",
  note: Text = "",
}

fn Row.cells(self) -> List<Text> { [@label, @weight, @price, @value, @note] }

pub fn render(day: Day) -> Text {
  var rows: List<Row> = [
    Row {
      label: "CUTTING INSTRUCTIONS",
      weight: "kg",
      price: "per kg",
      value: "value",
      note: "margin",
    },
  ]
  for result in day.results {
    rows.push(Row {})
    match result.outcome {
      :planned(decision) => add_decision(edit rows, decision, depth: 0)
      :unpriced(_) => rows.push(Row {
        ..weighed_row(result.cut.piece.name, result.cut.weight, depth: 0),
        note: "NOT PLANNED: a price is missing",
      })
    }
  }

  add_summary(edit rows, day)
  unicode.format_table(rows.map(row => row.cells()), [:left, :right, :right, :right, :left])
}

fn add_decision(edit rows: List<Row>, decision: Decision, depth: Int) {
  method = decision.method()
  rows.push(Row {
    ..weighed_row(decision.name, decision.weight, depth),
    value: decision.value.text(),
  })

  rows.push(Row {
    label: indented("method {method.method.text}", depth + 1),
    note: margin_note(decision),
  })

  for portion in method.portions { add_portion(edit rows, portion, depth + 2) }
  rows.push(Row { label: indented("labor", depth + 2), value: cost_text(method.labor) })
}

fn add_portion(edit rows: List<Row>, portion: Portion, depth: Int) {
  match portion.fate {
    :sell(name, price) => rows.push(Row {
      ..weighed_row(name, portion.weight, depth),
      price: rate_text(price),
      value: portion.value().text(),
    })
    :discard(name) => rows.push(weighed_row(name, portion.weight, depth))
    :divide(decision) => add_decision(edit rows, decision, depth)
  }
}

fn margin_note(decision: Decision) -> Text {
  margin = decision.margin() else return "only method"
  if margin.lead.is_zero() { return "tied with {margin.runner_up.text}" }

  lead = if Money.flat(0.01).exceeds(margin.lead) { "less than 0.01" } else { margin.lead.text() }
  "{lead} over {margin.runner_up.text}"
}

fn add_summary(edit rows: List<Row>, day: Day) {
  planned_count = day.results.count(result => result.outcome is :planned(_))
  if planned_count == 0 { return }

  totals = day.totals
  pools = totals.pools.values().sorted_by(pool => pool.name.key)
  add_pools(edit rows, "PRODUCTS", pools.filter(pool => not pool.is_trim()))
  add_pools(edit rows, "TRIM POOLS", pools.filter(pool => pool.is_trim()))
  rows.push(Row {})
  rows.push(Row { label: "WASTE", weight: kilograms_text(totals.waste_grams) })
  rows.push(Row { label: "LABOR", value: cost_text(totals.labor) })
  rows.push(Row {
    label: "TOTAL",
    weight: kilograms_text(pools.sum(pool => pool.grams) + totals.waste_grams),
    value: value_of(pools).minus(totals.labor).text(),
    note: if planned_count < day.results.size { "INCOMPLETE: only the planned cuts" } else { "" },
  })
}

fn add_pools(edit rows: List<Row>, heading: Str, pools: [Pool]) {
  if pools.is_empty() { return }

  rows.push(Row {})
  rows.push(Row {
    label: heading,
    weight: kilograms_text(pools.sum(pool => pool.grams)),
    value: value_of(pools).text(),
  })

  for pool in pools {
    rows.push(Row {
      label: indented(pool.name.text, 1),
      weight: kilograms_text(pool.grams),
      price: rate_text(pool.price),
      value: pool.value.text(),
    })
  }
}

fn value_of(pools: [Pool]) -> Money {
  var value = Money.zero()
  for pool in pools { value = value.plus(pool.value) }
  value
}

fn cost_text(cost: Money) -> Text { Money.zero().minus(cost).text() }

fn weighed_row(name: Name, weight: Weight, depth: Int) -> Row {
  Row { label: indented(name.text, depth), weight: kilograms_text(weight.units) }
}

fn indented(text: Str, depth: Int) -> Text { "  ".repeat(depth) + text }
