// Lays out the plans as cutting instructions.
import unicode
import ./amounts { Money, Weight, kilograms_text, rate_text }
import ./names { Name }
import ./plan { Decision, Portion }
import ./planner { Outcome }
import ./problems { Problem }
import ./tree { LargeCut }

pub data CutResult { cut: LargeCut, outcome: Outcome }

// One line of the table. A row with nothing in it is a blank line.
type Row {
  label: Text = "",
  weight: Text = "",
  price: Text = "",
  value: Text = "",
  note: Text = "",
}

fn Row.cells(self) -> List<Text> { [@label, @weight, @price, @value, @note] }

// Names each unpriced product once, at the first line that yields it.
pub fn missing_prices(results: [CutResult]) -> List<Problem> {
  var problems = List<Problem>(), seen = Set<Text>()
  for result in results {
    :unpriced(products) = result.outcome else continue
    for product in products {
      if seen.add(product.name.key) {
        problems.push(Problem {
          line: product.line,
          message: "no price for \"{product.name.text}\"",
        })
      }
    }
  }

  problems
}

pub fn render(results: [CutResult]) -> Text {
  var rows: List<Row> = [
    Row {
      label: "CUTTING INSTRUCTIONS",
      weight: "kg",
      price: "per kg",
      value: "value",
      note: "margin",
    },
  ]
  for result in results {
    rows.push(Row {})
    match result.outcome {
      :planned(decision) => add_decision(edit rows, decision, depth: 0)
      :unpriced(_) => rows.push(Row {
        ..weighed_row(result.cut.piece.name, result.cut.weight, depth: 0),
        note: "NOT PLANNED: a price is missing",
      })
    }
  }

  unicode.format_table(rows.map(row => row.cells()), [:left, :right, :right, :right, :left])
}

fn add_decision(edit rows: List<Row>, decision: Decision, depth: Int) {
  method = decision.method()
  rows.push(Row {
    ..weighed_row(decision.name, decision.weight, depth),
    value: decision.value.text(),
  })

  rows.push(Row {
    label: indented("method {method.method.text}", depth + 1),
    note: margin_note(decision),
  })

  for portion in method.portions { add_portion(edit rows, portion, depth + 2) }
  rows.push(Row {
    label: indented("labor", depth + 2),
    value: Money.zero().minus(method.labor).text(),
  })
}

fn add_portion(edit rows: List<Row>, portion: Portion, depth: Int) {
  match portion.fate {
    :sell(name, price) => rows.push(Row {
      ..weighed_row(name, portion.weight, depth),
      price: rate_text(price),
      value: portion.value().text(),
    })
    :discard(name) => rows.push(weighed_row(name, portion.weight, depth))
    :divide(decision) => add_decision(edit rows, decision, depth)
  }
}

fn margin_note(decision: Decision) -> Text {
  margin = decision.margin() else return "only method"
  if margin.lead.is_zero() { return "tied with {margin.runner_up.text}" }

  lead = if Money.flat(0.01).exceeds(margin.lead) { "less than 0.01" } else { margin.lead.text() }
  "{lead} over {margin.runner_up.text}"
}

fn weighed_row(name: Name, weight: Weight, depth: Int) -> Row {
  Row { label: indented(name.text, depth), weight: kilograms_text(weight.units) }
}

fn indented(text: Str, depth: Int) -> Text { "  ".repeat(depth) + text }
