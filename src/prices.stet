// Reads the day's prices: CSV with the columns "product" and "price", which is for a kilogram.
import csv
import unicode
import ./amounts { Rate }
import ./names { Name }
import ./problems { Problem, Problems }

// Each price is under its product's `Name.key`.
pub type Prices = Map<Text, Rate>

type Row { line: Int, product: Name, price: Text }

pub fn parse(text: Str) -> Prices {
  // A plan values waste at nothing, so no list is accepted that says otherwise.
  claim if succeeds {
    read_rows(text) returns rows and every row in rows {
      if row.product.is_waste() { row.price.is_empty() or Rate.read(row.price) == 0 }
    }
  }

  // Nor does a share of waste match any price but 0, however either of them is spelled.
  claim if succeeds {
    every share: Name {
      if share.is_waste() and result.get(share.key) is some(price) { price == 0 }
    }
  }

  var prices = Prices(), first_lines = Map<Text, Int>(), problems = List<Problem>()
  for row in read_rows(text) {
    if row.product.is_empty() {
      if not row.price.is_empty() { problems.push(row.problem("the price has no product")) }
      continue
    }

    first_line = first_lines.get_or_insert(row.product.key, row.line)
    if first_line != row.line {
      problems.push(row.problem("\"{row.product.text}\" is already on line {first_line}"))
    } else if Rate.read(row.price) is some(price) {
      if row.product.is_waste() and price != 0 {
        problems.push(row.problem(priced_waste_message(row.product)))
      } else {
        prices[row.product.key] = price
      }
    } else if not row.price.is_empty() {  // A blank cell leaves the product without a price.
      problems.push(row.problem("expected a price with up to 4 decimals, as in 12.50"))
    }
  }

  if not problems.is_empty() { fail Problems { list: problems } }

  prices
}

fn Row.problem(self, message: Str) -> Problem { Problem { line: @line, message } }

fn priced_waste_message(name: Name) -> Text {
  "\"{name.text}\" is waste, which has no value; to price it, name it as a product in both files"
}

fn read_rows(text: Str) -> List<Row> {
  var rows = List<Row>()
  {
    var reader = csv.reader(text, ',')
    header = if reader.next() { reader.row.map(cell => unicode.name_key(cell)) } else { [] }
    product_at = find_column(header, "product", reader.line)
    price_at = find_column(header, "price", reader.line)
    while reader.next() {
      // An unquoted 12,50 makes an extra cell, and mustn't be read as 12.
      if reader.row.size != header.size {
        fail refusal(reader.line, "expected {header.size} cells, as in the header")
      }

      rows.push(Row {
        line: reader.line,
        product: Name(reader.row[product_at]),
        price: unicode.trim(reader.row[price_at]),
      })
    }
  } catch csv.ParseError(e) {
    fail refusal(e.line, "{e.kind.message()}")
  }

  rows
}

fn find_column(header: [Text], name: Str, line: Int) -> Int {
  if header.find(name) is some(at) and not header[at + 1..].has(name) { return at }
  fail refusal(line, "expected a header with one column named \"{name}\"")
}

fn refusal(line: Int, message: Str) -> Problems { Problems { list: [Problem { line, message }] } }
