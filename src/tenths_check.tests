// Compares a table that was printed with `--tenths` with the same one to the gram. It only reads
// the two texts, and doesn't know how the program rounds.
import server/scenarios { CommandResult }

const summary_parts: List<Text> = ["PRODUCTS", "TRIM POOLS", "WASTE"]

// `rest` is all that follows the kg column, and `grams` is none if that column is blank.
type Line { label: Text, grams: Int?, rest: Text }

fn Line.indent(self) -> Int { @label.skip(0, " ") }

fn read_table(text: Str, places: Int) -> List<Line> {
  rows = text.lines()
  end = (rows[0].find_bytes(" kg") else panic("there's a heading")) + 3
  rows[1..].map(row => read_line(row, end, places))
}

// The kg column ends after `end` characters. An accent may be one of its own, with no width.
fn read_line(row: Str, end: Int, places: Int) -> Line {
  var left = "", rest = "", width = 0
  for char in row.chars {
    if char == '\u{302}' { continue }
    if width < end { left.push_char(char) } else { rest.push_char(char) }
    width += 1
  }

  if width < end or left.ends_with(" ") {
    return Line { label: left.trim_end(), grams: none, rest }
  }

  (label, some(cell)) = left.cut_last(' ') else panic("a weight follows a label")
  (whole, some(fraction)) = cell.cut('.') else panic("a weight has a point")
  expect fraction.size == places and cell == cell.replace(",", "").with_commas()
  grams = (whole.replace(",", "") + fraction.pad_end(3, '0')).to_int() else panic("it's a number")
  Line { label: label.trim_end(), grams, rest }
}

// Returns the weights that stand directly under the line at `parent`.
fn weights_under(lines: [Line], parent: Int) -> List<Int> {
  after = lines[parent + 1..]
  below = after[..after.find_where(line => line.indent() <= lines[parent].indent()) else after.size]
  below.filter(line => line.indent() == lines[parent].indent() + 2).filter_map(line => line.grams)
}

fn check_sums(lines: [Line]) {
  for at, line in lines {
    if line.label.trim().starts_with("method ") {
      expect lines[at - 1].grams == weights_under(lines, at).sum()
    } else if line.label is "PRODUCTS" | "TRIM POOLS" {
      expect line.grams == weights_under(lines, at).sum()
    } else if line.label == "TOTAL" {
      parts = lines.filter(each => summary_parts.has(each.label))
      expect line.grams == parts.filter_map(part => part.grams).sum()
    }
  }
}

pub fn check_tenths(exact: CommandResult, rounded: CommandResult) {
  expect rounded.exit_code == exact.exit_code and rounded.stderr == exact.stderr

  true_lines = read_table(exact.stdout, places: 3)
  lines = read_table(rounded.stdout, places: 1)
  expect lines.size == true_lines.size
  for at, line in lines {
    expect line.label == true_lines[at].label and line.rest == true_lines[at].rest
    expect (line.grams is none) == (true_lines[at].grams is none)
    if line.grams is some(shown) and true_lines[at].grams is some(grams) {
      expect (shown - grams).abs() < 100

      // A large cut, a batch and the total are parts of nothing, so they get the nearest tenth.
      if line.indent() == 0 and not summary_parts.has(line.label) {
        expect -50 < shown - grams <= 50
      }
    }
  }

  check_sums(lines)
}
