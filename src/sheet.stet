// Reads a day's sheet, and matches its names to the specification's:
//
//     lot side: 120
//     lot side: 40 x 142.5 kg
//     limit rib: tomahawk: 19
import unicode
import ./amounts { Count, Weight, max_carcasses }
import ./keywords { keyword_of, name_after_keyword }
import ./line_syntax { check_ending, is_comment, label_of, split_lines, value_of }
import ./names { MethodKey, Name }
import ./notation { parse_weight }
import ./problems { Problem, Problems }
import ./tree { LargeCut, Piece }

// The lots and the limits are each in the order of their lines.
pub data Sheet { lots: List<Lot>, limits: Limits }

// `cut` is a position among the specification's large cuts, and `weight` is one carcass's.
pub data Lot { cut: Size, count: Count, weight: Weight }

pub type Limits = Map<MethodKey, Limit>
pub data Limit { piece: Name, method: Name, allowed: Allowance }
pub type Allowance = Int where 0 <= it <= max_carcasses

type Reader {
  cuts: [LargeCut],
  cuts_by_name: Map<Text, List<Size>> = Map(),
  methods: Set<MethodKey> = Set(),
  sheet: Sheet = Sheet { lots: [], limits: Map() },
  problems: List<Problem> = [],
  // These two include the lines that have mistakes.
  has_lot_line: Bool = false,
  limit_lines: Map<MethodKey, Int> = Map(),
}
  claim every key, _ in @sheet.limits { @limit_lines.has(key) }

pub fn parse(text: Str, cuts: [LargeCut]) -> Sheet {
  // No line is skipped, and no limit replaces another.
  claim if succeeds {
    result.entry_count() == split_lines(text).count(line => is_entry(unicode.trim(line)))
  }

  var reader = Reader(cuts)
  lines = split_lines(text)
  for index, line in lines {
    invariant if reader.problems.is_empty() {
      reader.sheet.entry_count() == lines[..index].count(each => is_entry(unicode.trim(each)))
    }

    reader.read_line(index + 1, unicode.trim(line))
  }

  if not reader.has_lot_line { reader.complain(1, "there are no lots") }
  if not reader.problems.is_empty() {
    fail Problems { list: reader.problems.sorted_by(each => each.line) }
  }

  reader.sheet
}

spec fn Sheet.entry_count(self) -> Int { @lots.size + @limits.size }

fn is_entry(content: Str) -> Bool { not content.is_empty() and not is_comment(content) }

fn Reader.new(cuts: [LargeCut]) -> Reader {
  var reader = Reader { cuts }
  for at, cut in cuts {
    reader.cuts_by_name.get_or_insert(cut.piece.name.key, []).push(at)
    add_methods(edit reader.methods, cut.piece)
  }

  reader
}

fn add_methods(edit methods: Set<MethodKey>, piece: Piece) {
  for method in piece.methods {
    methods.put(MethodKey(piece.name, method.name))
    for share in method.shares {
      if share.output is :piece(inner) { add_methods(edit methods, inner) }
    }
  }
}

fn Reader.complain(edit self, line: Int, message: Str) { @problems.push(Problem { line, message }) }

fn Reader.read_line(edit self, line: Int, content: Str) {
  claim if @problems.is_empty() {
    (old @problems).is_empty()
      and @sheet.entry_count() == (old @sheet).entry_count() + Int(is_entry(content))
  }

  label = label_of(content)
  keyword = keyword_of(label)
  if keyword == :lot { @has_lot_line = true }

  check_ending(line, content) catch problem {
    @problems.push(problem)
    return
  }

  if not is_entry(content) { return }

  if keyword == :lot {
    @read_lot(line, name_after_keyword(label), value_of(content))
  } else if keyword == :limit {
    // A method's name may have a # in it, so a comment can only follow the second colon.
    rest = content.cut(':').1 else ""
    @read_limit(line, name_after_keyword(label), Name(label_of(rest)), value_of(rest))
  } else {
    @complain(line, `expected a line like "lot side: 120" or "limit rib: tomahawk: 19"`)
  }
}

fn Reader.read_lot(edit self, line: Int, name: Name, value: Str) {
  lower = value.lower_ascii()
  (digits, weight_text) = lower.cut('x')
  count = parse_count(unicode.trim(digits))
  if count is none {
    @complain(line, `expected a count from 1 to 1,000,000 in plain digits, as in "lot side: 120"`)
  }

  var weight: Weight? = none
  if weight_text is some(given) {
    weight = parse_weight(unicode.trim(given))
    if weight is none {
      @complain(line, `expected a weight above 0, to the gram, as in "lot side: 40 x 142.5 kg"`)
    }
  }

  named = @cuts_by_name.get(name.key) else {
    @complain(line, "no large cut is named \"{name.text}\"")
    return
  }

  [cut] = named else {
    @complain(line, "more than one large cut is named \"{name.text}\"")
    return
  }

  if count is some(carcasses) {
    @sheet.lots.push(Lot { cut, count: carcasses, weight: weight else @cuts[cut].weight })
  }
}

fn Reader.read_limit(edit self, line: Int, piece: Name, method: Name, value: Str) {
  allowed = parse_allowance(value)
  if allowed is none {
    @complain(
      line,
      `expected a count from 0 to 1,000,000 in plain digits, as in "limit rib: tomahawk: 19"`,
    )
  }

  key = MethodKey(piece, method)
  if not @methods.has(key) {
    @complain(line, "no piece or large cut named \"{piece.text}\" has a method \"{method.text}\"")
  } else if @limit_lines.get(key) is some(first) {
    @complain(line, "\"{piece.text}: {method.text}\" already has a limit on line {first}")
  } else {
    @limit_lines[key] = line
    if allowed is some(most) { @sheet.limits[key] = Limit { piece, method, allowed: most } }
  }
}

fn parse_count(text: Str) -> Count? { Count.of(try text.parse_digits(10)) }

fn parse_allowance(text: Str) -> Allowance? { Allowance.of(try text.parse_digits(10)) }
