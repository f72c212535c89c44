// Reads a cutting specification. Its levels alternate between pieces and their methods:
//
//     short loin: 12 kg
//       method steaks: labor 4.00 + 0.25/kg
//         t-bone: 70%
//         trim 80CL: 20%
//         waste bone: 10%
//
// The functions that take `problems` return none only after they've added to it, so nothing is
// dropped without a word.
import ./amounts { Kilograms, Percent, Percentage, Rate, Weight }
import ./commented_out
import ./keywords { keyword_of, name_after_keyword }
import ./names { Name }
import ./outline { Node }
import ./problems { Problem, Problems }
import ./tree { Labor, LargeCut, Method, Output, Piece, Product, Share }

pub fn parse(text: Str) -> List<LargeCut> {
  claim if succeeds {
    outline.parse(text) returns roots and are_cuts_of(result, roots)
  }

  claim if fails Problems(found) { not found.list.is_empty() }

  nodes = outline.parse(text) catch problem { fail Problems { list: [problem] } }
  var problems = List<Problem>(), cuts = List<LargeCut>()
  if nodes.is_empty() {
    problems.push(Problem { line: 1, message: "there are no cuts" })
  }

  for at, node in nodes {
    invariant if problems.is_empty() { are_cuts_of(cuts, nodes[..at]) }

    if read_large_cut(node, edit problems) is some(cut) { cuts.push(cut) }
  }

  if not problems.is_empty() {
    fail Problems { list: problems.sorted_by(each => each.line) }
  }

  cuts
}

// These say that a tree has a cut, a method or a share for each line of an outline, in the same
// place and with the numbers on that line, and has nothing else.
spec fn are_cuts_of(cuts: [LargeCut], nodes: [Node]) -> Bool {
  cuts.size == nodes.size and every i in 0..cuts.size { is_cut_of(cuts[i], nodes[i]) }
}

spec fn is_cut_of(cut: LargeCut, node: Node) -> Bool {
  parse_weight(node.value) == cut.weight and is_piece_of(cut.piece, node)
}

spec fn is_piece_of(piece: Piece, node: Node) -> Bool {
  piece.methods.size == node.children.size
    and every i in 0..node.children.size { is_method_of(piece.methods[i], node.children[i]) }
}

spec fn is_method_of(method: Method, node: Node) -> Bool {
  parse_labor(node.value) == method.labor
    and method.shares.size == node.children.size
    and every i in 0..node.children.size { is_share_of(method.shares[i], node.children[i]) }
}

spec fn is_share_of(share: Share, node: Node) -> Bool {
  parse_percent(node.value) == share.percent and is_output_of(share.output, node)
}

spec fn is_output_of(output: Output, node: Node) -> Bool {
  match output {
    :product(product) => node.children.is_empty() and product.line == node.line
    :waste(_) => node.children.is_empty()
    :piece(piece) => is_piece_of(piece, node)
  }
}

fn complain(edit problems: List<Problem>, node: Node, message: Str) {
  problems.push(Problem { line: node.line, message })
}

fn read_large_cut(node: Node, edit problems: List<Problem>) -> LargeCut? {
  claim problems.size >= old problems.size + Int(result is none)
  claim if result is some(cut) { is_cut_of(cut, node) }

  name = Name(node.label)
  if name.is_empty() or keyword_of(node.label) == :method {
    complain(edit problems, node, `expected a large cut, as in "loin: 12.5 kg"`)
    return none
  }

  weight = parse_weight(node.value)
  if weight is none {
    complain(edit problems, node, `expected a weight above 0, to the gram, as in "loin: 12.5 kg"`)
  }

  piece = try read_piece(node, name, edit problems)
  LargeCut { weight: try weight, piece }
}

fn read_piece(node: Node, name: Name, edit problems: List<Problem>) -> Piece? {
  claim problems.size >= old problems.size + Int(result is none)
  claim if result is some(piece) { is_piece_of(piece, node) }

  if node.children.is_empty() {
    complain(edit problems, node, "\"{name.text}\" has no method under it")
    return none
  }

  var methods = List<Method>(), seen = Set<Text>()
  for at, child in node.children {
    invariant methods.size <= at and problems.size >= old problems.size + at - methods.size
    invariant if methods.size == at {
      every i in 0..at { is_method_of(methods[i], node.children[i]) }
    }

    method_name = parse_method_name(child.label) else {
      complain(edit problems, child, `expected a method, as in "method steaks: labor 4.50"`)
      continue
    }

    if not seen.add(method_name.key) {
      complain(edit problems, child, "\"{name.text}\" already has a method \"{method_name.text}\"")
    }

    if commented_out.problem_above(child) is some(problem) { problems.push(problem) }
    if read_method(child, method_name, edit problems) is some(method) { methods.push(method) }
  }

  if methods.size != node.children.size { return none }

  Piece { name, methods }
}

fn read_method(node: Node, name: Name, edit problems: List<Problem>) -> Method? {
  claim problems.size >= old problems.size + Int(result is none)
  claim if result is some(method) { is_method_of(method, node) }

  labor = parse_labor(node.value)
  if labor is none {
    complain(
      edit problems,
      node,
      `expected a labor cost, as in "labor 4.50", "labor 0.25/kg" or "labor 4.50 + 0.25/kg"`,
    )
  }

  // The percentages are kept apart from the shares, so that the total is checked even if there's a
  // mistake further down.
  var percents = List<Percent>(), shares = List<Share>()
  for at, child in node.children {
    invariant shares.size <= percents.size <= at
    invariant problems.size >= old problems.size + Int(labor is none) + at - shares.size
    invariant if shares.size == at {
      every i in 0..at { is_share_of(shares[i], node.children[i]) }
    }

    if keyword_of(child.label) == :method {
      complain(edit problems, child, "a method goes under the piece that it divides")
      continue
    }

    output = read_output(child, edit problems)
    percent = parse_percent(child.value) else {
      complain(
        edit problems,
        child,
        `expected a share from 0% to 100%, with up to 4 decimals, as in "steak: 12.5%"`,
      )
      continue
    }

    percents.push(percent)
    if output is some(made) { shares.push(Share { percent, output: made }) }
  }

  if percents.size != node.children.size { return none }
  total = percents.sum()
  if total != 100 {
    complain(edit problems, node, wrong_total_message(name, total))
    return none
  }

  if shares.size != node.children.size { return none }

  Method.of(name, try labor, shares) else panic("these shares total 100%")
}

fn wrong_total_message(method: Name, total: Percentage) -> Text {
  gap = (total - 100).abs().text().without_trailing_zeros()
  direction = if total > 100 { "over" } else { "short" }
  shown = total.text().without_trailing_zeros()
  "the shares of method \"{method.text}\" total {shown}%, which is {gap}% {direction}"
}

fn read_output(node: Node, edit problems: List<Problem>) -> Output? {
  claim problems.size >= old problems.size + Int(result is none)
  claim if result is some(output) { is_output_of(output, node) }

  name = Name(node.label)
  is_waste = name.is_waste()
  is_divided = not node.children.is_empty()
  if name.is_empty() {
    complain(edit problems, node, "the share has no name")
  } else if name.is_ungraded_trim() {
    complain(edit problems, node, `trimmings need a grade, as in "trim 80CL"`)
  } else if is_divided and (is_waste or name.is_trim()) {
    complain(edit problems, node, "waste and trimmings can't be divided further")
  } else if is_divided {
    return :piece(try read_piece(node, name, edit problems))
  } else {
    return if is_waste { :waste(name) } else { :product(Product { name, line: node.line }) }
  }

  none
}

fn parse_method_name(label: Str) -> Name? {
  if keyword_of(label) != :method { return none }

  name = name_after_keyword(label)
  if name.is_empty() { none } else { name }
}

pub fn parse_weight(text: Str) -> Weight? {
  lower = text.lower_ascii()
  weight = try Kilograms.read((try lower.strip_suffix("kg")).trim())
  if weight > 0 { weight } else { none }
}

fn parse_percent(text: Str) -> Percent? {
  Percent.of(try Percentage.read((try text.strip_suffix("%")).trim()))
}

fn parse_labor(text: Str) -> Labor? {
  lower = text.lower_ascii()
  var per_piece: Rate? = none, per_kilogram: Rate? = none
  for term in (try lower.strip_prefix("labor")).split('+') {
    by_weight = term.trim().strip_suffix("/kg")
    cost = try Rate.read((by_weight else term).trim())
    edit slot = if by_weight is none { per_piece } else { per_kilogram }
    if cost < 0 or slot is not none { return none }
    slot = cost
  }

  Labor { per_piece: per_piece else 0, per_kilogram: per_kilogram else 0 }
}
