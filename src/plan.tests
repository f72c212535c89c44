// Decides among methods named a, b, c and so on, which each sell a kilogram at these prices.
fn decide_among(prices: [Rate]) -> Decision {
  var options = List<Costing>()
  for at, price in prices {
    portion = Portion { weight: 1, fate: :sell(Name("steak"), price) }
    options.push(Costing(Name("{Char(u8('a' + at))}"), [portion], Money.zero()))
  }

  Decision(Name("loin"), 1, options)
}

fn outcome(decision: Decision) -> Text {
  winner = decision.method().method.text
  margin = decision.margin() else return winner
  "{winner} over {margin.runner_up.text} by {margin.lead.text()}"
}

test "the best method wins, and is measured against the second best" {
  expect outcome(decide_among([5])) == "a"
  expect outcome(decide_among([9, 1, 7])) == "a over c by 2.00"
  expect outcome(decide_among([7, 1, 9])) == "c over a by 2.00"
}

test "a tie goes to the method that's listed first" {
  expect outcome(decide_among([1, 4, 4, 4])) == "b over c by 0.00"
}

test "if every method loses money, the one that loses least wins" {
  expect outcome(decide_among([-3, -1, -2])) == "b over c by 1.00"
}

test "a method is worth its products and its pieces, less its labor" {
  portions: List<Portion> = [
    Portion { weight: 2.5, fate: :sell(Name("roast"), 10) },
    Portion { weight: 4, fate: :discard(Name("waste")) },
    Portion { weight: 1, fate: :divide(decide_among([3, 8])) },
  ]
  expect Costing(Name("a"), portions, Money.flat(1.25)).value.text() == "31.75"
}
