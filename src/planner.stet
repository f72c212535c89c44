// Plans a large cut: weighs out and prices every method in its tree, from the bottom up.
import ./amounts { Kilograms, Percent, Weight }
import ./missing_prices { find_unpriced, lacks_price }
import ./plan { Costing, Decision, Fate, Portion, portion_sells_at, sells_at }
import ./prices { Prices }
import ./tree { LargeCut, Method, Output, Piece, Product, Share }

// A cut can only have no method left once limits have closed them all.
pub type Outcome = planned(Decision) | unpriced | no_method_left

// A method with an unpriced product could be the best one. So if there's any, nothing is chosen.
pub fn plan_cut(cut: LargeCut, prices: Prices) -> Outcome {
  claim is_outcome_of(result, cut, prices)
  claim if result is :planned(decision) { sells_at(decision, prices) }

  if not find_unpriced(cut.piece, prices).is_empty() { return :unpriced }

  :planned(decide(cut.piece, cut.weight, prices))
}

pub spec fn is_outcome_of(outcome: Outcome, cut: LargeCut, prices: Prices) -> Bool {
  match outcome {
    :planned(decision) => decision.weight == cut.weight
      and follows(decision, cut.piece, prices)
      and every product: Product { not lacks_price(cut.piece, product, prices) }
    :unpriced => any product: Product { lacks_price(cut.piece, product, prices) }
    :no_method_left => false
  }
}

// Says that `decision` has an option for each method, at every depth, with the method's own labor,
// shares and products, and that each product is sold at its listed price.
spec fn follows(decision: Decision, piece: Piece, prices: Prices) -> Bool {
  decision.name == piece.name
    and decision.options.size == piece.methods.size
    and every i in 0..piece.methods.size {
      costs(decision.options[i], piece.methods[i], decision.weight, prices)
    }
}

spec fn costs(option: Costing, method: Method, weight: Weight, prices: Prices) -> Bool {
  option.method == method.name
    and option.labor.exact()
      == 1000 * method.labor.per_piece.units + weight.units * method.labor.per_kilogram.units
    and option.portions.size == method.shares.size
    and every i in 0..method.shares.size {
      is_within_a_gram(option.portions[i].weight, method.shares[i].percent, weight)
        and disposes_of(option.portions[i], method.shares[i].output, prices)
    }
}

spec fn disposes_of(portion: Portion, output: Output, prices: Prices) -> Bool {
  match output {
    :product(product) =>
      portion.fate is :sell(name, price) and name == product.name and prices.get(name.key) == price
    :waste(name) => portion.fate == :discard(name)
    :piece(piece) => portion.fate is :divide(decision)
      and decision.weight == portion.weight
      and follows(decision, piece, prices)
  }
}

// A Percent's units are millionths of the whole.
spec fn is_within_a_gram(part: Weight, percent: Percent, whole: Weight) -> Bool {
  -1_000_000 < 1_000_000 * part.units - whole.units * percent.units < 1_000_000
}

fn decide(piece: Piece, weight: Weight, prices: Prices) -> Decision {
  claim result.weight == weight and follows(result, piece, prices)
  claim sells_at(result, prices)

  options = piece.methods.map(method => cost(method, weight, prices))
  Decision(piece.name, weight, options)
}

fn cost(method: Method, weight: Weight, prices: Prices) -> Costing {
  claim costs(result, method, weight, prices)
  claim every portion in result.portions { portion_sells_at(portion, prices) }
  claim result.portions.sum(portion => portion.weight) == weight

  weights = weigh_shares(method, weight)
  var portions = List<Portion>()
  for at, share in method.shares {
    fate: Fate = match share.output {
      :product(product) => {
        price = prices.get(product.name.key) else panic("plan_cut checks that it has a price")
        :sell(product.name, price)
      }
      :waste(name) => :discard(name)
      :piece(inner) => :divide(decide(inner, weights[at], prices))
    }

    portions.push(Portion { weight: weights[at], fate })
  }

  Costing(method.name, portions, method.labor.cost(weight))
}

// Splits `weight` into whole grams. Rounding each share by itself could lose or gain some.
fn weigh_shares(method: Method, weight: Weight) -> List<Weight> {
  claim result.size == method.shares.size and result.sum() == weight
  claim every i in 0..result.size {
    is_within_a_gram(result[i], method.shares[i].percent, weight)
  }

  // Spare grams go to the shares that lost most, and then to the earlier ones. split_by_weights
  // says that in its comment but not in a claim, so it can't be proved here.
  tested claim every i in 0..result.size {
    every j in 0..result.size {
      if is_rounded_up(result[i], method.shares[i].percent, weight)
          and not is_rounded_up(result[j], method.shares[j].percent, weight) {
        loss(method.shares[i].percent, weight) + Int(i < j) > loss(method.shares[j].percent, weight)
      }
    }
  }

  whole: Kilograms = weight
  parts = whole.split_by_weights(method.shares.map(share => share.percent.units))
    else panic("a method's shares total 100%")
  parts.map(part => Weight.of(part) else panic("no share is negative"))
}

spec fn is_rounded_up(part: Weight, percent: Percent, whole: Weight) -> Bool {
  1_000_000 * part.units > whole.units * percent.units
}

// What rounding down takes from a share, in millionths of a gram.
spec fn loss(percent: Percent, whole: Weight) -> Int { whole.units * percent.units % 1_000_000 }
