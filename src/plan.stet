// A plan: every method for a piece with its weights and value, and the one that's chosen.
import ./amounts { Money, Rate, Weight }
import ./names { Name }
import ./prices { Prices }

// The choice for one piece. `chosen` and `runner_up` are positions in `options`.
pub type Decision {
  pub readonly name: Name,
  pub readonly weight: Weight,
  pub readonly options: List<Costing>,
  pub readonly chosen: Size,
  pub readonly runner_up: Size?,
  pub readonly value: Money,
}
  // Under every method, the products and waste weigh exactly what the piece does.
  claim every option in @options { option.portions.sum(portion => portion.weight) == @weight }

  // One method is chosen, and none is worth more. Of equals, it's the first.
  claim @chosen < @options.size and @value == @options[@chosen].value
  claim every option in @options { option.value.exact() <= @value.exact() }
  claim every i in 0..@chosen { @options[i].value.exact() < @value.exact() }

  // The runner-up is the best of the others, if there are any. Of equals, it's the first.
  claim (@runner_up is none) == (@options.size == 1)
  claim if @runner_up is some(second) {
    second < @options.size and second != @chosen and every i in 0..@options.size {
      i == @chosen or @options[i].value.exact() + Int(i < second) <= @options[second].value.exact()
    }
  }

// What one method makes of a piece, if the best is made of each piece that it yields.
pub type Costing {
  pub readonly method: Name,
  pub readonly portions: List<Portion>,
  pub readonly labor: Money,
  pub readonly value: Money,
}
  claim @value.exact() == @portions.sum(portion => worth(portion)) - @labor.exact()

pub data Portion { weight: Weight, fate: Fate }
  where if fate is :divide(decision) { decision.weight == weight }

pub type Fate = sell(Name, Rate) | discard(Name) | divide(Decision)

pub data Margin { runner_up: Name, lead: Money }

pub spec fn worth(portion: Portion) -> Int {
  match portion.fate {
    :sell(_, price) => portion.weight.units * price.units
    :discard(_) => 0
    :divide(decision) => decision.value.exact()
  }
}

// Says that the chosen methods, at any depth, sell each product at its listed price.
pub spec fn sells_at(decision: Decision, prices: Prices) -> Bool {
  every portion in decision.options[decision.chosen].portions { portion_sells_at(portion, prices) }
}

pub spec fn portion_sells_at(portion: Portion, prices: Prices) -> Bool {
  match portion.fate {
    :sell(name, price) => prices.get(name.key) == price
    :discard(_) => true
    :divide(decision) => sells_at(decision, prices)
  }
}

pub fn Portion.value(self) -> Money {
  claim result.exact() == worth(self)

  match @fate {
    :sell(_, price) => Money.for_weight(@weight, price)
    :discard(_) => Money.zero()
    :divide(decision) => decision.value
  }
}

pub fn Costing.new(take method: Name, take portions: List<Portion>, take labor: Money) -> Costing {
  claim result.method == old method and result.portions == old portions
  claim result.labor == old labor

  var proceeds = Money.zero()
  for portion in portions { proceeds = proceeds.plus(portion.value()) }

  value = proceeds.minus(labor)
  Costing { method, portions, labor, value }
}

pub fn Decision.new(take name: Name, weight: Weight, take options: List<Costing>) -> Decision {
  proved require options.size > 0
  proved require every option in options {
    option.portions.sum(portion => portion.weight) == weight
  }

  claim result.name == old name and result.weight == weight and result.options == old options

  chosen = find_best(options, except: none) else never
  runner_up = find_best(options, except: chosen)
  value = options[chosen].value
  Decision { name, weight, value, options, chosen, runner_up }
}

// Returns the position of the most valuable option, and the first if there's a tie.
fn find_best(options: [Costing], except: Size?) -> Size? {
  claim (result is none) == every i in 0..options.size { except == i }
  claim if result is some(best) { leads(options, options.size, except, best) }

  var best: Size? = none
  for at, option in options {
    invariant if best is some(so_far) {
      leads(options, at, except, so_far)
    } else {
      every i in 0..at { except == i }
    }

    if except == at { continue }
    if best is some(so_far) and not option.value.exceeds(options[so_far].value) { continue }
    best = at
  }

  best
}

// Says that `best` is the first of the most valuable among the options before `end`.
spec fn leads(options: [Costing], end: Int, except: Size?, best: Int) -> Bool {
  0 <= best < end <= options.size and except != best and every i in 0..end {
    except == i or options[i].value.exact() + Int(i < best) <= options[best].value.exact()
  }
}

pub fn Decision.method(self) -> read Costing { @options[@chosen] }

// Returns none if the piece has only one method.
pub fn Decision.margin(self) -> Margin? {
  claim (result is none) == (@options.size == 1)
  claim if result is some(margin) {
    margin.lead.exact() >= 0 and any i in 0..@options.size {
      i != @chosen
        and @options[i].method == margin.runner_up
        and @options[i].value.exact() == @value.exact() - margin.lead.exact()
    }
  }

  claim if result is some(margin) {
    every i in 0..@options.size {
      i == @chosen or @options[i].value.exact() <= @value.exact() - margin.lead.exact()
    }
  }

  claim if result is some(margin) {
    @runner_up is some(at) and margin.runner_up == @options[at].method
  }

  second = @options[try @runner_up]
  Margin { runner_up: second.method, lead: @value.minus(second.value) }
}
