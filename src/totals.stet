// Adds up what the chosen methods yield. Each product has one pool, and so does each grade of trim.
import ./amounts { Count, Money, Rate }
import ./names { Name }
import ./plan { Decision, Portion, portion_sells_at, sells_at, worth }
import ./prices { Prices }

pub data Pool { name: Name, price: Rate, grams: i128, value: Money }

pub type Totals {
  pub readonly pools: Map<Text, Pool>,
  pub readonly waste_grams: i128,
  pub readonly labor: Money,
  pub readonly prices: ProofOnly<Prices>,
}
  // A pool is worth its weight at its listed price.
  claim every key, pool in @pools {
    pool.name.key == key
      and @prices.get(key) == pool.price
      and pool.value.exact() == pool.grams * pool.price.units
  }

pub spec fn Totals.pooled_grams(self, key: Text) -> Int {
  if @pools.get(key) is some(pool) { pool.grams } else { 0 }
}

pub spec fn Totals.all_grams(self) -> Int { @pools.values().sum(pool => pool.grams) + @waste_grams }

pub spec fn Totals.net_value(self) -> Int {
  @pools.values().sum(pool => pool.value.exact()) - @labor.exact()
}

// How much of one product the chosen methods yield, at any depth.
pub spec fn sold_grams(decision: Decision, key: Text) -> Int {
  decision.options[decision.chosen].portions.sum(portion => portion_sold_grams(portion, key))
}

spec fn portion_sold_grams(portion: Portion, key: Text) -> Int {
  match portion.fate {
    :sell(name, _) => if name.key == key { portion.weight.units } else { 0 }
    :discard(_) => 0
    :divide(decision) => sold_grams(decision, key)
  }
}

pub spec fn discarded_grams(decision: Decision) -> Int {
  decision.options[decision.chosen].portions.sum(portion => portion_discarded_grams(portion))
}

spec fn portion_discarded_grams(portion: Portion) -> Int {
  match portion.fate {
    :sell(_, _) => 0
    :discard(_) => portion.weight.units
    :divide(decision) => discarded_grams(decision)
  }
}

// The labor of the chosen methods, at any depth.
pub spec fn labor_cost(decision: Decision) -> Int {
  method = decision.options[decision.chosen]
  method.labor.exact() + method.portions.sum(portion => portion_labor_cost(portion))
}

spec fn portion_labor_cost(portion: Portion) -> Int {
  if portion.fate is :divide(decision) { labor_cost(decision) } else { 0 }
}

pub fn Totals.new(prices: Prices) -> Totals {
  claim identical(result.prices, prices)
  claim result.pools.is_empty() and result.waste_grams == 0 and result.labor.exact() == 0

  Totals { pools: Map(), waste_grams: 0, labor: Money.zero(), prices: proof_only(prices) }
}

// Adds `count` pieces that are all cut by this decision.
pub fn Totals.add(edit self, decision: Decision, count: Count) {
  proved require sells_at(decision, @prices)

  claim identical(@prices, old @prices)
  claim every key: Text {
    @pooled_grams(key) == (old self).pooled_grams(key) + count * sold_grams(decision, key)
  }

  claim @waste_grams == old @waste_grams + count * discarded_grams(decision)
  claim @labor.exact() == (old @labor).exact() + count * labor_cost(decision)
  claim @all_grams() == (old self).all_grams() + count * decision.weight.units
  claim @net_value() == (old self).net_value() + count * decision.value.exact()

  method = decision.method()
  for at, portion in method.portions {
    invariant every key: Text {
      @pooled_grams(key)
        == (old self).pooled_grams(key)
          + count * method.portions[..at].sum(each => portion_sold_grams(each, key))
    }

    invariant identical(@prices, old @prices)
    invariant @waste_grams
      == old @waste_grams + count * method.portions[..at].sum(each => portion_discarded_grams(each))
    invariant @labor.exact()
      == (old @labor).exact() + count * method.portions[..at].sum(each => portion_labor_cost(each))
    invariant @all_grams()
      == (old self).all_grams() + count * method.portions[..at].sum(each => each.weight).units
    invariant @net_value()
      == (old self).net_value() + count * method.portions[..at].sum(each => worth(each))

    @add_portion(portion, count)
  }

  @labor = @labor.plus(method.labor.times(count))
}

fn Totals.add_portion(edit self, portion: Portion, count: Count) {
  proved require portion_sells_at(portion, @prices)

  claim identical(@prices, old @prices)
  claim every key: Text {
    @pooled_grams(key) == (old self).pooled_grams(key) + count * portion_sold_grams(portion, key)
  }

  claim @waste_grams == old @waste_grams + count * portion_discarded_grams(portion)
  claim @labor.exact() == (old @labor).exact() + count * portion_labor_cost(portion)
  claim @all_grams() == (old self).all_grams() + count * portion.weight.units
  claim @net_value() == (old self).net_value() + count * worth(portion)

  grams = i128(portion.weight.units) * count
  match portion.fate {
    :sell(name, price) => {
      edit pool =
        @pools.get_or_insert(name.key, Pool { name, price, grams: 0, value: Money.zero() })
      prove pool.price == price and pool.value.exact() == pool.grams * price.units
      prove (pool.grams + grams) * price.units == pool.value.exact() + count * worth(portion)
      pool.grams += grams
      pool.value = pool.value.plus(portion.value().times(count))
    }
    :discard(_) => @waste_grams += grams
    :divide(decision) => @add(decision, count)
  }
}
