// Adds up what the chosen methods yield. Each product has one pool, and so does each grade of trim.
import ./amounts { Money, Rate }
import ./names { Name }
import ./plan { Decision, Portion, worth }

pub data Pool { name: Name, price: Rate, grams: i128, value: Money }

// Each pool is under its `Name.key`.
pub type Totals {
  pub readonly pools: Map<Text, Pool>,
  pub readonly waste_grams: i128,
  pub readonly labor: Money,
}

spec fn Totals.pooled_grams(self, key: Text) -> Int {
  if @pools.get(key) is some(pool) { pool.grams } else { 0 }
}

spec fn Totals.all_grams(self) -> Int { @pools.values().sum(pool => pool.grams) + @waste_grams }

spec fn Totals.net_value(self) -> Int {
  @pools.values().sum(pool => pool.value.exact()) - @labor.exact()
}

// How much of one product the chosen methods yield, at any depth.
spec fn sold_grams(decision: Decision, key: Text) -> Int {
  decision.options[decision.chosen].portions.sum(portion => portion_sold_grams(portion, key))
}

spec fn portion_sold_grams(portion: Portion, key: Text) -> Int {
  match portion.fate {
    :sell(name, _) => if name.key == key { portion.weight.units } else { 0 }
    :discard(_) => 0
    :divide(decision) => sold_grams(decision, key)
  }
}

pub fn Totals.new() -> Totals {
  claim result.pools.is_empty() and result.waste_grams == 0 and result.labor.exact() == 0

  Totals { pools: Map(), waste_grams: 0, labor: Money.zero() }
}

pub fn Totals.add(edit self, decision: Decision) {
  claim every key: Text {
    @pooled_grams(key) == (old self).pooled_grams(key) + sold_grams(decision, key)
  }

  claim @all_grams() == (old self).all_grams() + decision.weight.units
  claim @net_value() == (old self).net_value() + decision.value.exact()

  method = decision.method()
  for at, portion in method.portions {
    invariant every key: Text {
      @pooled_grams(key)
        == (old self).pooled_grams(key)
          + method.portions[..at].sum(each => portion_sold_grams(each, key))
    }

    invariant @all_grams()
      == (old self).all_grams() + method.portions[..at].sum(each => each.weight).units
    invariant @net_value()
      == (old self).net_value() + method.portions[..at].sum(each => worth(each))

    @add_portion(portion)
  }

  @labor = @labor.plus(method.labor)
}

fn Totals.add_portion(edit self, portion: Portion) {
  claim every key: Text {
    @pooled_grams(key) == (old self).pooled_grams(key) + portion_sold_grams(portion, key)
  }

  claim @all_grams() == (old self).all_grams() + portion.weight.units
  claim @net_value() == (old self).net_value() + worth(portion)

  match portion.fate {
    :sell(name, price) => {
      edit pool =
        @pools.get_or_insert(name.key, Pool { name, price, grams: 0, value: Money.zero() })
      pool.grams += portion.weight.units
      pool.value = pool.value.plus(portion.value())
    }
    :discard(_) => @waste_grams += portion.weight.units
    :divide(decision) => @add(decision)
  }
}

pub fn Pool.is_trim(self) -> Bool { @name.after("trim") is not none }
