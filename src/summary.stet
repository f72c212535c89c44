// Sorts the pools into products and trimmings, and works out the figures at the foot of a plan.
import ./amounts { Money }
import ./totals { Pool, Totals }

pub data Summary { products: Section, trim: Section, total_grams: i128, total_value: Money }

pub type Section {
  pub readonly pools: List<Pool>,
  pub readonly grams: i128,
  pub readonly value: Money,
}
  claim @grams == @pools.sum(pool => pool.grams)
  claim @value.exact() == @pools.sum(pool => pool.value.exact())

pub fn summarize(totals: Totals) -> Summary {
  // Each pool is listed once, under the right heading.
  claim is_permutation(result.products.pools + result.trim.pools, totals.pools.values())
  claim every pool in result.products.pools { not pool.name.is_trim() }
  claim every pool in result.trim.pools { pool.name.is_trim() }

  claim result.total_grams == totals.all_grams()
  claim result.total_value.exact() == totals.net_value()

  pools = totals.pools.values().sorted_by(pool => pool.name.sort_key())
  products = Section(pools.filter(pool => not pool.name.is_trim()))
  trim = Section(pools.filter(pool => pool.name.is_trim()))
  total_grams = products.grams + trim.grams + totals.waste_grams
  total_value = products.value.plus(trim.value).minus(totals.labor)
  Summary { products, trim, total_grams, total_value }
}

fn Section.new(take pools: List<Pool>) -> Section {
  claim result.pools == old pools

  var value = Money.zero()
  for pool in pools { value = value.plus(pool.value) }

  grams = pools.sum(pool => pool.grams)
  Section { pools, grams, value }
}
