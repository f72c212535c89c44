import ./notation
import ./planner
import ./prices

fn totals_of(spec_text: Str) -> Totals {
  price_list = prices.parse("product,price\nsteak,20\ntrim a,5\ntrim b,2")
  var totals = Totals(price_list)
  for cut in notation.parse(spec_text) {
    :planned(decision) = planner.plan_cut(cut, price_list) else panic("a price is missing")
    totals.add(decision)
  }

  totals
}

test "trimmings are pooled by grade, across levels and cuts, from the chosen methods alone" {
  totals = totals_of("""
    loin: 10 kg
      method mince: labor 1
        trim B: 100%
      method bone: labor 2
        trim A: 10%
        waste: 10%
        eye: 80%
          method slice: labor 3
            steak: 50%
            TRIM  a: 25%
            trim B: 25%
    neck: 4 kg
      method mince: labor 4
        trim a: 100%
    """)
  expect totals.pools.values().map(pool => "{pool.name.text} {pool.grams} {pool.value.text()}")
    == ["trim A 7000 35.00", "steak 4000 80.00", "trim B 2000 4.00"]
  expect totals.waste_grams == 1000 and totals.labor.text() == "9.00"
}

test "a pool can outweigh the largest cut" {
  totals = totals_of("a: 9223372036854775.807 kg\n method b: labor 0\n  trim a: 100%\n".repeat(2))
  expect totals.pools.get("trim a")?.grams == i128(Int.max_value()) * 2
}
