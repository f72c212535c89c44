import ./notation
import ./planner
import ./prices

fn totals_of(spec_text: Str, count: Count = 1) -> Totals {
  price_list = prices.parse("product,price\nsteak,20\ntrim a,5\ntrim b,2")
  var totals = Totals(price_list)
  for cut in notation.parse(spec_text) {
    :planned(decision) = planner.plan_cut(cut, price_list) else panic("a price is missing")
    totals.add(decision, count)
  }

  totals
}

test "trimmings are pooled by grade, across levels and cuts, from the chosen methods alone" {
  totals = totals_of("""
    loin: 10 kg
      method mince: labor 1
        trim B: 100%
      method bone: labor 2
        trim A: 10%
        waste: 10%
        eye: 80%
          method slice: labor 3
            steak: 50%
            TRIM  a: 25%
            trim B: 25%
    neck: 4 kg
      method mince: labor 4
        trim a: 100%
    """)
  expect totals.pools.values().map(pool => "{pool.name.text} {pool.grams} {pool.value.text()}")
    == ["trim A 7000 35.00", "steak 4000 80.00", "trim B 2000 4.00"]
  expect totals.waste_grams == 1000 and totals.labor.text() == "9.00"
}

test "a pool can outweigh the largest cut" {
  totals = totals_of("a: 9223372036854775.807 kg\n method b: labor 0\n  trim a: 100%\n".repeat(2))
  expect totals.pools.get("trim a")?.grams == i128(Int.max_value()) * 2
}

test "many carcasses are added up exactly, each with its own labor" {
  totals = totals_of(
    "a: 0.004 kg\n method b: labor 0.0001\n  waste: 25%\n  c: 75%\n   method d: labor 2\n"
      + "    trim b: 100%",
    count: 1_000_000,
  )
  expect totals.pools.values().map(pool => "{pool.grams} {pool.value.text()}")
    == ["3000000 6,000.00"]
  expect totals.waste_grams == 1_000_000 and totals.labor.text() == "2,000,100.00"
}

test "a million of the largest cut don't overflow" {
  totals = totals_of("a: 9223372036854775.807 kg\n method b: labor 0\n  trim a: 100%", 1_000_000)
  expect totals.pools.get("trim a")?.grams == i128(Int.max_value()) * 1_000_000
}
