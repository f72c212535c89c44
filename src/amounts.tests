test "money is rounded to the nearest cent when it's printed" {
  expect Money.for_weight(2.5, 12.4).text() == "31.00"
  expect Money.for_weight(0.001, 4.9999).text() == "0.00"
  expect Money.for_weight(0.001, 5).text() == "0.01"
  expect Money.for_weight(0.001, -5).text() == "-0.01"
  expect Money.for_weight(0.001, -4.9999).text() == "0.00"
  expect Money.flat(-1234.5).text() == "-1,234.50"
}

test "fractions of a cent count in sums and comparisons" {
  little = Money.for_weight(0.001, 3)
  expect little.exceeds(Money.zero())
  expect little.plus(little).text() == "0.01"
  expect little.minus(little).is_zero()
}

test "the largest weight at the largest price doesn't overflow" {
  value = Money.for_weight(Kilograms.units(Int.max_value()), Rate.units(Int.max_value()))
  expect value.text() == "8,507,059,173,023,461,584,739,690,778,423.25"
}

expect rate_text(1200) == "1,200.00"
expect rate_text(0.125) == "0.125"
expect rate_text(-0.0001) == "-0.0001"
expect kilograms_text(50) == "0.050"
expect kilograms_text(1_234_500) == "1,234.500"
