// These tests run `cutplan plan` on a simulated machine.
import server/scenarios { CommandResult }
import ./machine { cutplan, example_prices, example_spec, with_heading }

const example_plan: Str = embed "../examples/plan.txt"

test "plan prints the example's instructions" with scenarios {
  expect cutplan("plan spec prices", example_spec, example_prices)
    == CommandResult { stdout: example_plan }
}

test "a missing price is reported once, and holds up only the cuts that need it" with scenarios {
  spec_text = """
    rib: 2 kg
      method roast: labor 0
        roast: 100%
      method mince: labor 0
        Trim A: 100%
    shin: 1 kg
      method roast: labor 1
        roast: 100%
    neck: 3 kg
      method mince: labor 0
        trim a: 100%
    """
  prices_text = "product,price\nroast,10\ntrim A,\n"
  expect cutplan("plan spec prices", spec_text, prices_text) == CommandResult {
    exit_code: 3,
    stderr: "spec:5: no price for \"Trim A\"\n",
    stdout: """
      CUTTING INSTRUCTIONS     kg  per kg  value  margin

      rib                   2.000                 NOT PLANNED: a price is missing

      shin                  1.000           9.00
        method roast                              only method
          roast             1.000   10.00  10.00
          labor                            -1.00

      neck                  3.000                 NOT PLANNED: a price is missing

      PRODUCTS              1.000          10.00
        roast               1.000   10.00  10.00

      WASTE                 0.000
      LABOR                                -1.00
      TOTAL                 1.000           9.00  INCOMPLETE: only the planned cuts

      """,
  }
}

test "a tie is told apart from a lead that's too small to print" with scenarios {
  spec_text = "rib: 1 kg\n method a: labor 0\n  x: 100%\n method b: labor 0\n  y: 100%"
  (price, margin): (Str, Str) =
    each(("5", "tied with b"), ("5.0001", "less than 0.01 over a"), ("5.01", "0.01 over a"))
  result = cutplan("plan spec prices", spec_text, with_heading("x,5\ny,{price}"))
  expect result.stdout.contains("  {margin}\n")
}

test "a piece of 0% is charged its labor, and other price columns are ignored" with scenarios {
  spec_text = """
    round: 10 kg
      method seamed: labor 0
        topside: 100%
        eye: 0%
          method steaks: labor 3
            eye steak: 100%
      method plain: labor 1
        topside: 100%
    """
  prices_text = "sku,product,price,note\n101,topside,9.80,fresh\n102,eye steak,14,\n"
  expect cutplan("plan spec prices", spec_text, prices_text) == CommandResult {
    stdout: """
      CUTTING INSTRUCTIONS      kg  per kg  value  margin

      round                 10.000          97.00
        method plain                               2.00 over seamed
          topside           10.000    9.80  98.00
          labor                             -1.00

      PRODUCTS              10.000          98.00
        topside             10.000    9.80  98.00

      WASTE                  0.000
      LABOR                                 -1.00
      TOTAL                 10.000          97.00

      """,
  }
}

test "with no cut planned, there's no total to mistake for zero" with scenarios {
  result = cutplan("plan spec prices", example_spec, "product,price")
  expect result.exit_code == 3 and result.stderr.lines().size == 12
  expect not result.stdout.contains("TOTAL")
}
