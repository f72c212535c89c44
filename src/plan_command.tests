// These tests run `cutplan plan` on a simulated machine.
import server/scenarios { CommandResult }
import ./machine { cutplan, example_prices, example_spec, with_heading }

const example_plan: Str = embed "../examples/plan.txt"

test "plan prints the example's instructions" with scenarios {
  expect cutplan("plan spec prices", example_spec, example_prices)
    == CommandResult { stdout: example_plan }
}

test "a missing price is reported once, and holds up only the cuts that need it" with scenarios {
  spec_text = """
    rib: 2 kg
      method roast: labor 0
        roast: 100%
      method mince: labor 0
        Trim A: 100%
    shin: 1 kg
      method roast: labor 1
        roast: 100%
    neck: 3 kg
      method mince: labor 0
        trim a: 100%
    """
  prices_text = "product,price\nroast,10\ntrim A,\n"
  expect cutplan("plan spec prices", spec_text, prices_text) == CommandResult {
    exit_code: 3,
    stderr: "spec:5: no price for \"Trim A\"\n",
    stdout: """
      CUTTING INSTRUCTIONS     kg  per kg  value  margin

      rib                   2.000                 NOT PLANNED: a price is missing

      shin                  1.000           9.00
        method roast                              only method
          roast             1.000   10.00  10.00
          labor                            -1.00

      neck                  3.000                 NOT PLANNED: a price is missing

      PRODUCTS              1.000          10.00
        roast               1.000   10.00  10.00

      WASTE                 0.000
      LABOR                                -1.00
      TOTAL                 1.000           9.00  INCOMPLETE: only the planned cuts

      """,
  }
}

test "a tie is told apart from a lead that's too small to print" with scenarios {
  spec_text = "rib: 1 kg\n method a: labor 0\n  x: 100%\n method b: labor 0\n  y: 100%"
  (price, margin): (Str, Str) =
    each(("5", "tied with b"), ("5.0001", "less than 0.01 over a"), ("5.01", "0.01 over a"))
  result = cutplan("plan spec prices", spec_text, with_heading("x,5\ny,{price}"))
  expect result.stdout.contains("  {margin}\n")
}

test "a piece of 0% is charged its labor, and other price columns are ignored" with scenarios {
  spec_text = """
    round: 10 kg
      method seamed: labor 0
        topside: 100%
        eye: 0%
          method steaks: labor 3
            eye steak: 100%
      method plain: labor 1
        topside: 100%
    """
  prices_text = "sku,product,price,note\n101,topside,9.80,fresh\n102,eye steak,14,\n"
  expect cutplan("plan spec prices", spec_text, prices_text) == CommandResult {
    stdout: """
      CUTTING INSTRUCTIONS      kg  per kg  value  margin

      round                 10.000          97.00
        method plain                               2.00 over seamed
          topside           10.000    9.80  98.00
          labor                             -1.00

      PRODUCTS              10.000          98.00
        topside             10.000    9.80  98.00

      WASTE                  0.000
      LABOR                                 -1.00
      TOTAL                 10.000          97.00

      """,
  }
}

test "with no cut planned, there's no total to mistake for zero" with scenarios {
  result = cutplan("plan spec prices", example_spec, "product,price")
  expect result.exit_code == 3 and result.stderr.lines().size == 12
  expect not result.stdout.contains("TOTAL")
}

test "a tie goes to the first method, but a lead of less than a cent wins" with scenarios {
  spec_text = """
    shank: 10 kg
      method mince: labor 0
        mince: 100%
      method sliced: labor 2
        osso buco: 100%
    neck: 1 kg
      method mince: labor 0
        mince: 100%
      method diced: labor 0
        stew: 100%
    """
  prices_text = "product,price\nmince,5\nosso buco,5.2\nstew,5.004\n"
  expect cutplan("plan spec prices", spec_text, prices_text) == CommandResult {
    stdout: """
      CUTTING INSTRUCTIONS      kg  per kg  value  margin

      shank                 10.000          50.00
        method mince                               tied with sliced
          mince             10.000    5.00  50.00
          labor                              0.00

      neck                   1.000           5.00
        method diced                               less than 0.01 over mince
          stew               1.000   5.004   5.00
          labor                              0.00

      PRODUCTS              11.000          55.00
        mince               10.000    5.00  50.00
        stew                 1.000   5.004   5.00

      WASTE                  0.000
      LABOR                                  0.00
      TOTAL                 11.000          55.00

      """,
  }
}

test "a cut that starts with # and a digit is planned" with scenarios {
  spec_text = """
    #7-bone chuck: 5 kg
      method whole: labor 1
        chuck roast: 100%
    """
  prices_text = "product,price\nchuck roast,8\n"
  expect cutplan("plan spec prices", spec_text, prices_text) == CommandResult {
    stdout: """
      CUTTING INSTRUCTIONS     kg  per kg  value  margin

      #7-bone chuck         5.000          39.00
        method whole                              only method
          chuck roast       5.000    8.00  40.00
          labor                            -1.00

      PRODUCTS              5.000          40.00
        chuck roast         5.000    8.00  40.00

      WASTE                 0.000
      LABOR                                -1.00
      TOTAL                 5.000          39.00

      """,
  }
}

test "a cut that loses money by every method is cut by the one that loses least" with scenarios {
  spec_text = """
    head: 1 kg
      method render: labor 1
        bone: 100%
      method pick: labor 2
        cheek: 33.3333%
        bone: 33.3334%
        waste: 33.3333%
    """
  prices_text = "product,price\ncheek,3\nbone,-0.3\n"
  expect cutplan("plan spec prices", spec_text, prices_text) == CommandResult {
    stdout: """
      CUTTING INSTRUCTIONS     kg  per kg  value  margin

      head                  1.000          -1.10
        method pick                               0.20 over render
          cheek             0.333    3.00   1.00
          bone              0.334   -0.30  -0.10
          waste             0.333
          labor                            -2.00

      PRODUCTS              0.667           0.90
        bone                0.334   -0.30  -0.10
        cheek               0.333    3.00   1.00

      WASTE                 0.333
      LABOR                                -2.00
      TOTAL                 1.000          -1.10

      """,
  }
}
