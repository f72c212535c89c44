// These tests run `--tenths` on a simulated machine.
import server/scenarios { CommandResult }
import ./machine { cutplan }

const rib = """
  rib: 40 kg
    method ribeye: labor 2 + 0.5/kg
      ribeye: 30%
      trim 50CL: 45%
      waste bone: 25%
    method tomahawk: labor 2 + 0.7/kg
      tomahawk: 40%
      trim 50CL: 45%
      waste bone: 15%

  """

const light_rib = rib.replace("40 kg", "38.7 kg")
const rib_prices = "product,price\nribeye,27\ntomahawk,22\ntrim 50CL,2.1\n"

test "the option may stand anywhere after plan" with scenarios {
  command =
    each("plan spec prices --tenths", "plan spec --tenths prices", "plan --tenths spec prices")
  expect cutplan(command, rib, rib_prices) == CommandResult {
    stdout: """
      CUTTING INSTRUCTIONS    kg  per kg   value  margin

      rib                   40.0          359.80
        method tomahawk                           20.00 over ribeye
          tomahawk          16.0   22.00  352.00
          trim 50CL         18.0    2.10   37.80
          waste bone         6.0
          labor                           -30.00

      PRODUCTS              16.0          352.00
        tomahawk            16.0   22.00  352.00

      TRIM POOLS            18.0           37.80
        trim 50CL           18.0    2.10   37.80

      WASTE                  6.0
      LABOR                               -30.00
      TOTAL                 40.0          359.80

      """,
  }
}

test "a piece's own shares are in tenths too" with scenarios {
  cuts = """
    loin: 30.4 kg
      method boneless: labor 9 + 0.2/kg
        striploin: 26%
          method steaks: labor 0 + 0.9/kg
            strip steak: 86%
            trim 50CL: 14%
          method keep whole: labor 0
            striploin: 100%
        sirloin: 55%
        waste bone: 19%

    """
  prices = "product,price\nstrip steak,31\nstriploin,25\nsirloin,12.5\ntrim 50CL,2.1\n"
  expect cutplan("plan --tenths spec prices", cuts, prices) == CommandResult {
    stdout: """
      CUTTING INSTRUCTIONS    kg  per kg   value  margin

      loin                  30.4          399.84
        method boneless                           only method
          striploin          7.9          205.92
            method steaks                         8.32 over keep whole
              strip steak    6.8   31.00  210.71
              trim 50CL      1.1    2.10    2.32
              labor                        -7.11
          sirloin           16.7   12.50  209.00
          waste bone         5.8
          labor                           -15.08

      PRODUCTS              23.5          419.71
        sirloin             16.7   12.50  209.00
        strip steak          6.8   31.00  210.71

      TRIM POOLS             1.1            2.32
        trim 50CL            1.1    2.10    2.32

      WASTE                  5.8
      LABOR                               -22.19
      TOTAL                 30.4          399.84

      """,
  }
}

test "methods that look alike in tenths are still compared on grams" with scenarios {
  cuts = """
    rump: 10 kg
      method quick: labor 0
        sirloin: 80.1%
        waste: 19.9%
      method close: labor 0
        sirloin: 80.3%
        waste: 19.7%

    """
  prices = "product,price\nsirloin,12.5\n"
  expect cutplan("plan spec prices --tenths", cuts, prices) == CommandResult {
    stdout: """
      CUTTING INSTRUCTIONS    kg  per kg   value  margin

      rump                  10.0          100.38
        method close                              0.25 over quick
          sirloin            8.0   12.50  100.38
          waste              2.0
          labor                             0.00

      PRODUCTS               8.0          100.38
        sirloin              8.0   12.50  100.38

      WASTE                  2.0
      LABOR                                 0.00
      TOTAL                 10.0          100.38

      """,
  }
}

test "a share that's shown as 0.0 keeps its row and its value" with scenarios {
  cuts = """
    round: 12 kg
      method seamed: labor 1
        topside: 99.8%
        trim 80CL: 0.2%

    """
  prices = "product,price\ntopside,9.8\ntrim 80CL,5.2\n"
  expect cutplan("plan spec prices --tenths", cuts, prices) == CommandResult {
    stdout: """
      CUTTING INSTRUCTIONS    kg  per kg   value  margin

      round                 12.0          116.49
        method seamed                             only method
          topside           12.0    9.80  117.36
          trim 80CL          0.0    5.20    0.12
          labor                            -1.00

      PRODUCTS              12.0          117.36
        topside             12.0    9.80  117.36

      TRIM POOLS             0.0            0.12
        trim 80CL            0.0    5.20    0.12

      WASTE                  0.0
      LABOR                                -1.00
      TOTAL                 12.0          116.49

      """,
  }
}

test "a batch's row and the summary start from the true weights" with scenarios {
  command = each(
    "run spec prices sheet --tenths",
    "run spec prices --tenths sheet",
    "run --tenths spec prices sheet",
  )
  sheet = "lot rib: 120\nlimit rib: tomahawk: 20\n"
  expect cutplan(command, light_rib, rib_prices, sheet) == CommandResult {
    stdout: """
      CUTTING INSTRUCTIONS       kg  per kg      value  margin

      LOT 1: 20 of 120        774.0           6,960.83
      rib                      38.7             348.04
        method tomahawk                                 19.35 over ribeye
          tomahawk             15.5   22.00     340.56
          trim 50CL            17.4    2.10      36.57
          waste bone            5.8
          labor                                 -29.09

      LOT 1: 100 of 120     3,870.0          32,869.15
      rib                      38.7             328.69
        method ribeye                                   only method
          ribeye               11.6   27.00     313.47
          trim 50CL            17.4    2.10      36.57
          waste bone            9.7
          labor                                 -21.35

      PRODUCTS              1,470.6          38,158.20
        ribeye              1,161.0   27.00  31,347.00
        tomahawk              309.6   22.00   6,811.20

      TRIM POOLS            2,089.8           4,388.58
        trim 50CL           2,089.8    2.10   4,388.58

      WASTE                 1,083.6
      LABOR                                  -2,716.80
      TOTAL                 4,644.0          39,829.98

      LIMITS
        rib: tomahawk                                   20 of 20 used

      """,
  }
}

test "a cut that isn't planned is in tenths too" with scenarios {
  round = "round: 36.48 kg\n  method seamed: labor 14\n    topside: 80%\n    waste bone: 20%\n"
  expect cutplan("plan spec prices --tenths", rib + round, rib_prices) == CommandResult {
    exit_code: 3,
    stderr: "spec:12: no price for \"topside\"\n",
    stdout: """
      CUTTING INSTRUCTIONS    kg  per kg   value  margin

      rib                   40.0          359.80
        method tomahawk                           20.00 over ribeye
          tomahawk          16.0   22.00  352.00
          trim 50CL         18.0    2.10   37.80
          waste bone         6.0
          labor                           -30.00

      round                 36.5                  NOT PLANNED: a price is missing

      PRODUCTS              16.0          352.00
        tomahawk            16.0   22.00  352.00

      TRIM POOLS            18.0           37.80
        trim 50CL           18.0    2.10   37.80

      WASTE                  6.0
      LABOR                               -30.00
      TOTAL                 40.0          359.80  INCOMPLETE: only the planned cuts

      """,
  }
}

test "without the option, weights are to the gram" with scenarios {
  expect cutplan("plan spec prices", light_rib, rib_prices) == CommandResult {
    stdout: """
      CUTTING INSTRUCTIONS      kg  per kg   value  margin

      rib                   38.700          348.04
        method tomahawk                             19.35 over ribeye
          tomahawk          15.480   22.00  340.56
          trim 50CL         17.415    2.10   36.57
          waste bone         5.805
          labor                             -29.09

      PRODUCTS              15.480          340.56
        tomahawk            15.480   22.00  340.56

      TRIM POOLS            17.415           36.57
        trim 50CL           17.415    2.10   36.57

      WASTE                  5.805
      LABOR                                 -29.09
      TOTAL                 38.700          348.04

      """,
  }
}

test "the option is a wrong command line for check, or before the command's name" with scenarios {
  command = each("check spec --tenths", "check --tenths spec", "--tenths plan spec prices")
  result = cutplan(command, rib, rib_prices)
  expect result.exit_code == 2 and result.stdout == "" and result.stderr.contains("--tenths")
}

test "the help mentions the option" with scenarios {
  result = cutplan(each("--help", "plan --help", "run --help"), rib, rib_prices)
  expect result.exit_code == 0 and result.stdout.contains("--tenths")
}

test "a method's shares add up to the piece as it's shown, and so does the summary" with scenarios {
  cuts = """
    chuck: 10.04 kg
      method seamed: labor 0
        blade: 33.3%
        roll: 33.4%
          method steaks: labor 0
            steak: 98.7%
            trim A: 0.6%
            waste: 0.7%
        neck: 33.3%
    """
  prices = "product,price\nblade,1\nneck,1\nsteak,1\ntrim A,1\n"
  expect cutplan("plan spec prices --tenths", cuts, prices) == CommandResult {
    stdout: """
      CUTTING INSTRUCTIONS    kg  per kg  value  margin

      chuck                 10.0          10.02
        method seamed                            only method
          blade              3.3    1.00   3.34
          roll               3.4           3.33
            method steaks                        only method
              steak          3.3    1.00   3.31
              trim A         0.0    1.00   0.02
              waste          0.1
              labor                        0.00
          neck               3.3    1.00   3.34
          labor                            0.00

      PRODUCTS              10.0          10.00
        blade                3.4    1.00   3.34
        neck                 3.3    1.00   3.34
        steak                3.3    1.00   3.31

      TRIM POOLS             0.0           0.02
        trim A               0.0    1.00   0.02

      WASTE                  0.0
      LABOR                                0.00
      TOTAL                 10.0          10.02

      """,
  }
}

test "the summary's tenths can differ from those in the instructions" with scenarios {
  spec_text = """
    loin: 30 kg
      method boneless: labor 9
        trim 80CL: 10.5%
        tenderloin: 10.5%
        sirloin: 79%
    """
  prices_text = "product,price\ntenderloin,44\nsirloin,12.5\ntrim 80CL,5.2\n"
  expect cutplan("plan spec prices --tenths", spec_text, prices_text) == CommandResult {
    stdout: """
      CUTTING INSTRUCTIONS    kg  per kg   value  margin

      loin                  30.0          442.23
        method boneless                           only method
          trim 80CL          3.2    5.20   16.38
          tenderloin         3.1   44.00  138.60
          sirloin           23.7   12.50  296.25
          labor                            -9.00

      PRODUCTS              26.9          434.85
        sirloin             23.7   12.50  296.25
        tenderloin           3.2   44.00  138.60

      TRIM POOLS             3.1           16.38
        trim 80CL            3.1    5.20   16.38

      WASTE                  0.0
      LABOR                                -9.00
      TOTAL                 30.0          442.23

      """,
  }
}
