// These tests run `cutplan run` on a simulated machine.
import server/scenarios { CommandResult }
import ./machine { cutplan }

const rib = """
  rib: 20 kg
    method tomahawk: labor 6
      tomahawk: 50%
      trim 50CL: 40%
      waste bone: 10%
    method ribeye: labor 4
      ribeye: 35%
      trim 50CL: 40%
      waste bone: 25%

  """

const fore = """
  fore: 100 kg
    method primals: labor 5
      rib: 20%
        method tomahawk: labor 6
          tomahawk: 50%
          trim 50CL: 40%
          waste bone: 10%
        method ribeye: labor 4
          ribeye: 35%
          trim 50CL: 40%
          waste bone: 25%
      chuck: 80%
    method grind: labor 0 + 0.1/kg
      trim 80CL: 80%
      waste bone: 20%

  """

const shank = """
  shank: 10 kg
    method boneless: labor 2
      shin: 60%
      waste bone: 40%
    method bone-in: labor 1
      osso buco: 100%

  """

const saddle = """
  saddle: 4.001 kg
    method split: labor 1
      loin: 50%
        method steaks: labor 1
          steak: 90%
          trim 80CL: 10%
        method whole: labor 0
          loin: 100%
      loin: 50%
        method steaks: labor 1
          steak: 90%
          trim 80CL: 10%
        method whole: labor 0
          loin: 100%

  """

const prices = """
  product,price
  tomahawk,22
  ribeye,27
  chuck,6
  trim 50cl,2
  trim 80cl,5
  shin,9
  osso buco,5.2

  """

fn prices_without(row: Str) -> Text { prices.replace("{row}\n", "") }

const run_day = "run spec prices sheet"

test "each carcass pays its own labor, and cuts that no lot names are ignored" with scenarios {
  sheet = "# Thursday\nlot shank: 1000000\n\nLot  SHANK: 3 X 4 KG  # light ones\n"
  expect cutplan(run_day, shank + rib, prices_without("tomahawk,22"), sheet) == CommandResult {
    stdout: """
      CUTTING INSTRUCTIONS                       kg  per kg          value  margin

      LOT 1: 1,000,000 of 1,000,000  10,000,000.000          52,000,000.00
      shank                                  10.000                  52.00
        method boneless                                                     1.00 over bone-in
          shin                                6.000    9.00          54.00
          waste bone                          4.000
          labor                                                      -2.00

      LOT 2: 3 of 3                          12.000                  59.40
      shank                                   4.000                  19.80
        method bone-in                                                      0.20 over boneless
          osso buco                           4.000    5.20          20.80
          labor                                                      -1.00

      PRODUCTS                        6,000,012.000          54,000,062.40
        osso buco                            12.000    5.20          62.40
        shin                          6,000,000.000    9.00  54,000,000.00

      WASTE                           4,000,000.000
      LABOR                                                  -2,000,003.00
      TOTAL                          10,000,012.000          52,000,059.40

      """,
  }
}

test "a limit covers every piece of its name, in every lot" with scenarios {
  sheet = "limit Rib: Tomahawk: 5\nlot rib: 2 x 10 kg\nlot fore: 5\nlimit fore: grind: 9\n"
  expect cutplan(run_day, fore + rib, prices, sheet) == CommandResult {
    stdout: """
      CUTTING INSTRUCTIONS        kg  per kg     value  margin

      LOT 1: 2 of 2           20.000            224.00
      rib                     10.000            112.00
        method tomahawk                                 13.50 over ribeye
          tomahawk             5.000   22.00    110.00
          trim 50CL            4.000    2.00      8.00
          waste bone           1.000
          labor                                  -6.00

      LOT 2: 3 of 5          300.000          2,115.00
      fore                   100.000            705.00
        method primals                                  315.00 over grind
          rib                 20.000            230.00
            method tomahawk                             29.00 over ribeye
              tomahawk        10.000   22.00    220.00
              trim 50CL        8.000    2.00     16.00
              waste bone       2.000
              labor                              -6.00
          chuck               80.000    6.00    480.00
          labor                                  -5.00

      LOT 2: 2 of 5          200.000          1,352.00
      fore                   100.000            676.00
        method primals                                  286.00 over grind
          rib                 20.000            201.00
            method ribeye                               only method
              ribeye           7.000   27.00    189.00
              trim 50CL        8.000    2.00     16.00
              waste bone       5.000
              labor                              -4.00
          chuck               80.000    6.00    480.00
          labor                                  -5.00

      PRODUCTS               454.000          3,658.00
        chuck                400.000    6.00  2,400.00
        ribeye                14.000   27.00    378.00
        tomahawk              40.000   22.00    880.00

      TRIM POOLS              48.000             96.00
        trim 50CL             48.000    2.00     96.00

      WASTE                   18.000
      LABOR                                     -63.00
      TOTAL                  520.000          3,691.00

      LIMITS
        Rib: Tomahawk                                   5 of 5 used
        fore: grind                                     0 of 9 used

      """,
  }
}

test "methods close one after another, until none is left" with scenarios {
  sheet = "lot fore: 6\nlimit rib: tomahawk: 1\nlimit rib: ribeye: 2\nlimit fore: grind: 1\n"
  expect cutplan(run_day, fore, prices, sheet) == CommandResult {
    exit_code: 4,
    stdout: """
      CUTTING INSTRUCTIONS        kg  per kg     value  margin

      LOT 1: 1 of 6          100.000            705.00
      fore                   100.000            705.00
        method primals                                  315.00 over grind
          rib                 20.000            230.00
            method tomahawk                             29.00 over ribeye
              tomahawk        10.000   22.00    220.00
              trim 50CL        8.000    2.00     16.00
              waste bone       2.000
              labor                              -6.00
          chuck               80.000    6.00    480.00
          labor                                  -5.00

      LOT 1: 2 of 6          200.000          1,352.00
      fore                   100.000            676.00
        method primals                                  286.00 over grind
          rib                 20.000            201.00
            method ribeye                               only method
              ribeye           7.000   27.00    189.00
              trim 50CL        8.000    2.00     16.00
              waste bone       5.000
              labor                              -4.00
          chuck               80.000    6.00    480.00
          labor                                  -5.00

      LOT 1: 1 of 6          100.000            390.00
      fore                   100.000            390.00
        method grind                                    only method
          trim 80CL           80.000    5.00    400.00
          waste bone          20.000
          labor                                 -10.00

      LOT 1: 2 of 6          200.000
      fore                   100.000                    NOT PLANNED: no method is left

      PRODUCTS               264.000          2,038.00
        chuck                240.000    6.00  1,440.00
        ribeye                14.000   27.00    378.00
        tomahawk              10.000   22.00    220.00

      TRIM POOLS             104.000            448.00
        trim 50CL             24.000    2.00     48.00
        trim 80CL             80.000    5.00    400.00

      WASTE                   32.000
      LABOR                                     -39.00
      TOTAL                  400.000          2,447.00  INCOMPLETE: only the planned cuts

      LIMITS
        rib: tomahawk                                   1 of 1 used
        rib: ribeye                                     2 of 2 used
        fore: grind                                     1 of 1 used

      """,
  }
}

test "a limit of 0 lets a cut be planned without a price, which is still reported" with scenarios {
  sheet = "lot rib: 4\nlimit rib: tomahawk: 0\n"
  expect cutplan(run_day, rib, prices_without("tomahawk,22"), sheet) == CommandResult {
    stderr: "spec:3: no price for \"tomahawk\"\n",
    stdout: """
      CUTTING INSTRUCTIONS      kg  per kg   value  margin

      LOT 1: 4 of 4         80.000          804.00
      rib                   20.000          201.00
        method ribeye                               only method
          ribeye             7.000   27.00  189.00
          trim 50CL          8.000    2.00   16.00
          waste bone         5.000
          labor                              -4.00

      PRODUCTS              28.000          756.00
        ribeye              28.000   27.00  756.00

      TRIM POOLS            32.000           64.00
        trim 50CL           32.000    2.00   64.00

      WASTE                 20.000
      LABOR                                 -16.00
      TOTAL                 80.000          804.00

      LIMITS
        rib: tomahawk                               0 of 0 used

      """,
  }
}

test "a missing price uses no limit, and decides the exit code" with scenarios {
  sheet = "lot fore: 2\nlot rib: 3\nlimit rib: tomahawk: 2\nlimit rib: ribeye: 0\n"
  expect cutplan(run_day, fore + rib, prices_without("chuck,6"), sheet) == CommandResult {
    exit_code: 3,
    stderr: "spec:12: no price for \"chuck\"\n",
    stdout: """
      CUTTING INSTRUCTIONS       kg  per kg   value  margin

      LOT 1: 2 of 2         200.000
      fore                  100.000                  NOT PLANNED: a price is missing

      LOT 2: 2 of 3          40.000          460.00
      rib                    20.000          230.00
        method tomahawk                              only method
          tomahawk           10.000   22.00  220.00
          trim 50CL           8.000    2.00   16.00
          waste bone          2.000
          labor                               -6.00

      LOT 2: 1 of 3          20.000
      rib                    20.000                  NOT PLANNED: no method is left

      PRODUCTS               20.000          440.00
        tomahawk             20.000   22.00  440.00

      TRIM POOLS             16.000           32.00
        trim 50CL            16.000    2.00   32.00

      WASTE                   4.000
      LABOR                                  -12.00
      TOTAL                  40.000          460.00  INCOMPLETE: only the planned cuts

      LIMITS
        rib: tomahawk                                2 of 2 used
        rib: ribeye                                  0 of 0 used

      """,
  }
}

test "a carcass counts once, however many of its pieces use the method" with scenarios {
  sheet = "lot saddle: 4\nlimit loin: steaks: 3\n"
  expect cutplan(run_day, saddle, "product,price\nsteak,20\nloin,15\ntrim 80cl,5\n", sheet)
    == CommandResult {
      stdout: """
        CUTTING INSTRUCTIONS      kg  per kg   value  margin

        LOT 1: 3 of 4         12.003          213.06
        saddle                 4.001           71.02
          method split                                only method
            loin               2.001           36.02
              method steaks                           6.01 over whole
                steak          1.801   20.00   36.02
                trim 80CL      0.200    5.00    1.00
                labor                          -1.00
            loin               2.000           36.00
              method steaks                           6.00 over whole
                steak          1.800   20.00   36.00
                trim 80CL      0.200    5.00    1.00
                labor                          -1.00
            labor                              -1.00

        LOT 1: 1 of 4          4.001           59.02
        saddle                 4.001           59.02
          method split                                only method
            loin               2.001           30.02
              method whole                            only method
                loin           2.001   15.00   30.02
                labor                           0.00
            loin               2.000           30.00
              method whole                            only method
                loin           2.000   15.00   30.00
                labor                           0.00
            labor                              -1.00

        PRODUCTS              14.804          276.08
          loin                 4.001   15.00   60.02
          steak               10.803   20.00  216.06

        TRIM POOLS             1.200            6.00
          trim 80CL            1.200    5.00    6.00

        WASTE                  0.000
        LABOR                                 -10.00
        TOTAL                 16.004          272.08

        LIMITS
          loin: steaks                                3 of 3 used

        """,
    }
}

test "a limit has to match a method of the piece that it names" with scenarios {
  sheet = "lot fore: 2\nlimit fore: tomahawk: 1\n"
  expect cutplan(run_day, fore, prices, sheet) == CommandResult {
    exit_code: 1,
    stderr: "sheet:2: no piece or large cut named \"fore\" has a method \"tomahawk\"\n",
  }
}

test "a lot has to name exactly one large cut" with scenarios {
  sheet = "lot rib: 2\n"
  expect cutplan(run_day, rib + rib.replace("rib: 20", "Rib: 15"), prices, sheet)
    == CommandResult { exit_code: 1, stderr: "sheet:1: more than one large cut is named \"rib\"\n" }
}

test "with nothing planned, there's no summary, but the limits are still shown" with scenarios {
  sheet = "lot rib: 1000\nlimit rib: ribeye: 0\nlimit rib: tomahawk: 0\nlimit fore: grind: 1000"
  expect cutplan(run_day, fore + rib, prices, sheet) == CommandResult {
    exit_code: 4,
    stdout: """
      CUTTING INSTRUCTIONS           kg  per kg  value  margin

      LOT 1: 1,000 of 1,000  20,000.000
      rib                        20.000                 NOT PLANNED: no method is left

      LIMITS
        rib: ribeye                                     0 of 0 used
        rib: tomahawk                                   0 of 0 used
        fore: grind                                     0 of 1,000 used

      """,
  }
}

test "the sheet is only read once the other two files are right" with scenarios {
  expect cutplan(run_day, "rib: 1 kg", "product,price\nx,y")
    == CommandResult { exit_code: 1, stderr: "spec:1: \"rib\" has no method under it\n" }
  expect cutplan(run_day, rib, prices + "shin,1")
    == CommandResult { exit_code: 1, stderr: "prices:9: \"shin\" is already on line 7\n" }
  expect cutplan(run_day, rib, prices)
    == CommandResult { exit_code: 2, stderr: "cutplan: \"sheet\": no such file or folder\n" }
}

test "the total is rounded from the exact values, and not from the lots' rows" with scenarios {
  spec_text = """
    tail: 1.001 kg
      method whole: labor 0
        oxtail: 100%
    """
  prices_text = "product,price\noxtail,4\n"
  sheet = "lot tail: 1\nlot tail: 1\nlot tail: 1\n"
  expect cutplan(run_day, spec_text, prices_text, sheet) == CommandResult {
    stdout: """
      CUTTING INSTRUCTIONS     kg  per kg  value  margin

      LOT 1: 1 of 1         1.001           4.00
      tail                  1.001           4.00
        method whole                              only method
          oxtail            1.001    4.00   4.00
          labor                             0.00

      LOT 2: 1 of 1         1.001           4.00
      tail                  1.001           4.00
        method whole                              only method
          oxtail            1.001    4.00   4.00
          labor                             0.00

      LOT 3: 1 of 1         1.001           4.00
      tail                  1.001           4.00
        method whole                              only method
          oxtail            1.001    4.00   4.00
          labor                             0.00

      PRODUCTS              3.003          12.01
        oxtail              3.003    4.00  12.01

      WASTE                 0.000
      LABOR                                 0.00
      TOTAL                 3.003          12.01

      """,
  }
}

test "a limit of 0 on a cut's only method leaves its lot unplanned" with scenarios {
  spec_text = """
    rib: 20 kg
      method tomahawk: labor 6
        tomahawk: 100%
    """
  prices_text = "product,price\ntomahawk,22\n"
  sheet = "lot rib: 3\nlimit rib: tomahawk: 0\n"
  expect cutplan(run_day, spec_text, prices_text, sheet) == CommandResult {
    exit_code: 4,
    stdout: """
      CUTTING INSTRUCTIONS      kg  per kg  value  margin

      LOT 1: 3 of 3         60.000
      rib                   20.000                 NOT PLANNED: no method is left

      LIMITS
        rib: tomahawk                              0 of 0 used

      """,
  }
}
