// These tests run the real main on a simulated machine.
import server/scenarios { CommandResult, run_command, write_file }
import ./samples

const example_spec: [u8] = embed "../examples/hindquarter.cuts"
const example_prices: [u8] = embed "../examples/prices.csv"
const example_plan: [u8] = embed "../examples/plan.txt"

fn with_tool(scene: fn()) {
  scenarios.run(
    main,
    autostart: false,
    files: [("spec", example_spec), ("prices", example_prices)],
    scene,
  )
}

test "check accepts the example" with scenarios {
  with_tool(() => {
    expect run_command("check spec") == CommandResult { stdout: "Every method's yields add up.\n" }
  })
}

test "check lists every problem, with its file and line" with scenarios {
  with_tool(() => {
    write_file("spec", "loin: 1 kg\n  method a: labor 0\n    steak: 99%\nri\u{1b}b: 2 kg\n")
    expect run_command("check spec") == CommandResult {
      exit_code: 1,
      stderr: "spec:2: the shares of method \"a\" total 99%, which is 1% short\n"
        + "spec:4: \"ri\\x1bb\" has no method under it\n",
    }
  })
}

test "a comment can't swallow the cuts after a lone carriage return" with scenarios {
  with_tool(() => {
    write_file(
      "spec",
      "a: 1 kg\n method m: labor 0\n  x: 100% # note\rb: 2 kg\r method m: labor 0\r  x: 100%\r",
    )
    write_file("prices", "product,price\nx,1")
    expect run_command(each("check spec", "plan spec prices"))
      == CommandResult { exit_code: 1, stderr: "spec:3: end each line with LF or CR LF\n" }
  })
}

test "a comment can't hand one cut's methods to the cut above" with scenarios {
  with_tool(() => {
    first_line = each("# round: 36.5 kg", "#A1 round: 36.5 kg")
    write_file("spec", example_spec.utf8_lossy().replace("round: 36.5 kg", first_line))
    expect run_command(each("check spec", "plan spec prices")) == CommandResult {
      exit_code: 1,
      stderr: "spec:27: this comment reads as a cut or a piece, but the method on line 28 isn't "
        + "commented out with it\n",
    }
  })
}

// These lines stand between the shank's two methods, from line 4 on.
fn plan_with_comment(lines: Str) -> CommandResult {
  write_file(
    "spec",
    "shank: 10 kg\n  method mince: labor 0\n    mince: 100%\n{lines}\n"
      + "  method steaks: labor 0\n    ribeye: 100%\n",
  )
  write_file("prices", "product,price\nmince,5\nribeye,30\n")
  run_command("plan spec prices")
}

const refusal_of_line_4 = CommandResult {
  exit_code: 1,
  stderr: "spec:4: this comment reads as a cut or a piece, but the method on line 5 isn't "
    + "commented out with it\n",
}

test "a commented-out cut or piece is refused, however its amount is written" with scenarios {
  with_tool(() => {
    line = each("# rib: 5\tkg", "# rib: 5e0 kg", "# rib: 5\u{a0}kg", "# eye: 20\t%")
    expect plan_with_comment(line) == refusal_of_line_4
  })
}

const shank_as_steaks = CommandResult {
  stdout: """
    CUTTING INSTRUCTIONS      kg  per kg   value  margin

    shank                 10.000          300.00
      method steaks                               250.00 over mince
        ribeye            10.000   30.00  300.00
        labor                               0.00

    PRODUCTS              10.000          300.00
      ribeye              10.000   30.00  300.00

    WASTE                  0.000
    LABOR                                   0.00
    TOTAL                 10.000          300.00

    """,
}

test "a method can be commented out with a mark and a tab" with scenarios {
  with_tool(() => {
    expect plan_with_comment("#\t  method shin: labor 0\n#\t    shin: 100%") == shank_as_steaks
    expect plan_with_comment("#\trib: 5 kg") == refusal_of_line_4
  })
}

test "a note with a unit but no number is accepted" with scenarios {
  with_tool(() => {
    expect plan_with_comment(each("# units: kg", "# shares: % of the chilled weight"))
      == shank_as_steaks
    expect plan_with_comment("# rib: 5,5 kg") == refusal_of_line_4

    write_file(
      "spec",
      """
        shank: 10 kg
        # units: kg
          method mince: labor 0
            mince: 100%
        #\t  method shin: labor 0
        #\t    shin: 100%
          method steaks: labor 0
            ribeye: 100%
        """,
    )
    expect run_command("plan spec prices") == shank_as_steaks
  })
}

test "a file that can't be read, or a wrong command line, exits with 2" with scenarios {
  with_tool(() => {
    expect run_command("check x")
      == CommandResult { exit_code: 2, stderr: "cutplan: \"x\": no such file or folder\n" }
    expect run_command("check").exit_code == 2
    expect run_command("--help").stdout.contains("usage")
  })
}

test "plan prints the example's instructions" with scenarios {
  with_tool(() => {
    expect run_command("plan spec prices") == CommandResult { stdout: example_plan.utf8_lossy() }
  })
}

test "a missing price is reported once, and holds up only the cuts that need it" with scenarios {
  with_tool(() => {
    write_file(
      "spec",
      """
        rib: 2 kg
          method roast: labor 0
            roast: 100%
          method mince: labor 0
            Trim A: 100%
        shin: 1 kg
          method roast: labor 1
            roast: 100%
        neck: 3 kg
          method mince: labor 0
            trim a: 100%
        """,
    )
    write_file("prices", "product,price\nroast,10\ntrim A,\n")
    expect run_command("plan spec prices") == CommandResult {
      exit_code: 3,
      stderr: "spec:5: no price for \"Trim A\"\n",
      stdout: """
        CUTTING INSTRUCTIONS     kg  per kg  value  margin

        rib                   2.000                 NOT PLANNED: a price is missing

        shin                  1.000           9.00
          method roast                              only method
            roast             1.000   10.00  10.00
            labor                            -1.00

        neck                  3.000                 NOT PLANNED: a price is missing

        PRODUCTS              1.000          10.00
          roast               1.000   10.00  10.00

        WASTE                 0.000
        LABOR                                -1.00
        TOTAL                 1.000           9.00  INCOMPLETE: only the planned cuts

        """,
    }
  })
}

test "a tie is told apart from a lead that's too small to print" with scenarios {
  with_tool(() => {
    write_file("spec", "rib: 1 kg\n method a: labor 0\n  x: 100%\n method b: labor 0\n  y: 100%")
    write_file("prices", "product,price\nx,5\ny,5")
    expect run_command("plan spec prices").stdout.contains("  tied with b\n")
    write_file("prices", "product,price\nx,5\ny,5.0001")
    expect run_command("plan spec prices").stdout.contains("  less than 0.01 over a\n")
    write_file("prices", "product,price\nx,5\ny,5.01")
    expect run_command("plan spec prices").stdout.contains("  0.01 over a\n")
  })
}

test "a piece of 0% is charged its labor, and other price columns are ignored" with scenarios {
  with_tool(() => {
    write_file(
      "spec",
      """
        round: 10 kg
          method seamed: labor 0
            topside: 100%
            eye: 0%
              method steaks: labor 3
                eye steak: 100%
          method plain: labor 1
            topside: 100%
        """,
    )
    write_file("prices", "sku,product,price,note\n101,topside,9.80,fresh\n102,eye steak,14,\n")
    expect run_command("plan spec prices") == CommandResult {
      stdout: """
        CUTTING INSTRUCTIONS      kg  per kg  value  margin

        round                 10.000          97.00
          method plain                               2.00 over seamed
            topside           10.000    9.80  98.00
            labor                             -1.00

        PRODUCTS              10.000          98.00
          topside             10.000    9.80  98.00

        WASTE                  0.000
        LABOR                                 -1.00
        TOTAL                 10.000          97.00

        """,
    }
  })
}

test "no plan is printed from a file with a mistake in it" with scenarios {
  with_tool(() => {
    write_file("prices", "product,price\nx,5\nx,6")
    expect run_command("plan spec prices")
      == CommandResult { exit_code: 1, stderr: "prices:3: \"x\" is already on line 2\n" }
    write_file("spec", "rib: 1 kg")
    expect run_command("plan spec prices")
      == CommandResult { exit_code: 1, stderr: "spec:1: \"rib\" has no method under it\n" }
  })
}

test "with no cut planned, there's no total to mistake for zero" with scenarios {
  with_tool(() => {
    write_file("prices", "product,price")
    result = run_command("plan spec prices")
    expect result.exit_code == 3 and result.stderr.lines().size == 12
    expect not result.stdout.contains("TOTAL")
  })
}

// Bone-in is worth 51.00. Boneless is worth 52.00, or 50.00 with a fee of 0.50/kg for the bone.
fn plan_shank(bone_name: Str, price_rows: Str) -> CommandResult {
  write_file(
    "spec",
    """
      shank: 10 kg
        method boneless: labor 2
          shin: 60%
          {bone_name}: 40%
        method bone-in: labor 1
          osso buco: 100%
      """,
  )
  write_file("prices", "product,price\n{price_rows}")
  run_command("plan spec prices")
}

fn waste_complaint(line: Int, name: Str) -> Text {
  "prices:{line}: \"{name}\" is waste, which has no value; to price it, name it as a product in "
    + "both files\n"
}

test "a price for waste is refused, and not left out of the plan" with scenarios {
  with_tool(() => {
    expect plan_shank("waste bone", "shin,9\nosso buco,5.20\nwaste bone,-0.50\n")
      == CommandResult { exit_code: 1, stderr: waste_complaint(4, "waste bone") }
  })
}

test "a price for waste is refused even if no share has its name" with scenarios {
  with_tool(() => {
    expect plan_shank("waste bone", "waste,-0.10\nshin,9\n")
      == CommandResult { exit_code: 1, stderr: waste_complaint(2, "waste") }
    expect plan_shank("waste bone", "shin,nine\nosso buco,5.20\nWASTE  Fat,0.0001\n")
      == CommandResult {
        exit_code: 1,
        stderr: "prices:2: expected a price with up to 4 decimals, as in 12.50\n"
          + waste_complaint(4, "WASTE Fat"),
      }
  })
}

test "a disposal fee counts once the share is named as a product" with scenarios {
  with_tool(() => {
    expect plan_shank("bone", "shin,9\nosso buco,5.20\nbone,-0.50\n") == CommandResult {
      stdout: """
        CUTTING INSTRUCTIONS      kg  per kg  value  margin

        shank                 10.000          51.00
          method bone-in                             1.00 over boneless
            osso buco         10.000    5.20  52.00
            labor                             -1.00

        PRODUCTS              10.000          52.00
          osso buco           10.000    5.20  52.00

        WASTE                  0.000
        LABOR                                 -1.00
        TOTAL                 10.000          51.00

        """,
    }
  })
}

test "waste may be listed at 0 or with a blank price" with scenarios {
  with_tool(() => {
    rows = "shin,9\nosso buco,5.20\nwaste bone,0.00\nwaste fat,\nwastewater credit,1.25\n"
    expect plan_shank("waste bone", rows) == CommandResult {
      stdout: """
        CUTTING INSTRUCTIONS      kg  per kg  value  margin

        shank                 10.000          52.00
          method boneless                            1.00 over bone-in
            shin               6.000    9.00  54.00
            waste bone         4.000
            labor                             -2.00

        PRODUCTS               6.000          54.00
          shin                 6.000    9.00  54.00

        WASTE                  4.000
        LABOR                                 -2.00
        TOTAL                 10.000          52.00

        """,
    }
  })
}

// Names are built from these, so that some are waste and some only look like it.
const name_starts: List<Text> = ["waste", "WASTE", " wAsTe", "wa\u{17f}te", "trim waste", "bone"]
const name_ends: List<Text> = ["", " ", " bone", "\tfat", "\u{a0} fat", "d", "-bone", "water fee"]

// This doesn't say which names are waste, so it fails if the two files' readers disagree.
test "a share's price is either refused or counted" (units: i32) with scenarios {
  name = name_starts[each(0..name_starts.size)] + name_ends[each(0..name_ends.size)]
  with_tool(() => {
    write_file("spec", "shank: 100 kg\n method m: labor 0\n  {name.trim()}: 100%")
    write_file("prices", "product,price\n{name},{samples.decimal(units, 4)}")
    result = run_command("plan spec prices")
    if result.exit_code == 1 and units != 0 {
      expect result.stdout == "" and result.stderr.starts_with("prices:2: ")
    } else {
      total = samples.decimal(units, 2).with_commas()
      expect result.exit_code == 0 and result.stdout.ends_with(" {total}\n")
    }
  })
}
