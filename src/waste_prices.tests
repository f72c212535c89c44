// A plan values waste at nothing, so these test that a price for it is refused and never ignored.
import server/scenarios { CommandResult }
import ./amounts { Rate }
import ./complaints { complaints }
import ./machine { cutplan, with_heading }
import ./names { Name }
import ./prices
import ./samples

fn waste_complaint(line: Int, name: Str) -> Text {
  "{line}: \"{name}\" is waste, which has no value; to price it, name it as a product in both files"
}

test "a name is waste by its first word, in any case" {
  price = each("-0.50", "0.0001", "12")
  expect complaints(prices.parse, "product,price\nwaste,{price}\n WASTE \u{a0}Fat,{price}")
    == [waste_complaint(2, "waste"), waste_complaint(3, "WASTE Fat")]
  name = each("wastewater credit", "waste-bone", "bone waste", "trim waste")
  expect prices.parse("product,price\n{name},{price}").get(Name(name).key) == Rate.read(price)
}

test "a waste row that's repeated or unreadable gets only that message" {
  rows = "waste,1\nWaste,2\nwaste fat,0\nwaste fat,3\nwaste bone,n/a\nwaste skin,0.00001"
  expect complaints(prices.parse, "product,price\n{rows}") == [
    waste_complaint(2, "waste"),
    `3: "Waste" is already on line 2`,
    `5: "waste fat" is already on line 4`,
    "6: expected a price with up to 4 decimals, as in 12.50",
    "7: expected a price with up to 4 decimals, as in 12.50",
  ]
}

// Bone-in is worth 51.00. Boneless is worth 52.00, or 50.00 with a fee of 0.50/kg for the bone.
fn plan_shank(bone_name: Str, price_rows: Str) -> CommandResult {
  spec_text = """
    shank: 10 kg
      method boneless: labor 2
        shin: 60%
        {bone_name}: 40%
      method bone-in: labor 1
        osso buco: 100%
    """
  cutplan("plan spec prices", spec_text, with_heading(price_rows))
}

test "a price for waste is refused, and not left out of the plan" with scenarios {
  expect plan_shank("waste bone", "shin,9\nosso buco,5.20\nwaste bone,-0.50\n")
    == CommandResult { exit_code: 1, stderr: "prices:{waste_complaint(4, "waste bone")}\n" }
}

test "a price for waste is refused even if no share has its name" with scenarios {
  expect plan_shank("waste bone", "waste,-0.10\nshin,9\n")
    == CommandResult { exit_code: 1, stderr: "prices:{waste_complaint(2, "waste")}\n" }
  expect plan_shank("waste bone", "shin,nine\nosso buco,5.20\nWASTE  Fat,0.0001\n")
    == CommandResult {
      exit_code: 1,
      stderr: "prices:2: expected a price with up to 4 decimals, as in 12.50\n"
        + "prices:{waste_complaint(4, "WASTE Fat")}\n",
    }
}

test "a price for waste is refused, however its name is spelled" with scenarios {
  spec_text = "shank: 10 kg\n  method mince: labor 0\n    mince: 70%\n    waste bone: 30%\n"
  prices_text = with_heading("mince,5\nwaſte bone,1\n")
  expect cutplan("plan spec prices", spec_text, prices_text)
    == CommandResult { exit_code: 1, stderr: "prices:{waste_complaint(3, "waſte bone")}\n" }
}

test "a disposal fee counts once the share is named as a product" with scenarios {
  expect plan_shank("bone", "shin,9\nosso buco,5.20\nbone,-0.50\n") == CommandResult {
    stdout: """
      CUTTING INSTRUCTIONS      kg  per kg  value  margin

      shank                 10.000          51.00
        method bone-in                             1.00 over boneless
          osso buco         10.000    5.20  52.00
          labor                             -1.00

      PRODUCTS              10.000          52.00
        osso buco           10.000    5.20  52.00

      WASTE                  0.000
      LABOR                                 -1.00
      TOTAL                 10.000          51.00

      """,
  }
}

test "waste may be listed at 0 or with a blank price" with scenarios {
  rows = "shin,9\nosso buco,5.20\nwaste bone,0.00\nwaste fat,\nwastewater credit,1.25\n"
  expect plan_shank("waste bone", rows) == CommandResult {
    stdout: """
      CUTTING INSTRUCTIONS      kg  per kg  value  margin

      shank                 10.000          52.00
        method boneless                            1.00 over bone-in
          shin               6.000    9.00  54.00
          waste bone         4.000
          labor                             -2.00

      PRODUCTS               6.000          54.00
        shin                 6.000    9.00  54.00

      WASTE                  4.000
      LABOR                                 -2.00
      TOTAL                 10.000          52.00

      """,
  }
}

// Names are built from these, so that some are waste and some only look like it.
const name_starts: List<Text> = ["waste", "WASTE", " wAsTe", "wa\u{17f}te", "trim waste", "bone"]
const name_ends: List<Text> = ["", " ", " bone", "\tfat", "\u{a0} fat", "d", "-bone", "water fee"]

// This doesn't say which names are waste, so it fails if the two files' readers disagree.
test "a share's price is either refused or counted" (units: i32) with scenarios {
  name = name_starts[each(0..name_starts.size)] + name_ends[each(0..name_ends.size)]
  spec_text = "shank: 100 kg\n method m: labor 0\n  {name.trim()}: 100%"
  prices_text = "product,price\n{name},{samples.decimal(units, 4)}"
  result = cutplan("plan spec prices", spec_text, prices_text)
  if result.exit_code == 1 and units != 0 {
    expect result.stdout == "" and result.stderr.starts_with("prices:2: ")
  } else {
    total = samples.decimal(units, 2).with_commas()
    expect result.exit_code == 0 and result.stdout.ends_with(" {total}\n")
  }
}
