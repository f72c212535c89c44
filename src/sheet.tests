import ./complaints { complaints }
import ./notation

const spec_text = """
  side: 100 kg
    method primals: labor 0
      rib #109: 100%
        method #2 chops: labor 0
          chop: 100%
  #7 box: 5 kg
    method whole: labor 0
      roast: 100%
  shin: 1 kg
    method whole: labor 0
      roast: 100%
  SHIN: 2 kg
    method sliced: labor 0
      roast: 100%
  """

fn parse_sheet(text: Str) -> Sheet {
  cuts = notation.parse(spec_text) catch _ { panic("the specification is right") }
  parse(text, cuts)
}

fn lots_of(text: Str) -> List<Lot> { parse_sheet(text).lots }

fn limits_of(text: Str) -> List<Text> {
  limits = parse_sheet("{text}\nlot side: 1").limits
  limits.map((_, limit) => "{limit.piece.text}|{limit.method.text}|{limit.allowed}")
}

const bad_line = `expected a line like "lot side: 120" or "limit rib: tomahawk: 19"`
const bad_count = `expected a count from 1 to 1,000,000 in plain digits, as in "lot side: 120"`
const bad_weight = `expected a weight above 0, to the gram, as in "lot side: 40 x 142.5 kg"`

const bad_allowance =
  `expected a count from 0 to 1,000,000 in plain digits, as in "limit rib: tomahawk: 19"`

test "a lot has its own weight, or else the specification's" {
  expect lots_of("lot #7 box: 1000000\nlot side: 40 x 142.5 kg\nLOT  Side :007X0.001KG") == [
    Lot { cut: 1, count: 1_000_000, weight: 5 },
    Lot { cut: 0, count: 40, weight: 142.5 },
    Lot { cut: 0, count: 7, weight: 0.001 },
  ]
}

test "comments, blank lines, indents, CR LF and a byte-order mark are skipped" {
  expect lots_of("\u{feff}# lot side: 9\r\n\t\r\n \tlot side: 2 # was: 3 x 4 kg\r\n")
    == [Lot { cut: 0, count: 2, weight: 100 }]
}

test "a limit names a method at any depth, under any cut, and keeps its spelling" {
  expect limits_of("Limit Shin: sliced: 0\nlimit RIB  #109 : #2 Chops:1000000 # was: 5")
    == ["Shin|sliced|0", "RIB #109|#2 Chops|1000000"]
}

test "a count is plain digits, within its range" {
  count = each("", "-1", "+1", "1.0", "1,000", "1_000", "1 0", "1e3", "1000001", "9".repeat(30))
  expect complaints(parse_sheet, "lot side: {count}\nlimit side: primals: {count}")
    == ["1: {bad_count}", "2: {bad_allowance}"]
  expect complaints(parse_sheet, "lot side: 0") == ["1: {bad_count}"]
}

test "a bad weight doesn't fall back on the specification's" {
  weight = each("", "5", "0 kg", "-5 kg", "1.0001 kg", "5 lb", "2 x 5 kg", "# 5 kg")
  expect complaints(parse_sheet, "lot side: 2 x {weight}") == ["1: {bad_weight}"]
}

test "all of a sheet's mistakes are listed together, by line" {
  expect complaints(parse_sheet, """
    lot rib #109: 0
    lot shin: 1
    lots side: 1
    #7 box: 1
    limit side: #2 chops: 1
    limit side: primals
    limit Side: PRIMALS: 1
    # note\rlot side: 1
    """)
    == [
      "1: {bad_count}",
      "1: no large cut is named \"rib #109\"",
      "2: more than one large cut is named \"shin\"",
      "3: {bad_line}",
      "4: {bad_line}",
      "5: no piece or large cut named \"side\" has a method \"#2 chops\"",
      "6: {bad_allowance}",
      "7: \"Side: PRIMALS\" already has a limit on line 6",
      "8: end each line with LF or CR LF",
    ]
}

test "a keyword isn't a name, so only its case may vary" {
  line = each("LİMİT side: primals: 1", "limitside: primals: 1", "l ot side: 1")
  expect complaints(parse_sheet, "lot side: 1\n{line}") == ["2: {bad_line}"]
}

test "a sheet needs a lot" {
  expect complaints(parse_sheet, each("", "# lot side: 1", "limit side: primals: 1"))
    == ["1: there are no lots"]
  expect complaints(parse_sheet, "\nside: 1") == ["1: there are no lots", "2: {bad_line}"]
}
