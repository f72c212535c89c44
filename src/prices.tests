import ./complaints { complaints }

test "a spreadsheet's export is read by its column names" {
  prices = parse(
    "\u{feff}Code, Price,Product,,\r\n1, 12.5 ,\"Rib,  Rolled\",,\r\n,,,,\r\n2,4.1234,TRIM 80CL,,\r\n"
  )
  expect prices.size == 2
  expect prices.get(Name("rib, rolled").key) == 12.5 and prices.get("trim 80cl") == 4.1234
}

test "a blank price is no price, but zero and a disposal fee are prices" {
  prices = parse("product,price\nliver, \nfat,0\nbone,-0.05")
  expect prices.get("liver") is none
  expect prices.get("fat") == 0 and prices.get("bone") == -0.05
}

test "every bad row is reported" {
  expect complaints(parse, "product,price\nrib,\nRIB,3\n,4\nloin,n/a\nshin,1.00001\n") == [
    `3: "RIB" is already on line 2`,
    "4: the price has no product",
    "5: expected a price with up to 4 decimals, as in 12.50",
    "6: expected a price with up to 4 decimals, as in 12.50",
  ]
}

test "a decimal comma isn't taken for a smaller price" {
  expect complaints(parse, "product,price\nrib,12,50") == ["2: expected 2 cells, as in the header"]
  expect complaints(parse, "product,price\nrib,\"12,50\"")
    == ["2: expected a price with up to 4 decimals, as in 12.50"]
}

test "other columns are ignored, even if one holds what followed a decimal comma" {
  prices = parse("product,price,note\nrib,12,50\nwaste bone,-0,50")
  expect prices.get("rib") == 12 and prices.get("waste bone") == 0
}

test "a row with a cell missing is refused" {
  expect complaints(parse, "product,price\nrib 12.50") == ["2: expected 2 cells, as in the header"]
}

test "a file that isn't a price list is refused" {
  expect complaints(parse, each("", "rib,3"))
    == [`1: expected a header with one column named "product"`]
  expect complaints(parse, each("product,cost", "product,price,price"))
    == [`1: expected a header with one column named "price"`]
  expect complaints(parse, "product,price\n\"rib,3") == ["2: a quote isn't closed"]
}

test "a column's heading isn't a name, so a space in it counts" {
  expect complaints(parse, "product,pri ce")
    == [`1: expected a header with one column named "price"`]
  expect parse("product,pri ce,\u{a0}PRICE\nrib,1,2").get("rib") == 2
}

test "a note can't swallow the prices after a lone carriage return" {
  expect complaints(parse, "product,price,note\nrib,3,new\rloin,4,")
    == ["2: a CR isn't followed by an LF"]
}
