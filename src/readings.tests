fn in_tenths(grams: i128) -> Text { Reading(grams, :tenths).text() }

fn split_in_tenths(parts: [i128]) -> List<Text> {
  Reading(parts.sum(), :tenths).split(parts).map(part => part.text())
}

test "a weight by itself is shown to the nearest tenth" {
  expect in_tenths(6797) == "6.8"
  expect in_tenths(16_720) == "16.7"
  expect in_tenths(49) == "0.0"
  expect in_tenths(50) == "0.1"
  expect in_tenths(250) == "0.3"
  expect in_tenths(999_950) == "1,000.0"
  expect in_tenths(i128(Int.max_value()) * 1_000_000) == "9,223,372,036,854,775,807,000.0"
}

test "spare tenths go to the parts that lost most, and then to the earlier ones" {
  expect split_in_tenths([3333, 3334, 3333]) == ["3.3", "3.4", "3.3"]
  expect split_in_tenths([1250, 1250, 1250, 1250]) == ["1.3", "1.3", "1.2", "1.2"]
  expect split_in_tenths([60, 60, 80]) == ["0.1", "0.0", "0.1"]
  expect split_in_tenths([0, 500, 30, 30]) == ["0.0", "0.5", "0.1", "0.0"]
}

test "a part's own parts add up to what's shown for it, and not to its nearest tenth" {
  thirds = Reading(10_000, :tenths).split([3334, 3333, 3333])
  expect thirds[0].split([3300, 33, 1]).map(part => part.text()) == ["3.3", "0.1", "0.0"]
}

test "to the gram, every weight is shown as it is" {
  parts = Reading(1_234_550, :grams).split([50, 0, 1_234_500])
  expect parts.map(part => part.text()) == ["0.050", "0.000", "1,234.500"]
}
