test "numbers are read as people in Mexico write them" {
  expect read("1,234.50") == 123_450_000_000
  expect read("1234.5") == read("1,234.50")
  expect read("1.92%") == read("0.0192")
  expect read("0.00000001") == 1
  expect text(read("999,999,999,999,999.99999999")) == "999,999,999,999,999.99999999"
}

test "anything that could be misread is refused" {
  written = each("", "1,5", "0,125", "1.234,50", "1234,567", "1,", ".5", "5.", "-5", "1e3", "5%%")
  expect read(written) fails :malformed
  expect read(each("0.000000001", "0.0000001%")) fails :too_precise
  expect read("1,000,000,000,000,000") fails :too_large
}

test "writing pads the decimals, and never drops one" {
  expect text(read("1500")) == "1,500"
  expect text(read("1500"), 2) == "1,500.00"
  expect text(read("0.0192"), 2) == "0.0192"
  expect text(-read("0.5"), 2) == "-0.50"
}

test "what's written reads back" (number: Number, places: Places) {
  expect read(text(number.abs(), places)) == number.abs()
}

test "each way of rounding, around a tie and on both sides of zero" {
  sign = each(1, -1)
  for (tenths, expected) in [
    (20, [2, 2, 2, 2]),
    (24, [2, 2, 2, 3]),
    (25, [3, 2, 2, 3]),
    (26, [3, 3, 2, 3]),
  ] {
    for at, way in Way.all {
      expect divide(sign * tenths, 10, way) == sign * expected[at]
      expect divide(tenths, sign * 10, way) == sign * expected[at]
    }
  }
}
