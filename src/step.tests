const to_cents = Rounding { way: :half_up, places: 2 }

fn answer(operation: Operation, written: [Str]) -> Text {
  number.text(carry_out(operation, written.map(each_one => number.read(each_one)), []))
}

test "arithmetic is exact" {
  expect answer(:add, ["0.1", "0.2", "1,000"]) == "1,000.3"
  expect answer(:subtract, ["5", "7.25"]) == "-2.25"
  expect answer(:subtract_or_zero, ["5", "7.25"]) == "0"
  expect answer(:multiply(none), ["1,234.56", "10.88%"]) == "134.320128"
  expect answer(:smallest, ["3", "2", "4"]) == "2"
  expect answer(:largest, ["3", "2", "4"]) == "4"
}

test "a product or a quotient is rounded once, from its exact value" {
  expect answer(:multiply(to_cents), ["1.005", "1"]) == "1.01"
  expect answer(:multiply(to_cents), ["0.00999999", "0.50000001"]) == "0"
  expect answer(:divide(to_cents), ["2", "3"]) == "0.67"
  expect answer(:divide(Rounding { way: :up, places: 0 }), ["1", "999,999,999,999"]) == "1"
}

test "pesos are rounded as in article 20 of the federal tax code" {
  to_pesos = Rounding { way: :half_down, places: 0 }
  expect answer(:round(to_pesos), ["10.50"]) == "10"
  expect answer(:round(to_pesos), ["10.51"]) == "11"
}

test "the largest amounts on both sides of zero still have an answer" {
  most = "999,999,999,999,999.99999999"
  expect answer(:add, ["999,999,999,999,999", "0.99999999"]) == most
  expect answer(:subtract, ["0", most]) == "-{most}"
  expect answer(:multiply(none), [most, "1"]) == most
  expect answer(:divide(to_cents), [most, most]) == "1"
  expect answer(:round(to_cents), [most]) fails Stop.too_large
}

test "a step with no answer says why" {
  huge = "999,999,999,999,999"
  expect answer(:divide(to_cents), ["1", "0"]) fails Stop.zero_divisor
  expect answer(:add, [huge, "1"]) fails Stop.too_large
  expect answer(:multiply(none), [huge, each("2", huge)]) fails Stop.too_large
  expect answer(:divide(to_cents), [huge, "0.00000001"]) fails Stop.too_large
}
