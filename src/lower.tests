import ./number
import ./syntax
import ./translate { translate }

fn sheet_of(statements: Str) -> Sheet {
  lower(translate(syntax.parse(`title "T" input a "A": money input b "B": money ` + statements)))
}

// What's written on each line for these values of a and b.
fn filled(statements: Str, a: Str, b: Str) -> Text {
  written = sheet_of(statements).fill([number.read(a), number.read(b)])
  written.map(value => number.text(value)).join(" ")
}

test "each step that a result needs gets one line" {
  formula = `result r "R" = round(max(a - b, 0) * 16%, cents) + max(a - b, 0)`
  expect filled(formula, "100.10", "50") == "100.1 50 50.1 8.02 58.12"
  expect filled(formula, "1", "50") == "1 50 0 0 0"
}

test "a zero divisor stops the reader at its line" {
  expect filled(`result r "R" = round(a / b, 2)`, "1", "0") fails sheet.Stopped {
    line: 2,
    reason: :zero_divisor,
  }
}
