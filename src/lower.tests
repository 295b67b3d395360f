import ./helpers { Template, follow, sheet_of }
import ./number
import ./step

const ab = Template { opening: `title "T" input a "A": money input b "B": money ` }

test "each step that a result needs gets one line" {
  formula = `result r "R" = round(max(a - b, 0) * 16%, cents) + max(a - b, 0)`
  expect ab.filled(formula, "100.10 50") == "100.1 50 50.1 8.02 58.12"
  expect ab.filled(formula, "1 50") == "1 50 0 0 0"
}

test "every divisor divides, and every amount of a min or a max counts" {
  expect ab.filled(`result r "R" = round(a / 12 / b, cents)`, "6,000 4").ends_with(" 125")
  expect ab.filled(`result r "R" = min(a, b * 1,000, 100)`, "6,000 4").ends_with(" 100")
  expect ab.filled(`result r "R" = max(b - a, 0, 50)`, "6,000 4").ends_with(" 50")
}

test "a marginal bracket includes the tax of all the brackets below it" {
  formula =
    `brackets t "T" from 0: 2% from 1,000: 10% from 5,000: 20% result r "R" = round(t(a + b), 2)`
  expect ab.filled(formula, "6,000 0").ends_with(" 620")
}

test "an input with more decimals than a rounding keeps is rounded" {
  text = `title "T" input f "F": decimals 4 result r "R" = round(f, cents)`
  expect follow(sheet_of(text), "1.0172")[1] == number.read("1.02")
}

test "a zero divisor stops the reader at its line" {
  expect ab.filled(`result r "R" = round(a / b, 2)`, "1 0") fails sheet.Stopped {
    line: 2,
    reason: :zero_divisor,
  }
}

// In these, a question's line has 1 for yes and 0 for no.
test "a branch that isn't taken is skipped, so a condition can protect a division" {
  formula = `result r "R" = if b > 0 then round((a + 1) / b, 2) else 0`
  expect ab.filled(formula, "5 4") == "5 4 1 6 1.5"
  expect ab.filled(formula, "5 0") == "5 0 0 _ 0"
}

test "every branch of a chain ends on the same line" {
  formula = `result r "R" = if a > 9 then a * 2 + 1 else if b > 9 then 7 else a + b`
  expect ab.filled(formula, "10 0") == "10 0 1 20 21 _ 21"
  expect ab.filled(formula, "1 10") == "1 10 0 _ _ 1 7"
  expect ab.filled(formula, "1 2") == "1 2 0 _ _ 0 3"
}

test "a step that two conditions share goes ahead of both" {
  formula = `result r "R" = (if a > 9 then (a + b) * 2 else 0) + (if b > 9 then (a + b) * 3 else 0)`
  expect ab.filled(formula, "1 10") == "1 10 11 0 0 1 33 33"
}

test "but a division that they share stays behind each of them" {
  formula = """
    let share = round(a / b, 2)
    result r "R" = (if b > 0 then share else 0) + (if b > 1 then share else 0)
    """
  expect ab.filled(formula, "6 0") == "6 0 0 0 0 0 0"
  expect ab.filled(formula, "6 2") == "6 2 1 3 1 3 6"
}

test "a shared division that its own condition protects goes ahead, and is worked out once" {
  formula = """
    let share = if b > 0 then round(a / b, 2) else 0
    result r "R" = (if a > 1 then share else 0) + (if a > 2 then share else 0)
    """
  expect ab.sheet(formula).lines.count(line => line.step.operation is :divide(_)) == 1
  expect ab.filled(formula, "6 2") == "6 2 1 3 1 3 1 3 6"
  expect ab.filled(formula, "6 0") == "6 0 0 0 1 0 1 0 0"
}

test "a quotient that's needed whichever way the reader goes is worked out once" {
  var formula = "let x0 = round(a / b, 2)"
  for n in 1..=12 {
    formula += " let x{n} = if a > {n} then max(x{n - 1} - 10, 0) else x{n - 1}"
  }

  formula += ` result r "R" = x12`

  // There are two inputs and the quotient, and then a question and a subtraction for each relief.
  expect ab.sheet(formula).lines.size == 3 + 2 * 12
  expect ab.filled(formula, "3,000 20").ends_with(" 30")
}

test "the parts after the one that settles a condition are skipped if they may divide by zero" {
  range = `let x = round(a / b, 2) result r "R" = b > 0 and x > 1 and x < 5`
  expect ab.filled(range, "6 0") == "6 0 0 _ _ 0"
  expect ab.filled(range, "6 2") == "6 2 1 3 1 1"

  either = `let high = round(a / b, 2) > 1 result r "R" = if not (b = 0 or high) then a * 2 else 7`
  expect ab.filled(either, "6 0") == "6 0 1 _ 1 1 7"
  expect ab.filled(either, "6 6") == "6 6 0 1 0 0 12"
}

test "a condition whose later parts can't divide by zero is one line, and has no jump" {
  (word, operation) = each(("and", step.Operation.all_yes), ("or", step.Operation.any_yes))
  later = each("b * 2", "round(a / 12, 2)", "round(a / (1 + b), 2)", "guarded")
  sheet = ab.sheet("""
    let guarded = if b > 0 then round(a / b, 2) else 0
    result g "G" = guarded
    result r "R" = round(b / a, 2) > 1 {word} a > 2 {word} {later} > 3
    """)
  expect sheet.lines.last()?.step.operation == operation
  expect sheet.lines.count(line => line.jump is not none) == 1  // That one is `guarded`'s.
}

test "any one of many parts can settle a condition" {
  (word, symbol, settled) = each(("and", "!=", "0"), ("or", "=", "1"))
  parts = List.filled_by(300, n => "b {symbol} {n} {word} round(a / (b - {n}), 2) {symbol} 0")
  sheet = ab.sheet(`result r "R" = ` + parts.join(" {word} "))
  for b in 0..300 {
    written = follow(sheet, "1,000 {b}")
    expect written[sheet.results[0]] == number.read(settled)
  }
}

test "a branch doesn't ask its own question again" {
  formula = `result r "R" = if a > b then (if a > b then a * 2 else 5) else 0`
  expect ab.filled(formula, "3 1") == "3 1 1 6"
}

test "an amount on a row's edge belongs to that row, and one below them all to the first" {
  formula = `chart c "C" from 0.01: 1 from 100: 2 result r "R" = c(a - b)`
  expect ab.filled(formula, "100 0") == "100 0 100 2"
  expect ab.filled(formula, "100 0.01") == "100 0.01 99.99 1"
  expect ab.filled(formula, "0 5") == "0 5 -5 1"
}

test "a sheet that nobody could use is refused" {
  var doubling = "let x0 = round(a / b, 2)", nested = "let x0 = a + b"
  for n in 1..=300 {
    doubling += " let x{n} = (if a > {n} then x{n - 1} else 0) + (if b < {n} then x{n - 1} else 0)"
    nested += " let x{n} = if a > {n} then x{n - 1} else 0"
    if n == 20 {
      expect ab.sheet(doubling + ` result r "R" = x20`) fails TooBig.too_long
    }
  }

  expect ab.sheet(nested + ` result r "R" = x300`) fails TooBig.too_deep
}

// The figures are for a count n that has this range, and then for each item.
fn items(range: Str) -> Template {
  Template { opening: `title "T" input n "N": whole ` + range + ` each n "Item" ` }
}

test "each item has its inputs, its work and its additions, and a No fills in every sum" {
  body = `let y = x * 2 input x "X": whole end result r "R" = sum(y) - sum(x)`
  expect items("to 3").filled(body, "3 5 6 7") == "3 1 5 10 1 6 12 22 11 1 7 14 36 18 18"
  expect items("to 3").filled(body, "2 5 6 7") == "2 1 5 10 1 6 12 22 11 0 _ _ 22 11 11"
  expect items("to 3").filled(body, "1 5 6 7") == "1 1 5 10 0 _ _ _ _ _ _ _ 10 5 5"
  expect items("to 3").filled(body, "0 5 6 7") == "0 0 _ _ _ _ _ _ _ _ _ _ 0 0 0"
}

test "no line asks for an item that everybody has" {
  body = `input x "X": whole end result r "R" = sum(x)`
  expect items("from 2 to 3").filled(body, "2 5 6 7") == "2 5 6 11 0 _ 11"
  expect items("from 3 to 3").filled(body, "3 5 6 7") == "3 5 6 11 7 18"
}

test "the sum of one item at most has a line of its own" {
  body = `input x "X": whole end result r "R" = sum(x)`
  expect items("to 1").filled(body, "0 5") == "0 0 _ 0"
  expect items("to 1").filled(body, "1 5") == "1 1 5 5"
  expect items("from 1 to 1").filled(body, "1 5") == "1 5 5"
}

test "a fixed amount is added up for the taxpayer, as far as it fits" {
  body = `let x = 400 end result r "R" = sum(x)`
  expect items("to 3").filled(body, "2") == "2 1 1 0 800"
  expect items("to 3").filled(body, "3") == "3 1 1 1 1,200"

  huge = body.replace("400", "400,000,000,000,000")
  expect items("to 3").filled(huge, "2") == "2 1 1 0 800,000,000,000,000"
  expect items("to 3").filled(huge, "3") fails sheet.Stopped { line: 4, reason: :too_large }
}

test "a sum that only one branch needs is still worked out, for just the items that there are" {
  body = `input x "X": whole let y = round(6 / x, 0) end result r "R" = if n > 5 then sum(y) else 7`
  expect items("to 2").filled(body, "1 2 0") == "1 1 2 3 0 _ _ 3 0 7"
  expect items("to 2").filled(body, "2 2 0") fails sheet.Stopped { line: 6, reason: :zero_divisor }
}
