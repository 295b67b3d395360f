import ./helpers { Template, formula_of }

const ab = Template { opening: `title "T" input a "A": money input b "B": money ` }

// The steps that follow the inputs a and b, which are #0 and #1.
fn steps(statements: Str) -> List<Text> {
  formula_of(ab.text(statements)).nodes[2..].map(node => {
    operands = node.step.operands.map(operand => match operand {
      :fixed(value) => number.text(value)
      :earlier(at) => "#{at}"
    })

    name = "{node.step.operation}".trim_prefix(":").cut('(').0
    kind = if node.kind is :amount(places) { "{places}" } else { "?" }
    "{name} {operands.join(" ")} ({kind})"
  })
}

fn steps_of(expression: Str) -> List<Text> { steps(`result r "R" = ` + expression) }

test "the same work is done once, in whichever order it's written" {
  expect steps_of("min(a + b, 10) + (b + a)")
    == ["add #0 #1 (2)", "smallest #2 10 (2)", "add #2 #3 (2)"]
}

test "a sum has one subtraction, and fixed numbers are worked out" {
  expect steps_of("a - b - 2 * 50") == ["add #1 100 (2)", "subtract #0 #2 (2)"]
  expect steps_of("max(0, a - b)").last() == "subtract_or_zero #0 #1 (2)"
}

test "division comes last, and only the last step rounds" {
  expect steps_of("round((a / 30.4) * b, cents)") == ["multiply #0 #1 (4)", "divide #2 30.4 (2)"]
  expect steps_of("round(2 * a * 8% * b, 3)") == ["multiply #0 #1 (4)", "multiply #2 0.16 (3)"]
  expect steps_of("round(0.1234567 * a * b, 2)")
    == ["multiply #0 #1 (4)", "multiply #2 0.1234567 (2)"]
  expect steps_of("round(a + b, cents)") == ["add #0 #1 (2)"]
}

test "a product is only multiplied in the order written if regrouping needs too many decimals" {
  expect steps_of("round(a * 1.042 * 1.125%, 2) + b")[0] == "multiply #0 0.0117225 (2)"
  in_turn = each("a * 1.0423 * 1.125%", "1.0423 * a * 1.125%", "a * (1.0423 * 1.125%)")
  expect steps_of("round({in_turn}, 2) + b")[..2]
    == ["multiply #0 1.0423 (6)", "multiply #2 0.01125 (2)"]
}

test "a product's parentheses are kept if nothing else fits" {
  expect steps_of("round(a * 1.04235 * (b * 1.125%), 2)")
    == ["multiply #0 1.04235 (7)", "multiply #1 0.01125 (7)", "multiply #2 #3 (2)"]
  expect ab.complaint(`let x = round(a * 1.0423 * b * 1.0423 * 1.125%, 2)`).contains("8 decimals")
}

test "fixed numbers at the start of a product need just their own product's decimals" {
  expect steps_of("round(1.0424 * 1.125% * a, 2) + b")[0] == "multiply #0 0.011727 (2)"
  expect ab.complaint(`let x = round(1.0423 * 1.125% * a, 2)`).contains("8 decimals")
}

test "a second label for a value gets a line of its own" {
  expect steps(`let s "S" = a + b result r "R" = s`) == ["add #0 #1 (2)", "repeat #2 (2)"]
}

test "rounding reaches into a condition's branches, and `not` swaps them" {
  expect steps_of("round(if not b = 0 then a / b else 1.005, cents)")
    == ["compare #1 0 (?)", "opposite #2 (?)", "divide #0 #1 (2)", "choose #2 1.01 #4 (2)"]
}

test "brackets are looked up, and rounded as early as gives the same answer" {
  tariff = `brackets t "T" from 0.01: 0 + 1.92% from 746.05: 14.32 + 6.4% `
  expect steps(tariff + `result r "R" = round(t(a + b), cents)`)[1..] == [
    "look_up #2 (2)",
    "subtract_or_zero #2 #3 (2)",
    "look_up #2 (4)",
    "multiply #4 #5 (2)",
    "look_up #2 (2)",
    "add #6 #7 (2)",
  ]
  expect steps(tariff + `result r "R" = round(t(a + b), pesos)`).last() == "round #8 (0)"
}

test "a chart has to cover every amount once" {
  expect ab.complaint(`chart c "C" from 5: 1`) == "the first row has to be from 0 or from 0.01"
  expect ab.complaint(`chart c "C" from 0: 1 from 9: 2 from ` + each("8: 3", "9: 3"))
    .contains("start above")
  expect ab.complaint(`brackets c "C" from 0: 1% from 9: 2 + 3%`).contains("or in none")
  expect ab.complaint(`chart c "C" from 0: 1 let x = c`).contains("needs an amount")
  expect ab.complaint(`chart c "C" from 0: 1 let x = c(a, b)`) == "`c` takes one amount"
  expect ab.complaint(`let x = a(b)`) == "`a` isn't a chart"
}

test "amounts and questions don't mix" {
  expect ab.complaint(`let x = (a > b) + 1`) == "expected an amount, but this is a yes or a no"
  expect ab.complaint(`let x = if a then 1 else 2`)
    == "expected a yes or a no, but this is an amount"
}

test "rounding is never guessed" {
  expect ab.complaint(`result r "R" = a * 16% + b`).contains("fractions of a cent")
  expect ab.complaint(`result r "R" = round(a / 3 + b, cents)`).contains("rounded at once")
  expect ab.complaint(`result r "R" = round(a / (b / 3), cents)`).contains("rounded at once")
  expect ab.complaint(`result r "R" = round(a * 0.1234567 + b, 2)`).contains("more than 8 decimals")
  expect ab.complaint(`result r "R" = round(a + b)`).contains("takes an amount, and then")
  expect ab.complaint(`result r "R" = round(a + b, 0.01)`).contains("expected cents, pesos")
}

test "other mistakes" {
  expect ab.complaint("") == "the formula has no result"
  expect ab.complaint(`result r "R" = a`) == "`b` is never used"
  expect ab.complaint(`result r "R" = r + 1`) == "`r` isn't defined above"
  expect ab.complaint(`let a = 1`) == "the name `a` is already taken"
  expect ab.complaint(`let max = 1`) == "the name `max` is already taken"
  expect ab.complaint(`let x = sqrt(a)`) == "`sqrt` isn't defined above"
  expect ab.complaint(`let x = min(100,200)`) == "`min` takes two amounts or more"
  expect ab.complaint(`let x = round(a / (2 - 2), 2)`) == "this divides by zero"
  expect ab.complaint(`let x = 999,999,999 * 999,999,999`) == "this comes to more than 15 digits"
}

const group = ` input n "N": whole to 3 each n "Item" input x "X": money let q = x > a end `

test "a count is a whole input outside any group, whose `to` is from 1 to 60" {
  rest = ` each c "C" input y "Y": money end result r "R" = a + b + sum(y)`
  for range in ["to 1", "from 60 to 60", "to 300%"] {
    expect ab.complaint(`input c "C": whole ` + range + rest) == "no mistake"
  }

  expect ab.complaint(rest + ` input c "Declared below": whole to 2`) == "no mistake"
  for kind in ["whole", "whole to 0", "whole to 61", "money to 3", "decimals 0 to 3", "yes_no"] {
    expect ab.complaint(`input c "C": ` + kind + rest).starts_with("a count has to be")
  }

  other = each(
    "",
    "let c = 3",
    `input n "N": whole to 3 let c = n`,
    `chart c "C" from 0: 1`,
    `input n "N": whole to 3 each n "N" input c "C": whole to 3 end`,
  )
  expect ab.complaint(other + rest).starts_with("a count has to be")
}

test "`sum` only takes the name of an amount in a group that has ended" {
  message = "`sum` takes the name of an amount in a group that has ended"
  expect ab.complaint(
    group + "let s = sum({each("a", "n", "q", "z", "5", "x + 1", "x, x", "sum(x)")})"
  ) == message
  expect ab.complaint("let s = sum(x)" + group) == message
  expect ab.complaint(group.replace("x > a", "round(sum(x), 0)")) == message
}

test "a group's name that's used bare outside it is refused, wherever that is" {
  text = each(group + "let s = x", "let s = x" + group, group + `each n "Again" let s = x end`)
  expect ab.complaint(text) == "outside its group, `x` can only be used below `end`, as sum(x)"
  expect ab.complaint(group.replace("x > a", "q")) == "`q` isn't defined above"
}

test "a group's names are unique across the formula, and have to be used" {
  other = each("let x = 1", `input x "X": money`, `each n "Again" let x = 1 end`)
  expect ab.complaint(each(group + other, other + group)) == "the name `x` is already taken"
  expect ab.complaint(group + `result r "R" = b + sum(x)`) == "`q` is never used"
}
