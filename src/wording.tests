import ./helpers { Template, sheet_of }

const ab = Template {
  opening: `title "T" input a "A": money input b "B": whole from 1 to 31 result r "R" = `,
}

fn last_line(language: Language, expression: Str) -> Text {
  sheet = ab.sheet(expression)
  Voice(language).instruction(sheet, sheet.lines.size - 1)
}

test "a list tells lines from fixed numbers" {
  expect last_line(:english, "min(b, a)") == "Enter the smaller of lines 1 and 2."
  expect last_line(:english, "max(6, a, b)")
    == "Enter the largest of line 1, line 2 and the number 6."
  expect last_line(:spanish, "min(b, a)") == "Compare las líneas 1 y 2. Anote la cantidad menor."
  expect last_line(:spanish, "max(6, a, b)")
    == "Compare la línea 1, la línea 2 y el número 6. Anote la cantidad mayor."
  expect last_line(:spanish, "a + b + a") == "Sume las líneas 1, 1 y 2."
}

test "a subtraction says what to do below zero" {
  expect last_line(:english, "a - b")
    == "Subtract line 2 from line 1. If the answer is below zero, write it with a minus sign (-)."
  expect last_line(:spanish, "max(a - b, 0)")
    == "A la línea 1 réstele la línea 2. Si da menos de cero, anote 0."
  expect Voice(:english).advice(ab.sheet("a - b"))[1].contains("+/- key")
  expect Voice(:english).advice(ab.sheet("a + b")).size == 1
}

test "a subtraction that plainly can't go below zero has no warning" {
  safe = each(
    "a - min(a, b)",
    "max(a, b) - b",
    "if a > b then a - b else 0",
    "if a >= b then 0 else b - a",
  )
  expect not last_line(:english, safe).contains("below zero")
  expect Voice(:english).advice(ab.sheet(safe)).all(advice => not advice.contains("minus"))
}

test "one that only looks safe keeps its warning" {
  unsafe = each(
    "min(a, b) - a",
    "b - max(a, b)",
    "if a > b then b - a else 0",
    "if a != b then a - b else 0",
  )
  expect last_line(:english, unsafe).ends_with("write it with a minus sign (-).")
}

test "rounding is spelled out" {
  expect last_line(:english, "a * b") == "Multiply line 1 by line 2. Don't round."
  expect last_line(:english, "round_down(a + b, pesos)") == "Take line 3. Drop the decimals."
  expect last_line(:spanish, "round_up(a * b * 10%, 1)")
    == "Multiplique la línea 1 por la línea 3. Redondee siempre hacia arriba a 1 decimal."
}

test "a division warns of zero unless the divisor can't be" {
  expect last_line(:english, "round(a / b, cents)")
    == "Divide line 1 by line 2. Round to 2 decimals (exactly half goes up)."
  expect last_line(:english, "round(b / a, 4)")
    .ends_with("If line 1 is zero, stop and ask for help.")
}

test "only a figure, a fixed number or a sum that's above zero goes without that warning" {
  for (divisor, warns) in [
    (`input d "D": money from 0.01`, false),
    (`input d "D": money from 0 to 5`, true),
    (`let d "D" = 30.4`, false),
    (`let d "D" = 0`, true),
    (`input c "C": whole from 1 let d = c - 1`, true),
    (`input c "C": whole from 1 let d "D" = c`, false),
    (`let d = 1 + a`, false),
    (`let d = a + a + 0`, true),
    (`let d = 1 + (0 - a)`, true),
    (`let less "L" = 0 - a let d = 1 + less`, true),
    (`let d = 1 + a * 2`, true),
  ] {
    text = `title "T" input a "A": money ` + divisor + ` result r "R" = round(a / d, 2)`
    sheet = sheet_of(text)
    expect Voice(:english).instruction(sheet, sheet.lines.size - 1).contains("is zero") == warns
  }
}

test "an input gives its range" {
  expect Voice(:spanish).instruction(ab.sheet("a + b"), 1) == "Anote un número entero, de 1 a 31."
}

// What an input's line says, whether it's outside a group or in one.
fn asks_for(language: Language, entry: Str) -> Text {
  sheet = sheet_of("""
    title "T" input x "X": {entry} input n "N": whole from 1 to 1
    each n "Item" input y "Y": {entry} end
    result r "R" = round(x + sum(y), 0)
    """)
  instruction = Voice(language).instruction(sheet, 0)
  expect Voice(language).instruction(sheet, 2) == instruction
  instruction
}

test "just the inputs whose decimals and range suit a rate say how to write a percentage" {
  (language, advice) = each(
    (Language.english, ". If it's a percentage, write it as a decimal: 16% is 0.16."),
    (Language.spanish, ". Si es un porcentaje, anótelo como decimal: 16% es 0.16."),
  )

  // Each range has the fewest decimals that it can be declared with.
  for (range, fewest, suits_a_rate) in [
    ("", 0, true),
    ("from 0 to 1", 0, true),
    ("to 100%", 0, true),
    ("to 0.1", 1, true),
    ("from 0.99", 2, true),
    ("from 99.999999% to 1", 8, true),
    ("from 1", 0, false),
    ("from 100% to 1", 0, false),
    ("from 2 to 3", 0, false),
    ("to 100", 0, false),
    ("from 0.5 to 1.01", 2, false),
    ("to 1.00000001", 8, false),
  ] {
    for places in fewest..=8 {
      instruction = asks_for(language, "decimals {places} {range}")
      expect instruction.has('%') == (suits_a_rate and places >= 2)
      expect instruction.ends_with(advice) == instruction.has('%')
    }

    if fewest <= 2 { expect not asks_for(language, "money {range}").has('%') }
    if fewest == 0 { expect not asks_for(language, "whole {range}").has('%') }
  }
}

test "only money is asked for as an amount" {
  expect asks_for(:english, "money") == "Enter the amount."
  expect asks_for(:spanish, "money") == "Anote la cantidad."
  expect asks_for(:english, each("whole", "decimals 0")) == "Enter a whole number."
  for places in 1..=8 {
    entry = "decimals {places}"
    expect asks_for(:english, entry).starts_with("Enter the number with up to {places} decimal")
    expect asks_for(:spanish, entry).starts_with("Anote el número con hasta {places} decimal")
  }
}

test "a condition is a question, and then a choice" {
  expect last_line(:english, "a + b >= 1,000") == "Is line 3 more than or equal to 1,000?"
  expect last_line(:spanish, "a > 1 or b < 2") == "¿Marcó Sí en al menos una de las líneas 3 y 4?"
  expect last_line(:english, "if a > b then a else 0")
    == "If you marked Yes on line 3, copy line 1. If you marked No, enter 0."
}

fn all_directions(language: Language, expression: Str) -> List<Text> {
  sheet = ab.sheet(expression)
  var directions = List<Text>()
  for at, line in sheet.lines {
    if line.jump is some(jump) {
      directions.append(Voice(language).directions(sheet, at, jump))
    }
  }

  directions
}

test "a jump says what to write, and where to go on" {
  expect all_directions(:english, "if a > 9 then a * 2 else if b > 9 then a else a + b") == [
    "Yes: Go to line 4.",
    "No: Go to line 5.",
    "Copy this amount onto line 6. You have finished.",
    "Yes: Copy line 1 onto line 6. You have finished.",
    "No: Go to line 6.",
  ]
}

test "a condition that's settled early is marked, and not entered as a number" {
  expect all_directions(:english, "a > 0 and round(b / a, 2) > 1")
    == ["Yes: Go to line 4.", "No: Mark No on line 5. You have finished."]
  expect all_directions(:spanish, "if a = 0 or round(b / a, 2) > 1 then 5 else 0")
    == ["Sí: Marque Sí en la línea 5. Pase a la línea 6.", "No: Pase a la línea 4."]

  high = "round(b / a, 2) > 1"
  expect last_line(:english, "{high} and {high}")
    == "If you marked Yes on line 4, copy the answer from line 4. If you marked No, mark No."
  expect last_line(:spanish, "b > 1 or (b > 1 and {high})") == "Marque Sí."
}

test "one direction says what to write on each sum's line" {
  sheet = sheet_of("""
    title "T" input n "N": whole to 2
    each n "Item" input x "X": money input y "Y": money end
    result r "R" = sum(x) + sum(y)
    """)
  for (language, at, direction) in [
    (Language.english, 1, "No: Enter 0 on line 8. Enter 0 on line 9. Go to line 10."),
    (Language.english, 4, "No: Copy line 3 onto line 8. Copy line 4 onto line 9. Go to line 10."),
    (Language.spanish, 1, "No: Anote 0 en la línea 8. Anote 0 en la línea 9. Pase a la línea 10."),
  ] {
    jump = sheet.lines[at].jump else panic("that's an item's question")
    expect Voice(language).directions(sheet, at, jump)[1] == direction
  }
}
