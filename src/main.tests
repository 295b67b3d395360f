// These tests run the real main on a simulated machine: what it prints, the figures that it takes,
// and how it fails. Those in command/ use the same helpers, with a file for each other subject.
import server/scenarios { CommandResult, run_command, start_command }

// Runs the command on a new machine, whose file `f` has the formula.
pub fn run_on(formula: [u8], arguments: Str) -> CommandResult {
  var outcome: CommandResult? = none
  scenarios.run(main, autostart: false, files: [("f", formula)], () => {
    outcome = run_command(arguments)
  })

  outcome else panic("the command has run")
}

pub fn refusal(message: Str) -> CommandResult {
  CommandResult { exit_code: 1, stderr: "worksheet: {message}\n" }
}

// The amounts on the result lines of a completed copy.
pub fn results(formula: [u8], figures: Str) -> List<Text> {
  page = run_on(formula, "fill f {figures}").stdout
  blocks = page.split_text("\n\n").filter(block => block.contains("RESULT"))
  blocks.map(block => copy (block.cut('[').1 else "").cut(']').0.trim())
}

const bonus = """
  title "Year-end bonus"
  language english
  input bonus "Bonus received": money
  input days "Days worked": whole from 1 to 365
  let exempt "Exempt part" = min(bonus, round(3,394.20 * days / 365, cents))
  result taxed "Taxed part" = bonus - exempt
  """

test "a completed copy" with scenarios {
  expect run_on(bonus, "fill f bonus=9,000 days=200").stdout == """
    Year-end bonus
    ==============================================================================
    Fill in the lines in order. Round only where a line says to.
    Use a calculator that shows at least 12 digits.

    1. Bonus received
       Enter the amount.  . . . . . . . . . . . . . . . . .  1. [       9,000.00 ]

    2. Days worked
       Enter a whole number, from 1 to 365. . . . . . . . .  2. [            200 ]

    3. Multiply line 2 by 3,394.20. Don't round.  . . . . .  3. [     678,840.00 ]

    4. Divide line 3 by 365. Round to 2 decimals (exactly
       half goes up). . . . . . . . . . . . . . . . . . . .  4. [       1,859.84 ]

    5. Exempt part
       Enter the smaller of lines 1 and 4.  . . . . . . . .  5. [       1,859.84 ]

    6. RESULT: Taxed part
       Subtract line 5 from line 1. . . . . . . . . . . . .  6. [       7,140.16 ]

    """
}

test "the completed copy differs from the blank sheet only inside the boxes" with scenarios {
  blank = run_on(bonus, "blank f").stdout
  completed = run_on(bonus, "fill f days=1 bonus=0").stdout
  expect blank.count("[________________]") == 6
  expect blank.lines().map(row => row.cut('[').0) == completed.lines().map(row => row.cut('[').0)
}

test "a Spanish sheet names the lines to compare, and then says which to enter" with scenarios {
  formula = """
    title "Deducción con tope"
    input gastos "Gastos": money
    input minimo "Deducción mínima": money
    let topado = min(gastos, 5,000)
    result deduccion "Deducción" = max(topado,minimo)
    """
  expect run_on(formula, "fill f gastos=7,200.50 minimo=1,200").stdout == """
    Deducción con tope
    ==============================================================================
    Llene las líneas en orden. Redondee solo donde se indique.

    1. Gastos
       Anote la cantidad. . . . . . . . . . . . . . . . . .  1. [       7,200.50 ]

    2. Deducción mínima
       Anote la cantidad. . . . . . . . . . . . . . . . . .  2. [       1,200.00 ]

    3. Compare la línea 1 y el número 5,000. Anote la
       cantidad menor.  . . . . . . . . . . . . . . . . . .  3. [       5,000.00 ]

    4. RESULTADO: Deducción
       Compare las líneas 2 y 3. Anote la cantidad mayor. .  4. [       5,000.00 ]

    """
}

test "a question is answered by marking Yes or No" with scenarios {
  formula = `title "T" input q "¿Q?": yes_no result r "R" = if q then 8 else 16`
  expect run_on(formula, "blank f").stdout.contains("1. [ ( ) Sí  ( ) No ]")
  expect run_on(formula, "fill f q={each("yes", "Sí", "si")}").stdout.contains("(X) Sí  ( ) No")
  expect run_on(formula, "fill f q=no").stdout.ends_with(" 16 ]\n")
  expect run_on(formula, "fill f q=1") == refusal("q: expected yes, sí or no")
}

test "wrong figures are refused, and nothing is printed" with scenarios {
  expect run_on(bonus, "fill f") == refusal("no value for bonus, days")
  expect run_on(bonus, "fill f 9") == refusal("expected NAME=VALUE, but got `9`")
  expect run_on(bonus, "fill f pay=1") == refusal("the formula has no input called `pay`")
  expect run_on(bonus, "fill f days=1 days=2") == refusal("`days` is given twice")
  expect run_on(bonus, "fill f bonus=1 days=0") == refusal("days: expected 1 or more")
  expect run_on(bonus, "fill f bonus=1 days=366") == refusal("days: expected 365 or less")
  expect run_on(bonus, "fill f bonus=1.005 days=1") == refusal("bonus: expected at most 2 decimals")
  expect run_on(bonus, "fill f bonus=-1 days=1") == refusal("bonus: an input can't be negative")
  expect run_on(bonus, "fill f bonus=1,5 days=1")
    == refusal("bonus: expected a number such as 1,234.50 or 16%")
}

test "figures that have no result name the line" with scenarios {
  formula = `title "T" input a "A": money result r "R" = round(a * a / a, 2)`
  expect run_on(formula, "fill f a=0") == refusal("with these figures, line 3 divides by zero")
  expect run_on(formula, "fill f a=100,000,000")
    == refusal("with these figures, line 2 comes to more than 15 digits")
}

test "15 digits are written in full, and more only stop a reader who comes to them" with scenarios {
  formula = `title "T" input a "A": whole input q "Q": yes_no result r "R" = if q then a + 1 else a`
  most = "999,999,999,999,999"
  expect run_on(formula, "fill f a=999,999,999,999,998 q=yes").stdout.ends_with("[{most} ]\n")
  expect run_on(formula, "fill f a={most} q=no").stdout.ends_with("[{most} ]\n")
  expect run_on(formula, "fill f a={most} q=yes")
    == refusal("with these figures, line 3 comes to more than 15 digits")
}

test "a product that's far below zero is refused like any other that's too long" with scenarios {
  inputs = `input a "A": decimals 8 input b "B": decimals 8`
  formula = `title "T" ` + inputs + ` result r "R" = round((0 - a) * b, cents)`

  // In hundred-millionths these are 2^63 and 2^64, so the product is the least that an i128
  // holds.
  expect run_on(formula, "fill f a=92,233,720,368.54775808 b=184,467,440,737.09551616")
    == refusal("with these figures, line 4 comes to more than 15 digits")
}

test "a mistake is placed by line and column, whichever editor saved the file" with scenarios {
  formula = "\u{feff}title \"T\"\r\ninput an\u{303}o \"A\": whole\r\nresult r \"R\" = año + mes\r\n"
  expect run_on(formula, "blank f") == refusal("f:3:22: `mes` isn't defined above")
}

test "a comment ends with its line in a file whose lines end with CR alone" with scenarios {
  formula = "title \"T\"\rinput a \"A\": money\rresult r \"R\" = a  # the pay\r  - 100\r"
  expect run_on(formula, "fill f a=500").stdout.ends_with(" 400.00 ]\n")
}

test "a call in which two numbers may have run together is refused" with scenarios {
  formula = """
    title "Cap"
    language english
    input a "Costs": money
    result r "Deduction" = min(a,100,200)
    """
  expect run_on(formula, "blank f") == refusal(
    "f:4:29: put a space after each comma between amounts, since a number here has a comma too"
  )
  expect results(formula.replace(",", ", "), "a=500") == ["100.00"]
}

test "other exit codes" with scenarios {
  expect run_on(bonus, "blank x")
    == CommandResult { exit_code: 2, stderr: "worksheet: \"x\": no such file or folder\n" }
  expect run_on(bonus, "print f").exit_code == 2
  expect run_on(bonus, "--help").stdout.contains("usage")

  scenarios.run(main, autostart: false, files: [("f", bonus)], () => {
    process = start_command("blank f")
    process.close_output()
    expect process.wait_for_exit(1m) == 141
  })
}
