// These tests run the real main on a simulated machine.
import server/scenarios { CommandResult, run_command, start_command }

const bonus = """
  title "Year-end bonus"
  language english
  input bonus "Bonus received": money
  input days "Days worked": whole from 1 to 365
  let exempt "Exempt part" = min(bonus, round(3,394.20 * days / 365, cents))
  result taxed "Taxed part" = bonus - exempt
  """

// Runs the command on a new machine, whose file `f` has the formula.
fn run_on(formula: [u8], arguments: Str) -> CommandResult {
  var outcome: CommandResult? = none
  scenarios.run(main, autostart: false, files: [("f", formula)], () => {
    outcome = run_command(arguments)
  })

  outcome else panic("the command has run")
}

fn refusal(message: Str) -> CommandResult {
  CommandResult { exit_code: 1, stderr: "worksheet: {message}\n" }
}

test "a completed copy" with scenarios {
  expect run_on(bonus, "fill f bonus=9,000 days=200").stdout == """
    Year-end bonus
    ==============================================================================
    Fill in the lines in order. Round only where a line says to.
    Use a calculator that shows at least 12 digits.

    1. Bonus received
       Enter the amount.  . . . . . . . . . . . . . . . . .  1. [       9,000.00 ]

    2. Days worked
       Enter a whole number, from 1 to 365. . . . . . . . .  2. [            200 ]

    3. Multiply line 2 by 3,394.20. Don't round.  . . . . .  3. [     678,840.00 ]

    4. Divide line 3 by 365. Round to 2 decimals (exactly
       half goes up). . . . . . . . . . . . . . . . . . . .  4. [       1,859.84 ]

    5. Exempt part
       Enter the smaller of lines 1 and 4.  . . . . . . . .  5. [       1,859.84 ]

    6. RESULT: Taxed part
       Subtract line 5 from line 1. . . . . . . . . . . . .  6. [       7,140.16 ]

    """
}

test "the completed copy differs from the blank sheet only inside the boxes" with scenarios {
  blank = run_on(bonus, "blank f").stdout
  completed = run_on(bonus, "fill f days=1 bonus=0").stdout
  expect blank.count("[________________]") == 6
  expect blank.lines().map(row => row.cut('[').0) == completed.lines().map(row => row.cut('[').0)
}

test "wrong figures are refused, and nothing is printed" with scenarios {
  expect run_on(bonus, "fill f") == refusal("no value for bonus, days")
  expect run_on(bonus, "fill f 9") == refusal("expected NAME=VALUE, but got `9`")
  expect run_on(bonus, "fill f pay=1") == refusal("the formula has no input called `pay`")
  expect run_on(bonus, "fill f days=1 days=2") == refusal("`days` is given twice")
  expect run_on(bonus, "fill f bonus=1 days=0") == refusal("days: expected 1 or more")
  expect run_on(bonus, "fill f bonus=1 days=366") == refusal("days: expected 365 or less")
  expect run_on(bonus, "fill f bonus=1.005 days=1") == refusal("bonus: expected at most 2 decimals")
  expect run_on(bonus, "fill f bonus=-1 days=1") == refusal("bonus: an input can't be negative")
  expect run_on(bonus, "fill f bonus=1,5 days=1")
    == refusal("bonus: expected a number such as 1,234.50 or 16%")
}

test "a question is answered by marking Yes or No" with scenarios {
  formula = `title "T" input q "¿Q?": yes_no result r "R" = if q then 8 else 16`
  expect run_on(formula, "blank f").stdout.contains("1. [ ( ) Sí  ( ) No ]")
  expect run_on(formula, "fill f q={each("yes", "Sí", "si")}").stdout.contains("(X) Sí  ( ) No")
  expect run_on(formula, "fill f q=no").stdout.ends_with(" 16 ]\n")
  expect run_on(formula, "fill f q=1") == refusal("q: expected yes, sí or no")
}

test "brackets that state only their rates get a chart with the fixed amounts" with scenarios {
  formula = """
    title "T" language english input pay "Pay": money
    brackets scale "Scale" from 0: 0% from 1,000: 10% from 5,000.50: 21.36%
    result tax "Tax" = round(scale(pay), cents)
    """
  completed = run_on(formula, "fill f pay=6,000").stdout
  expect completed.contains(" 613.54 ]")
  expect completed.ends_with("""
    Chart 1. Scale
    +------------+---------------+-------------+--------+--------------+
    |   At least | But less than | Lower limit |   Rate | Fixed amount |
    +------------+---------------+-------------+--------+--------------+
    | no minimum |      1,000.00 |        0.00 | 0.0000 |         0.00 |
    |   1,000.00 |      5,000.50 |    1,000.00 | 0.1000 |         0.00 |
    |   5,000.50 |    no maximum |    5,000.50 | 0.2136 |       400.05 |
    +------------+---------------+-------------+--------+--------------+

    """)
}

test "figures that have no result name the line" with scenarios {
  formula = `title "T" input a "A": money result r "R" = round(a * a / a, 2)`
  expect run_on(formula, "fill f a=0") == refusal("with these figures, line 3 divides by zero")
  expect run_on(formula, "fill f a=100,000,000")
    == refusal("with these figures, line 2 comes to more than 15 digits")
}

test "15 digits are written in full, and more only stop a reader who comes to them" with scenarios {
  formula = `title "T" input a "A": whole input q "Q": yes_no result r "R" = if q then a + 1 else a`
  most = "999,999,999,999,999"
  expect run_on(formula, "fill f a=999,999,999,999,998 q=yes").stdout.ends_with("[{most} ]\n")
  expect run_on(formula, "fill f a={most} q=no").stdout.ends_with("[{most} ]\n")
  expect run_on(formula, "fill f a={most} q=yes")
    == refusal("with these figures, line 3 comes to more than 15 digits")
}

test "a product that's far below zero is refused like any other that's too long" with scenarios {
  inputs = `input a "A": decimals 8 input b "B": decimals 8`
  formula = `title "T" ` + inputs + ` result r "R" = round((0 - a) * b, cents)`

  // In hundred-millionths these are 2^63 and 2^64, so the product is the least that an i128
  // holds.
  expect run_on(formula, "fill f a=92,233,720,368.54775808 b=184,467,440,737.09551616")
    == refusal("with these figures, line 4 comes to more than 15 digits")
}

test "a mistake is placed by line and column, whichever editor saved the file" with scenarios {
  formula = "\u{feff}title \"T\"\r\ninput an\u{303}o \"A\": whole\r\nresult r \"R\" = año + mes\r\n"
  expect run_on(formula, "blank f") == refusal("f:3:22: `mes` isn't defined above")
}

test "a comment ends with its line in a file whose lines end with CR alone" with scenarios {
  formula = "title \"T\"\rinput a \"A\": money\rresult r \"R\" = a  # the pay\r  - 100\r"
  expect run_on(formula, "fill f a=500").stdout.ends_with(" 400.00 ]\n")
}

test "other exit codes" with scenarios {
  expect run_on(bonus, "blank x")
    == CommandResult { exit_code: 2, stderr: "worksheet: \"x\": no such file or folder\n" }
  expect run_on(bonus, "print f").exit_code == 2
  expect run_on(bonus, "--help").stdout.contains("usage")

  scenarios.run(main, autostart: false, files: [("f", bonus)], () => {
    process = start_command("blank f")
    process.close_output()
    expect process.wait_for_exit(1m) == 141
  })
}

// The amounts on the result lines of a completed copy.
fn results(formula: [u8], figures: Str) -> List<Text> {
  page = run_on(formula, "fill f {figures}").stdout
  blocks = page.split_text("\n\n").filter(block => block.contains("RESULT"))
  blocks.map(block => copy (block.cut('[').1 else "").cut(']').0.trim())
}

const wages: [u8] = embed "../examples/sueldos.formula"
const resico: [u8] = embed "../examples/resico.formula"
const rent: [u8] = embed "../examples/rent.formula"

test "the examples give what was worked out by hand" with scenarios {
  // 1,640.18 + 21.36% of (19,105.80 - 15,487.72), less 1,000
  expect results(wages, "sueldo=15,000 aguinaldo=7,500 retenido=1,000") == ["1,413.00", "0.00"]

  // 371.83 + 10.88% of (8,000 - 6,332.06) is 553.30, less a subsidy of 474.64
  expect results(wages, "sueldo=8,000 aguinaldo=0 retenido=100") == ["0.00", "21.34"]
  expect results(wages, "sueldo=0 aguinaldo=0 retenido=0") == ["0.00", "0.00"]

  // 1% of 10,050 is 100.50, which goes down. Late, it's 101.71 and a surcharge of 4.49.
  expect results(resico, "ingresos=10,050 retenido=0 meses=0 inflacion=1") == ["100"]
  expect results(resico, "ingresos=10,050 retenido=0 meses=3 inflacion=1.012") == ["106"]

  // 10% of (11,700 - 5,000), and 1,500 + 21.36% of 5,000
  expect results(rent, "rent=18,000 costs=0 flat=yes") == ["670.00"]
  expect results(rent, "rent=30,000 costs=5,000 flat=no") == ["2,568.00"]
}

test "a file gives the same sheet or mistake however its lines end" with scenarios {
  ending = each("\r\n", "\r", "\u{2028}", "\u{2029}")
  formula = each(wages, resico, rent).utf8_lossy().replace("\n", " # a comment\n")
  for (text, exit_code) in [(formula, 0), (formula + "oops", 1)] {
    expected = run_on(text, "blank f")
    expect expected.exit_code == exit_code
    expect run_on(text.replace("\n", ending), "blank f") == expected
  }
}

test "a bracket whose % is missing or misplaced is refused" with scenarios {
  formula = """
    title "ISR"
    input base "Base": money
    brackets tarifa "Tarifa"
      from 0.01: 0 + 1.92%
      from 746.05: 14.32 + 6.40%
    result isr "ISR" = round(tarifa(base), cents)
    """
  expect results(formula, "base=1,000") == ["30.57"]

  missing = formula.replace("6.40%", "6.40")
  expect run_on(missing, "fill f base=1,000")
    == refusal("f:5:24: a bracket's rate needs a % after it, as in 6.40%")

  misplaced = formula.replace("0 + 1.92%", "1.92% + 0")
  expect run_on(misplaced, "blank f")
    == refusal("f:4:14: the % belongs on the rate, after the fixed amount, as in 14.32 + 6.40%")
}

test "a call in which two numbers may have run together is refused" with scenarios {
  formula = """
    title "Cap"
    language english
    input a "Costs": money
    result r "Deduction" = min(a,100,200)
    """
  expect run_on(formula, "blank f") == refusal(
    "f:4:29: put a space after each comma between amounts, since a number here has a comma too"
  )
  expect results(formula.replace(",", ", "), "a=500") == ["100.00"]
}

const daily_pay = """
  title "Daily pay"
  language english
  input pay "Pay": money
  input days "Days": whole
  result bonus "Bonus" = if days > 0 and round(pay / days, cents) > 500 then 100 else 0
  """

test "a percentage is refused for an amount" with scenarios {
  expect run_on(daily_pay, "fill f pay=50% days=10") == refusal("pay: expected a number with no %")
  expect run_on(daily_pay, "fill f pay=50 days=1,000%")
    == refusal("days: expected a number with no %")
}

test "just the inputs that are declared with `decimals` take a percentage" with scenarios {
  kind = each("money", "whole", "decimals 0", "decimals 2", "decimals 8")
  formula =
    `title "T" input x "X": ` + kind + each("", " from 1 to 5") + ` result r "R" = round(x, 0)`
  plain = run_on(formula, "fill f x=2")
  expect plain.exit_code == 0
  expect run_on(formula, "fill f x=200%")
    == if kind.starts_with("decimals") { plain } else { refusal("x: expected a number with no %") }
}

test "a Spanish sheet names the lines to compare, and then says which to enter" with scenarios {
  formula = """
    title "Deducción con tope"
    input gastos "Gastos": money
    input minimo "Deducción mínima": money
    let topado = min(gastos, 5,000)
    result deduccion "Deducción" = max(topado,minimo)
    """
  expect run_on(formula, "fill f gastos=7,200.50 minimo=1,200").stdout == """
    Deducción con tope
    ==============================================================================
    Llene las líneas en orden. Redondee solo donde se indique.

    1. Gastos
       Anote la cantidad. . . . . . . . . . . . . . . . . .  1. [       7,200.50 ]

    2. Deducción mínima
       Anote la cantidad. . . . . . . . . . . . . . . . . .  2. [       1,200.00 ]

    3. Compare la línea 1 y el número 5,000. Anote la
       cantidad menor.  . . . . . . . . . . . . . . . . . .  3. [       5,000.00 ]

    4. RESULTADO: Deducción
       Compare las líneas 2 y 3. Anote la cantidad mayor. .  4. [       5,000.00 ]

    """
}

test "taking VAT out of a price has no warning of zero" with scenarios {
  formula = """
    title "Price without VAT"
    language english
    input total "Total paid": money
    input rate "VAT rate": decimals 4
    result price "Price" = round(total / (1 + rate), cents)
    """
  expect run_on(formula, "fill f total=1,000 rate=16%").stdout == """
    Price without VAT
    ==============================================================================
    Fill in the lines in order. Round only where a line says to.
    Use a calculator that shows at least 12 digits.

    1. Total paid
       Enter the amount.  . . . . . . . . . . . . . . . . .  1. [       1,000.00 ]

    2. VAT rate
       Enter the number with up to 4 decimals. If it's a
       percentage, write it as a decimal: 16% is 0.16.  . .  2. [           0.16 ]

    3. Add line 2 and the number 1. . . . . . . . . . . . .  3. [           1.16 ]

    4. RESULT: Price
       Divide line 1 by line 3. Round to 2 decimals
       (exactly half goes up).  . . . . . . . . . . . . . .  4. [         862.07 ]

    """
}

test "a part of a condition protects a later division, and not an earlier one" with scenarios {
  expect results(daily_pay, "pay=1,000 days=0") == ["0"]
  expect results(daily_pay, "pay=1,000 days=1") == ["100"]
  expect results(daily_pay, "pay=1,000 days=2") == ["0"]

  swapped = daily_pay.replace("days > 0 and ", "").replace(" then", " and days > 0 then")
  expect run_on(swapped, "fill f pay=1,000 days=0")
    == refusal("with these figures, line 3 divides by zero")
}

const tuition = """
  title "Tuition"
  language english
  input income "Income": money
  input children "Children in school": whole to 3
  each children "Child"
    input paid "Tuition paid": money
    let allowed "Deductible" = min(paid, 12,900)
  end
  let deduction "Deduction" = sum(allowed)
  result base "Taxable income" = max(income - deduction, 0)
  """

test "a completed copy leaves the other items' lines blank" with scenarios {
  completed = run_on(tuition, "fill f income=200,000 paid.2=8,400.50 paid.1=15,000 children=2")
  expect completed.exit_code == 0
  expect completed.stdout == """
    Tuition
    ==============================================================================
    Fill in the lines in order. Round only where a line says to.
    The arrows (>) say how to go on. Leave the lines that you skip blank.

     1. Income
        Enter the amount.  . . . . . . . . . . . . . . . .   1. [     200,000.00 ]

     2. Children in school
        Enter a whole number, from 0 to 3. . . . . . . . .   2. [              2 ]

     3. Is line 2 more than 0? . . . . . . . . . . . . . .   3. [ (X) Yes ( ) No ]
        > Yes: Go to line 4.
        > No: Enter 0 on line 13. Go to line 14.

     4. Child 1: Tuition paid
        Enter the amount.  . . . . . . . . . . . . . . . .   4. [      15,000.00 ]

     5. Child 1: Deductible
        Enter the smaller of line 4 and the number 12,900.   5. [      12,900.00 ]

     6. Is line 2 more than 1? . . . . . . . . . . . . . .   6. [ (X) Yes ( ) No ]
        > Yes: Go to line 7.
        > No: Copy line 5 onto line 13. Go to line 14.

     7. Child 2: Tuition paid
        Enter the amount.  . . . . . . . . . . . . . . . .   7. [       8,400.50 ]

     8. Child 2: Deductible
        Enter the smaller of line 7 and the number 12,900.   8. [       8,400.50 ]

     9. Add lines 5 and 8. . . . . . . . . . . . . . . . .   9. [      21,300.50 ]

    10. Is line 2 more than 2? . . . . . . . . . . . . . .  10. [ ( ) Yes (X) No ]
        > Yes: Go to line 11.
        > No: Copy line 9 onto line 13. Go to line 14.

    11. Child 3: Tuition paid
        Enter the amount.  . . . . . . . . . . . . . . . .  11. [________________]

    12. Child 3: Deductible
        Enter the smaller of line 11 and the number
        12,900.  . . . . . . . . . . . . . . . . . . . . .  12. [________________]

    13. Deduction
        Add lines 9 and 12.  . . . . . . . . . . . . . . .  13. [      21,300.50 ]

    14. RESULT: Taxable income
        Subtract line 13 from line 1. If the answer is
        below zero, enter 0. . . . . . . . . . . . . . . .  14. [     178,699.50 ]

    """
}

test "a sheet can end with a group, whose first item everybody has" with scenarios {
  formula = """
    title "Retenciones"
    input tasa "Tasa de retención": decimals 4
    input recibos "Recibos emitidos": whole from 1 to 2
    each recibos "Recibo"
      input importe "Importe": money
      let retencion = round(importe * tasa, cents)
    end
    result total "Total retenido" = sum(retencion)
    """
  completed = run_on(formula, "fill f tasa=10% recibos=1 importe.1=1,234.55")
  expect completed.exit_code == 0
  expect completed.stdout == """
    Retenciones
    ==============================================================================
    Llene las líneas en orden. Redondee solo donde se indique.
    Use una calculadora que muestre al menos 12 dígitos.
    Las flechas (>) indican cómo seguir. Deje en blanco las líneas que salte.

    1. Tasa de retención
       Anote el número con hasta 4 decimales. Si es un
       porcentaje, anótelo como decimal: 16% es 0.16. . . .  1. [           0.10 ]

    2. Recibos emitidos
       Anote un número entero, de 1 a 2.  . . . . . . . . .  2. [              1 ]

    3. Recibo 1: Importe
       Anote la cantidad. . . . . . . . . . . . . . . . . .  3. [       1,234.55 ]

    4. Multiplique la línea 1 por la línea 3. Redondee a 2
       decimales (justo a la mitad, hacia arriba).  . . . .  4. [         123.46 ]

    5. ¿Es la línea 2 mayor que 1?  . . . . . . . . . . . .  5. [ ( ) Sí  (X) No ]
       > Sí: Pase a la línea 6.
       > No: Copie la línea 4 en la línea 8. Ya terminó.

    6. Recibo 2: Importe
       Anote la cantidad. . . . . . . . . . . . . . . . . .  6. [________________]

    7. Multiplique la línea 1 por la línea 6. Redondee a 2
       decimales (justo a la mitad, hacia arriba).  . . . .  7. [________________]

    8. RESULTADO: Total retenido
       Sume las líneas 4 y 7. . . . . . . . . . . . . . . .  8. [         123.46 ]

    """
}

test "the figures have to be for just the items that the count gives" with scenarios {
  for (figures, message) in [
    ("children=2 paid.1=15,000", "no value for paid.2"),
    ("children=3 paid.2=1", "no value for paid.1, paid.3"),
    ("paid.1=1", "no value for children"),
    ("children=4 paid.1=1", "children: expected 3 or less"),
    ("children=1 paid.1=15,000 paid.2=0", "`paid.2` is for an item beyond the count"),
    ("children=0 paid.1=0", "`paid.1` is for an item beyond the count"),
    ("children=1 paid.1=1 paid.4=1", "`paid.4` needs an item's number from 1 to 3, as in paid.1"),
    ("children=1 paid.0=1", "`paid.0` needs an item's number from 1 to 3, as in paid.1"),
    ("children=1 paid.01=1", "`paid.01` needs an item's number from 1 to 3, as in paid.1"),
    ("children=1 paid=1", "`paid` needs an item's number from 1 to 3, as in paid.1"),
    ("children.1=1", "the formula has no input called `children.1`"),
    ("children=1 paid.1=1 paid.1=1", "`paid.1` is given twice"),
    ("children=2 paid.1=1 paid.2=5%", "paid.2: expected a number with no %"),
  ] {
    expect run_on(tuition, "fill f income=200,000 {figures}") == refusal(message)
  }
}

test "a mistake in or about a group is placed by line and column" with scenarios {
  bare = tuition.replace("sum(allowed)", "allowed")
  expect run_on(bare, "blank f")
    == refusal("f:9:29: outside its group, `allowed` can only be used below `end`, as sum(allowed)")

  too_many = tuition.replace("to 3", "to 61")
  expect run_on(too_many, "blank f") == refusal(
    "f:5:6: a count has to be a `whole` input outside any group, with a `to` from 1 to 60"
  )
}

test "only an item that the taxpayer has can stop them" with scenarios {
  formula = """
    title "Employers"
    language english
    input employers "Employers this year": whole to 3
    each employers "Employer"
      input pay "Pay": money from 1
      input days "Days worked": whole to 366
      input withheld "Tax withheld": money
      let daily "Daily pay" = round(pay / days, cents)
    end
    result wage "Combined daily pay" = sum(daily)
    result credit "Total withheld" = sum(withheld)
    """
  first = "pay.1=90,000 days.1=300 withheld.1=6,000"
  expect results(formula, "employers=1 {first}") == ["6,000.00", "300.00"]
  expect run_on(formula, "fill f employers=2 {first} pay.2=500 days.2=0 withheld.2=0")
    == refusal("with these figures, line 11 divides by zero")
  expect run_on(formula, "fill f employers=2 {first} pay.2=0 days.2=1 withheld.2=0")
    == refusal("pay.2: expected 1 or more")
}

test "`each`, `end` and `sum` can be names" with scenarios {
  formula = """
    title "Old names"
    language english
    input each "Price of each": money
    input end "Count at the end": whole
    let sum = each * end
    result total "Total" = sum + 5
    """
  completed = run_on(formula, "fill f each=2.50 end=4")
  expect completed.exit_code == 0
  expect completed.stdout == """
    Old names
    ==============================================================================
    Fill in the lines in order. Round only where a line says to.
    Use a calculator that shows at least 12 digits.

    1. Price of each
       Enter the amount.  . . . . . . . . . . . . . . . . .  1. [           2.50 ]

    2. Count at the end
       Enter a whole number.  . . . . . . . . . . . . . . .  2. [              4 ]

    3. Multiply line 1 by line 2. Don't round.  . . . . . .  3. [          10.00 ]

    4. RESULT: Total
       Add line 3 and the number 5. . . . . . . . . . . . .  4. [          15.00 ]

    """
}

test "a chart that's named `sum` takes any amount but a name in a group that has ended"
    with scenarios {
  formula = """
    title "T" input n "N": whole to 2 chart sum "S" from 0: 100 from 2: 500
    each n "Item" input x "X": whole let y = sum(x) end
    result r "R" = round(sum(y), cents) + round(sum(n), cents) + sum(x)
    """
  expect results(formula, "n=2 x.1=1 x.2=3") == ["1,104"]
}

const annual: [u8] = embed "../examples/anual.formula"

test "the annual return gives what was worked out by hand" with scenarios {
  first = "sueldo.1=180,000 exento.1=5,000 retenido.1=18,000"
  second = "sueldo.2=60,000 exento.2=0 retenido.2=3,500"
  children = "hijos=2 nivel.1=2 colegiatura.1=15,000 nivel.2=3 colegiatura.2=8,400.50"

  // 14,194.54 + 17.92% of (175,000 - 155,229.81) is 17,737.36
  expect results(annual, "patrones=1 {first} hijos=0") == ["0.00", "262.64"]

  // 19,682.13 + 21.36% of (235,000 - 12,900 - 8,400.50 - 185,852.58), less 21,500
  expect results(annual, "patrones=2 {first} {second} {children}") == ["4,130.23", "0.00"]
}

test "a mention is printed as its line's number" with scenarios {
  formula = """
    title "Rent"
    language english
    input rent "Rent received": money
    input repairs "Part of line \{rent} spent on repairs": money
    let net "Net rent" = max(rent - repairs, 0)
    result tax "Tax (10% of line \{net})" = round(net * 10%, cents)
    """
  printed = run_on(formula, "blank f")
  expect printed.exit_code == 0
  expect printed.stdout == """
    Rent
    ==============================================================================
    Fill in the lines in order. Round only where a line says to.
    Use a calculator that shows at least 12 digits.

    1. Rent received
       Enter the amount.  . . . . . . . . . . . . . . . . .  1. [________________]

    2. Part of line 1 spent on repairs
       Enter the amount.  . . . . . . . . . . . . . . . . .  2. [________________]

    3. Net rent
       Subtract line 2 from line 1. If the answer is below
       zero, enter 0. . . . . . . . . . . . . . . . . . . .  3. [________________]

    4. RESULT: Tax (10% of line 3)
       Multiply line 3 by 0.10. Round to 2 decimals
       (exactly half goes up).  . . . . . . . . . . . . . .  4. [________________]

    """
}

test "in a group, a mention is of the same item's line" with scenarios {
  formula = """
    title "Sueldos"
    input patrones "Patrones que tuvo": whole from 1 to 2
    each patrones "Patrón"
      input sueldo "Sueldo del año": money
      input exento "Parte exenta de la línea \{sueldo}": money
      let gravado "Sueldo gravado" = max(sueldo - exento, 0)
    end
    result total "Total de los patrones de la línea \{patrones}" = sum(gravado)
    """
  printed = run_on(
    formula,
    "fill f patrones=2 sueldo.1=180,000 exento.1=3,000 sueldo.2=96,400.50 exento.2=400",
  )
  expect printed.exit_code == 0
  expect printed.stdout == """
    Sueldos
    ==============================================================================
    Llene las líneas en orden. Redondee solo donde se indique.
    Las flechas (>) indican cómo seguir. Deje en blanco las líneas que salte.

    1. Patrones que tuvo
       Anote un número entero, de 1 a 2.  . . . . . . . . .  1. [              2 ]

    2. Patrón 1: Sueldo del año
       Anote la cantidad. . . . . . . . . . . . . . . . . .  2. [     180,000.00 ]

    3. Patrón 1: Parte exenta de la línea 2
       Anote la cantidad. . . . . . . . . . . . . . . . . .  3. [       3,000.00 ]

    4. Patrón 1: Sueldo gravado
       A la línea 2 réstele la línea 3. Si da menos de
       cero, anote 0. . . . . . . . . . . . . . . . . . . .  4. [     177,000.00 ]

    5. ¿Es la línea 1 mayor que 1?  . . . . . . . . . . . .  5. [ (X) Sí  ( ) No ]
       > Sí: Pase a la línea 6.
       > No: Copie la línea 4 en la línea 9. Ya terminó.

    6. Patrón 2: Sueldo del año
       Anote la cantidad. . . . . . . . . . . . . . . . . .  6. [      96,400.50 ]

    7. Patrón 2: Parte exenta de la línea 6
       Anote la cantidad. . . . . . . . . . . . . . . . . .  7. [         400.00 ]

    8. Patrón 2: Sueldo gravado
       A la línea 6 réstele la línea 7. Si da menos de
       cero, anote 0. . . . . . . . . . . . . . . . . . . .  8. [      96,000.50 ]

    9. RESULTADO: Total de los patrones de la línea 1
       Sume las líneas 4 y 8. . . . . . . . . . . . . . . .  9. [     273,000.50 ]

    """
}

test "a label can have several mentions, and the title has none" with scenarios {
  formula = """
    title "Pago \{anual}"
    input impuesto_del_año "Impuesto del año": money
    input retención "Impuesto retenido": money
    result saldo "Saldo (líneas \{impuesto_del_año} y \{retención})" = max(impuesto_del_año - retención, 0)
    result mitad "Primer pago, la mitad de la línea \{saldo}" = round(saldo / 2, cents)
    """
  printed = run_on(formula, "fill f impuesto_del_año=1,000.01 retención=250")
  expect printed.exit_code == 0
  expect printed.stdout == """
    Pago \{anual}
    ==============================================================================
    Llene las líneas en orden. Redondee solo donde se indique.
    Use una calculadora que muestre al menos 12 dígitos.

    1. Impuesto del año
       Anote la cantidad. . . . . . . . . . . . . . . . . .  1. [       1,000.01 ]

    2. Impuesto retenido
       Anote la cantidad. . . . . . . . . . . . . . . . . .  2. [         250.00 ]

    3. RESULTADO: Saldo (líneas 1 y 2)
       A la línea 1 réstele la línea 2. Si da menos de
       cero, anote 0. . . . . . . . . . . . . . . . . . . .  3. [         750.01 ]

    4. RESULTADO: Primer pago, la mitad de la línea 3
       Divida la línea 3 entre 2. Redondee a 2 decimales
       (justo a la mitad, hacia arriba).  . . . . . . . . .  4. [         375.01 ]

    """
}

test "a mention that won't do is placed by line and column, and nothing is printed" with scenarios {
  opening = "title \"Rent\"\nlanguage english\ninput rent \"Rent received\": money\n"
  for (rows, message) in [
    (
      `result tax "Tax on line {rnet}" = round(rent * 10%, cents)`,
      "f:4:25: can't mention `rnet`, since it isn't defined",
    ),
    (
      "let excess = max(rent - 500, 0)\n"
        + `result tax "Tax on line {excess}" = round(excess * 10%, cents)`,
      "f:5:25: can't mention `excess`, since it has no label",
    ),
    (
      "input deposit \"Deposit\": money\n"
        + `result tax "Tax, leaving out line {deposit}" = round(rent * 10%, cents)`,
      "f:4:7: `deposit` is never used",
    ),
    (
      `result tax "Tax on line {rent" = round(rent * 10%, cents)`,
      "f:4:25: `\{rent` isn't a mention, which is just a name between braces",
    ),
    (
      `input paid "Paid of line {due}": money result due "Due" = rent - paid`,
      "f:4:26: can't mention `due`, since its line, 3, comes after this label's, 2",
    ),
    (
      `let more "More" = rent + 1 result due "See {more}" = if rent > 9 then more else 0`,
      "f:4:44: can't mention `more`, since someone who fills in line 4 may have skipped its line",
    ),
  ] {
    expect run_on(opening + rows, "blank f") == refusal(message)
    expect run_on(opening + rows, "fill f rent=10") == refusal(message)
  }

  outside = """
    title "Tuition"
    language english
    input children "Children": whole to 2
    each children "Child"
      input paid "Tuition paid": money
    end
    result total "Total of line \{paid}" = sum(paid)
    """
  expect run_on(outside, "blank f")
    == refusal("f:7:29: can't mention `paid`, since this label is outside its group")
}

test "a label is wrapped after its mentions are replaced" with scenarios {
  name = "a_very_long_name".repeat(5)
  words = "Part of line MENTION that was spent on repairs, and not on anything else".repeat(2)
  formula = "title \"T\" input {name} \"A\": money result r \"{words}\" = {name} + 1"
  typed_by_hand = run_on(formula.replace("MENTION", "1"), "blank f")
  expect typed_by_hand.exit_code == 0
  expect run_on(formula.replace("MENTION", "\{{name}}"), "blank f") == typed_by_hand
}

test "each employer's exempt pay mentions the line of that employer's pay" with scenarios {
  rows = run_on(annual, "blank f").stdout.lines().map(row => copy row.trim())
  for (employer, line) in [(1, 3), (2, 8), (3, 15)] {
    expect rows.has("{line}. Patrón {employer}: Sueldo del año")
    expect rows.has("{line + 1}. Patrón {employer}: Parte exenta de la línea {line}")
  }
}

const monthly_rate = """
  title "Pago mensual"
  input ingresos "Ingresos": money
  chart tasa "Tasa mensual"
    from 0: 1%
    from 25,000.01: 1.1%
    from 50,000.01: 1.5%
  result isr "ISR" = round(ingresos * tasa(ingresos), cents)
  """

test "a chart's row that has lost its % is refused" with scenarios {
  formula = monthly_rate.replace("1.1%", "1.1")
  expect run_on(formula, each("blank f", "fill f ingresos=30,000"))
    == refusal("f:5:19: the % is missing here, since another value in this chart has one")
}

test "a chart's zero needs no %" with scenarios {
  formula = monthly_rate.replace("0: 1%", "0: 0")
  completed = run_on(formula, "fill f ingresos=30,000")
  expect completed.exit_code == 0
  expect completed.stdout == """
    Pago mensual
    ==============================================================================
    Llene las líneas en orden. Redondee solo donde se indique.
    Use una calculadora que muestre al menos 12 dígitos.

    1. Ingresos
       Anote la cantidad. . . . . . . . . . . . . . . . . .  1. [      30,000.00 ]

    2. En la tabla 1, busque el renglón donde cae la línea
       1. Anote el valor de la columna "Valor". . . . . . .  2. [          0.011 ]

    3. RESULTADO: ISR
       Multiplique la línea 1 por la línea 2. Redondee a 2
       decimales (justo a la mitad, hacia arriba).  . . . .  3. [         330.00 ]

    Tabla 1. Tasa mensual
    +------------+-------------+-------+
    |      Desde | Y menor que | Valor |
    +------------+-------------+-------+
    | sin mínimo |   25,000.01 | 0.000 |
    |  25,000.01 |   50,000.01 | 0.011 |
    |  50,000.01 |  sin máximo | 0.015 |
    +------------+-------------+-------+

    """
}

test "an input that may be a rate says how to write a percentage" with scenarios {
  formula = """
    title "Tasas"
    input tasa "Tasa": decimals 4 to 100%
    input puntos "Puntos": decimals 2 to 100
    input factor "Factor": decimals 4 from 1
    input horas "Horas": decimals 1
    result mayor "El mayor" = round(max(tasa, puntos, factor, horas), 4)
    """
  printed = run_on(formula, "blank f")
  expect printed.exit_code == 0
  expect printed.stdout == """
    Tasas
    ==============================================================================
    Llene las líneas en orden. Redondee solo donde se indique.

    1. Tasa
       Anote el número con hasta 4 decimales, de 0 a 1. Si
       es un porcentaje, anótelo como decimal: 16% es 0.16.  1. [________________]

    2. Puntos
       Anote el número con hasta 2 decimales, de 0 a 100. .  2. [________________]

    3. Factor
       Anote el número con hasta 4 decimales, de 1 en
       adelante.  . . . . . . . . . . . . . . . . . . . . .  3. [________________]

    4. Horas
       Anote el número con hasta 1 decimal. . . . . . . . .  4. [________________]

    5. RESULTADO: El mayor
       Compare las líneas 1, 2, 3 y 4. Anote la cantidad
       mayor. . . . . . . . . . . . . . . . . . . . . . . .  5. [________________]

    """
}

test "a percentage that's added to money, or taken from it, is refused" with scenarios {
  discount = """
    title "Discount"
    language english
    input a "Price": money
    result r "To pay" = round(a - 10%, cents)
    """
  vat = """
    title "VAT"
    language english
    input price "Price": money
    input refund "Refund": money
    let vat "VAT rate" = 16%
    let net = max(price - refund, 0)
    result total "Total" = round(net + vat, cents)
    """
  message = "a percentage can't be added to money or taken from it, so multiply instead, "
    + "as in a * (1 - 10%)"
  expect run_on(discount, "fill f a=1,000") == refusal("f:4:31: {message}")

  expect run_on(vat, "blank f") == refusal("f:7:36: {message}")
}

test "a sheet that multiplies asks for a calculator with enough digits" with scenarios {
  formula = """
    title "Surcharge"
    language english
    input a "Tax owed": money
    input rate "Yearly rate": decimals 2
    result r "Surcharge" = round(a * (1 - 10%) * (rate + 2%), cents)
    """
  completed = run_on(formula, "fill f a=1,000 rate=16%")
  expect completed.exit_code == 0
  expect completed.stdout == """
    Surcharge
    ==============================================================================
    Fill in the lines in order. Round only where a line says to.
    Use a calculator that shows at least 12 digits.

    1. Tax owed
       Enter the amount.  . . . . . . . . . . . . . . . . .  1. [       1,000.00 ]

    2. Yearly rate
       Enter the number with up to 2 decimals. If it's a
       percentage, write it as a decimal: 16% is 0.16.  . .  2. [           0.16 ]

    3. Add line 2 and the number 0.02.  . . . . . . . . . .  3. [           0.18 ]

    4. Multiply line 1 by 0.90. Don't round.  . . . . . . .  4. [         900.00 ]

    5. RESULT: Surcharge
       Multiply line 3 by line 4. Round to 2 decimals
       (exactly half goes up).  . . . . . . . . . . . . . .  5. [         162.00 ]

    """
}

const late_payment = """
  title "Late payment"
  language english
  input a "Tax owed": money
  let factor = 1.0423
  result r "Surcharge" = round(a * factor * 1.125%, cents)
  """

test "fixed numbers whose product is too long for a line are multiplied in turn" with scenarios {
  completed = run_on(late_payment, "fill f a=1,000.78")
  expect completed.exit_code == 0
  expect completed.stdout == """
    Late payment
    ==============================================================================
    Fill in the lines in order. Round only where a line says to.
    Use a calculator that shows at least 12 digits.

    1. Tax owed
       Enter the amount.  . . . . . . . . . . . . . . . . .  1. [       1,000.78 ]

    2. Multiply line 1 by 1.0423. Don't round.  . . . . . .  2. [   1,043.112994 ]

    3. RESULT: Surcharge
       Multiply line 2 by 0.01125. Round to 2 decimals
       (exactly half goes up).  . . . . . . . . . . . . . .  3. [          11.74 ]

    """
}

test "a product is still refused if it has to be written in full to be divided" with scenarios {
  formula =
    late_payment.replace("1.125%", "1.125% / m") + "\ninput m \"Months\": whole from 1 to 12"
  expect run_on(formula, "blank f")
    == refusal("f:5:30: this can have more than 8 decimals, so round it or a part of it")
}
