// Runs the whole command on groups and their sums.
import server/scenarios
import ../main { refusal, results, run_on }

const tuition = """
  title "Tuition"
  language english
  input income "Income": money
  input children "Children in school": whole to 3
  each children "Child"
    input paid "Tuition paid": money
    let allowed "Deductible" = min(paid, 12,900)
  end
  let deduction "Deduction" = sum(allowed)
  result base "Taxable income" = max(income - deduction, 0)
  """

test "a completed copy leaves the other items' lines blank" with scenarios {
  completed = run_on(tuition, "fill f income=200,000 paid.2=8,400.50 paid.1=15,000 children=2")
  expect completed.exit_code == 0
  expect completed.stdout == """
    Tuition
    ==============================================================================
    Fill in the lines in order. Round only where a line says to.
    The arrows (>) say how to go on. Leave the lines that you skip blank.

     1. Income
        Enter the amount.  . . . . . . . . . . . . . . . .   1. [     200,000.00 ]

     2. Children in school
        Enter a whole number, from 0 to 3. . . . . . . . .   2. [              2 ]

     3. Is line 2 more than 0? . . . . . . . . . . . . . .   3. [ (X) Yes ( ) No ]
        > Yes: Go to line 4.
        > No: Enter 0 on line 13. Go to line 14.

     4. Child 1: Tuition paid
        Enter the amount.  . . . . . . . . . . . . . . . .   4. [      15,000.00 ]

     5. Child 1: Deductible
        Enter the smaller of line 4 and the number 12,900.   5. [      12,900.00 ]

     6. Is line 2 more than 1? . . . . . . . . . . . . . .   6. [ (X) Yes ( ) No ]
        > Yes: Go to line 7.
        > No: Copy line 5 onto line 13. Go to line 14.

     7. Child 2: Tuition paid
        Enter the amount.  . . . . . . . . . . . . . . . .   7. [       8,400.50 ]

     8. Child 2: Deductible
        Enter the smaller of line 7 and the number 12,900.   8. [       8,400.50 ]

     9. Add lines 5 and 8. . . . . . . . . . . . . . . . .   9. [      21,300.50 ]

    10. Is line 2 more than 2? . . . . . . . . . . . . . .  10. [ ( ) Yes (X) No ]
        > Yes: Go to line 11.
        > No: Copy line 9 onto line 13. Go to line 14.

    11. Child 3: Tuition paid
        Enter the amount.  . . . . . . . . . . . . . . . .  11. [________________]

    12. Child 3: Deductible
        Enter the smaller of line 11 and the number
        12,900.  . . . . . . . . . . . . . . . . . . . . .  12. [________________]

    13. Deduction
        Add lines 9 and 12.  . . . . . . . . . . . . . . .  13. [      21,300.50 ]

    14. RESULT: Taxable income
        Subtract line 13 from line 1. If the answer is
        below zero, enter 0. . . . . . . . . . . . . . . .  14. [     178,699.50 ]

    """
}

test "a sheet can end with a group, whose first item everybody has" with scenarios {
  formula = """
    title "Retenciones"
    input tasa "Tasa de retención": decimals 4
    input recibos "Recibos emitidos": whole from 1 to 2
    each recibos "Recibo"
      input importe "Importe": money
      let retencion = round(importe * tasa, cents)
    end
    result total "Total retenido" = sum(retencion)
    """
  completed = run_on(formula, "fill f tasa=10% recibos=1 importe.1=1,234.55")
  expect completed.exit_code == 0
  expect completed.stdout == """
    Retenciones
    ==============================================================================
    Llene las líneas en orden. Redondee solo donde se indique.
    Use una calculadora que muestre al menos 12 dígitos.
    Las flechas (>) indican cómo seguir. Deje en blanco las líneas que salte.

    1. Tasa de retención
       Anote el número con hasta 4 decimales. Si es un
       porcentaje, anótelo como decimal: 16% es 0.16. . . .  1. [           0.10 ]

    2. Recibos emitidos
       Anote un número entero, de 1 a 2.  . . . . . . . . .  2. [              1 ]

    3. Recibo 1: Importe
       Anote la cantidad. . . . . . . . . . . . . . . . . .  3. [       1,234.55 ]

    4. Multiplique la línea 1 por la línea 3. Redondee a 2
       decimales (justo a la mitad, hacia arriba).  . . . .  4. [         123.46 ]

    5. ¿Es la línea 2 mayor que 1?  . . . . . . . . . . . .  5. [ ( ) Sí  (X) No ]
       > Sí: Pase a la línea 6.
       > No: Copie la línea 4 en la línea 8. Ya terminó.

    6. Recibo 2: Importe
       Anote la cantidad. . . . . . . . . . . . . . . . . .  6. [________________]

    7. Multiplique la línea 1 por la línea 6. Redondee a 2
       decimales (justo a la mitad, hacia arriba).  . . . .  7. [________________]

    8. RESULTADO: Total retenido
       Sume las líneas 4 y 7. . . . . . . . . . . . . . . .  8. [         123.46 ]

    """
}

test "the figures have to be for just the items that the count gives" with scenarios {
  for (figures, message) in [
    ("children=2 paid.1=15,000", "no value for paid.2"),
    ("children=3 paid.2=1", "no value for paid.1, paid.3"),
    ("paid.1=1", "no value for children"),
    ("children=4 paid.1=1", "children: expected 3 or less"),
    ("children=1 paid.1=15,000 paid.2=0", "`paid.2` is for an item beyond the count"),
    ("children=0 paid.1=0", "`paid.1` is for an item beyond the count"),
    ("children=1 paid.1=1 paid.4=1", "`paid.4` needs an item's number from 1 to 3, as in paid.1"),
    ("children=1 paid.0=1", "`paid.0` needs an item's number from 1 to 3, as in paid.1"),
    ("children=1 paid.01=1", "`paid.01` needs an item's number from 1 to 3, as in paid.1"),
    ("children=1 paid=1", "`paid` needs an item's number from 1 to 3, as in paid.1"),
    ("children.1=1", "the formula has no input called `children.1`"),
    ("children=1 paid.1=1 paid.1=1", "`paid.1` is given twice"),
    ("children=2 paid.1=1 paid.2=5%", "paid.2: expected a number with no %"),
  ] {
    expect run_on(tuition, "fill f income=200,000 {figures}") == refusal(message)
  }
}

test "a mistake in or about a group is placed by line and column" with scenarios {
  bare = tuition.replace("sum(allowed)", "allowed")
  expect run_on(bare, "blank f")
    == refusal("f:9:29: outside its group, `allowed` can only be used below `end`, as sum(allowed)")

  too_many = tuition.replace("to 3", "to 61")
  expect run_on(too_many, "blank f") == refusal(
    "f:5:6: a count has to be a `whole` input outside any group, with a `to` from 1 to 60"
  )
}

test "only an item that the taxpayer has can stop them" with scenarios {
  formula = """
    title "Employers"
    language english
    input employers "Employers this year": whole to 3
    each employers "Employer"
      input pay "Pay": money from 1
      input days "Days worked": whole to 366
      input withheld "Tax withheld": money
      let daily "Daily pay" = round(pay / days, cents)
    end
    result wage "Combined daily pay" = sum(daily)
    result credit "Total withheld" = sum(withheld)
    """
  first = "pay.1=90,000 days.1=300 withheld.1=6,000"
  expect results(formula, "employers=1 {first}") == ["6,000.00", "300.00"]
  expect run_on(formula, "fill f employers=2 {first} pay.2=500 days.2=0 withheld.2=0")
    == refusal("with these figures, line 11 divides by zero")
  expect run_on(formula, "fill f employers=2 {first} pay.2=0 days.2=1 withheld.2=0")
    == refusal("pay.2: expected 1 or more")
}

test "`each`, `end` and `sum` can be names" with scenarios {
  formula = """
    title "Old names"
    language english
    input each "Price of each": money
    input end "Count at the end": whole
    let sum = each * end
    result total "Total" = sum + 5
    """
  completed = run_on(formula, "fill f each=2.50 end=4")
  expect completed.exit_code == 0
  expect completed.stdout == """
    Old names
    ==============================================================================
    Fill in the lines in order. Round only where a line says to.
    Use a calculator that shows at least 12 digits.

    1. Price of each
       Enter the amount.  . . . . . . . . . . . . . . . . .  1. [           2.50 ]

    2. Count at the end
       Enter a whole number.  . . . . . . . . . . . . . . .  2. [              4 ]

    3. Multiply line 1 by line 2. Don't round.  . . . . . .  3. [          10.00 ]

    4. RESULT: Total
       Add line 3 and the number 5. . . . . . . . . . . . .  4. [          15.00 ]

    """
}
