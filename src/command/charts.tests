// Runs the whole command on charts and brackets.
import server/scenarios
import ../main { refusal, results, run_on }

test "brackets that state only their rates get a chart with the fixed amounts" with scenarios {
  formula = """
    title "T" language english input pay "Pay": money
    brackets scale "Scale" from 0: 0% from 1,000: 10% from 5,000.50: 21.36%
    result tax "Tax" = round(scale(pay), cents)
    """
  completed = run_on(formula, "fill f pay=6,000").stdout
  expect completed.contains(" 613.54 ]")
  expect completed.ends_with("""
    Chart 1. Scale
    +------------+---------------+-------------+--------+--------------+
    |   At least | But less than | Lower limit |   Rate | Fixed amount |
    +------------+---------------+-------------+--------+--------------+
    | no minimum |      1,000.00 |        0.00 | 0.0000 |         0.00 |
    |   1,000.00 |      5,000.50 |    1,000.00 | 0.1000 |         0.00 |
    |   5,000.50 |    no maximum |    5,000.50 | 0.2136 |       400.05 |
    +------------+---------------+-------------+--------+--------------+

    """)
}

test "a loss keeps its minus sign, and falls in the first bracket" with scenarios {
  formula = """
    title "Rent"
    language english
    input rent "Rent received": money
    input costs "Costs": money
    input flat "Do you take the flat deduction?": yes_no
    brackets scale "Tax on profit"
      from 0: 2%
      from 5,000: 10%
      from 20,000: 21.36%
    let deduction "Deduction" = if flat then round(rent * 35%, cents) else costs
    result profit "Profit or loss" = rent - deduction
    result tax "Tax" = round(scale(profit), cents)
    """
  completed = run_on(formula, "fill f rent=4,000 costs=4,250.75 flat=no")
  expect completed.exit_code == 0
  expect completed.stdout == """
    Rent
    ==============================================================================
    Fill in the lines in order. Round only where a line says to.
    Use a calculator that shows at least 12 digits.
    The arrows (>) say how to go on. Leave the lines that you skip blank.
    If you write a minus sign (-), use it on the calculator too (the +/- key). A
    negative number is less than zero. To round one, round its digits and keep its
    sign.

     1. Rent received
        Enter the amount.  . . . . . . . . . . . . . . . .   1. [       4,000.00 ]

     2. Costs
        Enter the amount.  . . . . . . . . . . . . . . . .   2. [       4,250.75 ]

     3. Do you take the flat deduction?
        Mark Yes or No.  . . . . . . . . . . . . . . . . .   3. [ ( ) Yes (X) No ]
        > Yes: Go to line 4.
        > No: Copy line 2 onto line 4. Go to line 5.

     4. Deduction
        Multiply line 1 by 0.35. Round to 2 decimals
        (exactly half goes up).  . . . . . . . . . . . . .   4. [       4,250.75 ]

     5. RESULT: Profit or loss
        Subtract line 4 from line 1. If the answer is
        below zero, write it with a minus sign (-).  . . .   5. [        -250.75 ]

     6. In chart 1, find the row for line 5. Enter the
        value in its "Lower limit" column. . . . . . . . .   6. [              0 ]

     7. Subtract line 6 from line 5. If the answer is
        below zero, enter 0. . . . . . . . . . . . . . . .   7. [           0.00 ]

     8. In chart 1, find the row for line 5. Enter the
        value in its "Rate" column.  . . . . . . . . . . .   8. [           0.02 ]

     9. Multiply line 7 by line 8. Round to 2 decimals
        (exactly half goes up).  . . . . . . . . . . . . .   9. [           0.00 ]

    10. In chart 1, find the row for line 5. Enter the
        value in its "Fixed amount" column.  . . . . . . .  10. [              0 ]

    11. RESULT: Tax
        Add lines 9 and 10.  . . . . . . . . . . . . . . .  11. [           0.00 ]

    Chart 1. Tax on profit
    +------------+---------------+-------------+--------+--------------+
    |   At least | But less than | Lower limit |   Rate | Fixed amount |
    +------------+---------------+-------------+--------+--------------+
    | no minimum |         5,000 |           0 | 0.0200 |            0 |
    |      5,000 |        20,000 |       5,000 | 0.1000 |          100 |
    |     20,000 |    no maximum |      20,000 | 0.2136 |        1,600 |
    +------------+---------------+-------------+--------+--------------+

    """
}

test "a tariff's tax is rounded last if its fixed amounts need rounding too" with scenarios {
  formula = """
    title "ISR mensual"
    input base "Base": money
    brackets tarifa "Tarifa"
      from 0.01: 0 + 1.92%
      from 746.05: 14.32 + 6.40%
    result isr "ISR" = round_half_down(tarifa(base), pesos)
    """
  completed = run_on(formula, "fill f base=1,623.85")
  expect completed.exit_code == 0
  expect completed.stdout == """
    ISR mensual
    ==============================================================================
    Llene las líneas en orden. Redondee solo donde se indique.
    Use una calculadora que muestre al menos 12 dígitos.

    1. Base
       Anote la cantidad. . . . . . . . . . . . . . . . . .  1. [       1,623.85 ]

    2. En la tabla 1, busque el renglón donde cae la línea
       1. Anote el valor de la columna "Límite inferior". .  2. [         746.05 ]

    3. A la línea 1 réstele la línea 2. Si da menos de
       cero, anote 0. . . . . . . . . . . . . . . . . . . .  3. [         877.80 ]

    4. En la tabla 1, busque el renglón donde cae la línea
       1. Anote el valor de la columna "Tasa".  . . . . . .  4. [          0.064 ]

    5. Multiplique la línea 3 por la línea 4. No redondee.   5. [        56.1792 ]

    6. En la tabla 1, busque el renglón donde cae la línea
       1. Anote el valor de la columna "Cuota fija".  . . .  6. [          14.32 ]

    7. Sume las líneas 5 y 6. . . . . . . . . . . . . . . .  7. [        70.4992 ]

    8. RESULTADO: ISR
       Tome la línea 7. Redondee a un número entero (justo
       a la mitad, hacia abajo).  . . . . . . . . . . . . .  8. [             70 ]

    Tabla 1. Tarifa
    +------------+-------------+-----------------+--------+------------+
    |      Desde | Y menor que | Límite inferior |   Tasa | Cuota fija |
    +------------+-------------+-----------------+--------+------------+
    | sin mínimo |      746.05 |            0.01 | 0.0192 |       0.00 |
    |     746.05 |  sin máximo |          746.05 | 0.0640 |      14.32 |
    +------------+-------------+-----------------+--------+------------+

    """
}

test "a bracket whose % is missing or misplaced is refused" with scenarios {
  formula = """
    title "ISR"
    input base "Base": money
    brackets tarifa "Tarifa"
      from 0.01: 0 + 1.92%
      from 746.05: 14.32 + 6.40%
    result isr "ISR" = round(tarifa(base), cents)
    """
  expect results(formula, "base=1,000") == ["30.57"]

  missing = formula.replace("6.40%", "6.40")
  expect run_on(missing, "fill f base=1,000")
    == refusal("f:5:24: a bracket's rate needs a % after it, as in 6.40%")

  misplaced = formula.replace("0 + 1.92%", "1.92% + 0")
  expect run_on(misplaced, "blank f")
    == refusal("f:4:14: the % belongs on the rate, after the fixed amount, as in 14.32 + 6.40%")
}

const monthly_rate = """
  title "Pago mensual"
  input ingresos "Ingresos": money
  chart tasa "Tasa mensual"
    from 0: 1%
    from 25,000.01: 1.1%
    from 50,000.01: 1.5%
  result isr "ISR" = round(ingresos * tasa(ingresos), cents)
  """

test "a chart's row that has lost its % is refused" with scenarios {
  formula = monthly_rate.replace("1.1%", "1.1")
  expect run_on(formula, each("blank f", "fill f ingresos=30,000"))
    == refusal("f:5:19: the % is missing here, since another value in this chart has one")
}

test "a chart's zero needs no %" with scenarios {
  formula = monthly_rate.replace("0: 1%", "0: 0")
  completed = run_on(formula, "fill f ingresos=30,000")
  expect completed.exit_code == 0
  expect completed.stdout == """
    Pago mensual
    ==============================================================================
    Llene las líneas en orden. Redondee solo donde se indique.
    Use una calculadora que muestre al menos 12 dígitos.

    1. Ingresos
       Anote la cantidad. . . . . . . . . . . . . . . . . .  1. [      30,000.00 ]

    2. En la tabla 1, busque el renglón donde cae la línea
       1. Anote el valor de la columna "Valor". . . . . . .  2. [          0.011 ]

    3. RESULTADO: ISR
       Multiplique la línea 1 por la línea 2. Redondee a 2
       decimales (justo a la mitad, hacia arriba).  . . . .  3. [         330.00 ]

    Tabla 1. Tasa mensual
    +------------+-------------+-------+
    |      Desde | Y menor que | Valor |
    +------------+-------------+-------+
    | sin mínimo |   25,000.01 | 0.000 |
    |  25,000.01 |   50,000.01 | 0.011 |
    |  50,000.01 |  sin máximo | 0.015 |
    +------------+-------------+-------+

    """
}

test "a chart that's named `sum` takes any amount but a name in a group that has ended"
    with scenarios {
  formula = """
    title "T" input n "N": whole to 2 chart sum "S" from 0: 100 from 2: 500
    each n "Item" input x "X": whole let y = sum(x) end
    result r "R" = round(sum(y), cents) + round(sum(n), cents) + sum(x)
    """
  expect results(formula, "n=2 x.1=1 x.2=3") == ["1,104"]
}
