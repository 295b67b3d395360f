// Runs the whole command on charts and brackets.
import server/scenarios
import ../main { refusal, results, run_on }

test "brackets that state only their rates get a chart with the fixed amounts" with scenarios {
  formula = """
    title "T" language english input pay "Pay": money
    brackets scale "Scale" from 0: 0% from 1,000: 10% from 5,000.50: 21.36%
    result tax "Tax" = round(scale(pay), cents)
    """
  completed = run_on(formula, "fill f pay=6,000").stdout
  expect completed.contains(" 613.54 ]")
  expect completed.ends_with("""
    Chart 1. Scale
    +------------+---------------+-------------+--------+--------------+
    |   At least | But less than | Lower limit |   Rate | Fixed amount |
    +------------+---------------+-------------+--------+--------------+
    | no minimum |      1,000.00 |        0.00 | 0.0000 |         0.00 |
    |   1,000.00 |      5,000.50 |    1,000.00 | 0.1000 |         0.00 |
    |   5,000.50 |    no maximum |    5,000.50 | 0.2136 |       400.05 |
    +------------+---------------+-------------+--------+--------------+

    """)
}

test "a bracket whose % is missing or misplaced is refused" with scenarios {
  formula = """
    title "ISR"
    input base "Base": money
    brackets tarifa "Tarifa"
      from 0.01: 0 + 1.92%
      from 746.05: 14.32 + 6.40%
    result isr "ISR" = round(tarifa(base), cents)
    """
  expect results(formula, "base=1,000") == ["30.57"]

  missing = formula.replace("6.40%", "6.40")
  expect run_on(missing, "fill f base=1,000")
    == refusal("f:5:24: a bracket's rate needs a % after it, as in 6.40%")

  misplaced = formula.replace("0 + 1.92%", "1.92% + 0")
  expect run_on(misplaced, "blank f")
    == refusal("f:4:14: the % belongs on the rate, after the fixed amount, as in 14.32 + 6.40%")
}

const monthly_rate = """
  title "Pago mensual"
  input ingresos "Ingresos": money
  chart tasa "Tasa mensual"
    from 0: 1%
    from 25,000.01: 1.1%
    from 50,000.01: 1.5%
  result isr "ISR" = round(ingresos * tasa(ingresos), cents)
  """

test "a chart's row that has lost its % is refused" with scenarios {
  formula = monthly_rate.replace("1.1%", "1.1")
  expect run_on(formula, each("blank f", "fill f ingresos=30,000"))
    == refusal("f:5:19: the % is missing here, since another value in this chart has one")
}

test "a chart's zero needs no %" with scenarios {
  formula = monthly_rate.replace("0: 1%", "0: 0")
  completed = run_on(formula, "fill f ingresos=30,000")
  expect completed.exit_code == 0
  expect completed.stdout == """
    Pago mensual
    ==============================================================================
    Llene las líneas en orden. Redondee solo donde se indique.
    Use una calculadora que muestre al menos 12 dígitos.

    1. Ingresos
       Anote la cantidad. . . . . . . . . . . . . . . . . .  1. [      30,000.00 ]

    2. En la tabla 1, busque el renglón donde cae la línea
       1. Anote el valor de la columna "Valor". . . . . . .  2. [          0.011 ]

    3. RESULTADO: ISR
       Multiplique la línea 1 por la línea 2. Redondee a 2
       decimales (justo a la mitad, hacia arriba).  . . . .  3. [         330.00 ]

    Tabla 1. Tasa mensual
    +------------+-------------+-------+
    |      Desde | Y menor que | Valor |
    +------------+-------------+-------+
    | sin mínimo |   25,000.01 | 0.000 |
    |  25,000.01 |   50,000.01 | 0.011 |
    |  50,000.01 |  sin máximo | 0.015 |
    +------------+-------------+-------+

    """
}

test "a chart that's named `sum` takes any amount but a name in a group that has ended"
    with scenarios {
  formula = """
    title "T" input n "N": whole to 2 chart sum "S" from 0: 100 from 2: 500
    each n "Item" input x "X": whole let y = sum(x) end
    result r "R" = round(sum(y), cents) + round(sum(n), cents) + sum(x)
    """
  expect results(formula, "n=2 x.1=1 x.2=3") == ["1,104"]
}
