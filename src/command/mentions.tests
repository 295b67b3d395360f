// Runs the whole command on mentions in labels.
import server/scenarios
import ../main { refusal, run_on }

test "a mention is printed as its line's number" with scenarios {
  formula = """
    title "Rent"
    language english
    input rent "Rent received": money
    input repairs "Part of line \{rent} spent on repairs": money
    let net "Net rent" = max(rent - repairs, 0)
    result tax "Tax (10% of line \{net})" = round(net * 10%, cents)
    """
  printed = run_on(formula, "blank f")
  expect printed.exit_code == 0
  expect printed.stdout == """
    Rent
    ==============================================================================
    Fill in the lines in order. Round only where a line says to.
    Use a calculator that shows at least 12 digits.

    1. Rent received
       Enter the amount.  . . . . . . . . . . . . . . . . .  1. [________________]

    2. Part of line 1 spent on repairs
       Enter the amount.  . . . . . . . . . . . . . . . . .  2. [________________]

    3. Net rent
       Subtract line 2 from line 1. If the answer is below
       zero, enter 0. . . . . . . . . . . . . . . . . . . .  3. [________________]

    4. RESULT: Tax (10% of line 3)
       Multiply line 3 by 0.10. Round to 2 decimals
       (exactly half goes up).  . . . . . . . . . . . . . .  4. [________________]

    """
}

test "in a group, a mention is of the same item's line" with scenarios {
  formula = """
    title "Sueldos"
    input patrones "Patrones que tuvo": whole from 1 to 2
    each patrones "Patrón"
      input sueldo "Sueldo del año": money
      input exento "Parte exenta de la línea \{sueldo}": money
      let gravado "Sueldo gravado" = max(sueldo - exento, 0)
    end
    result total "Total de los patrones de la línea \{patrones}" = sum(gravado)
    """
  printed = run_on(
    formula,
    "fill f patrones=2 sueldo.1=180,000 exento.1=3,000 sueldo.2=96,400.50 exento.2=400",
  )
  expect printed.exit_code == 0
  expect printed.stdout == """
    Sueldos
    ==============================================================================
    Llene las líneas en orden. Redondee solo donde se indique.
    Las flechas (>) indican cómo seguir. Deje en blanco las líneas que salte.

    1. Patrones que tuvo
       Anote un número entero, de 1 a 2.  . . . . . . . . .  1. [              2 ]

    2. Patrón 1: Sueldo del año
       Anote la cantidad. . . . . . . . . . . . . . . . . .  2. [     180,000.00 ]

    3. Patrón 1: Parte exenta de la línea 2
       Anote la cantidad. . . . . . . . . . . . . . . . . .  3. [       3,000.00 ]

    4. Patrón 1: Sueldo gravado
       A la línea 2 réstele la línea 3. Si da menos de
       cero, anote 0. . . . . . . . . . . . . . . . . . . .  4. [     177,000.00 ]

    5. ¿Es la línea 1 mayor que 1?  . . . . . . . . . . . .  5. [ (X) Sí  ( ) No ]
       > Sí: Pase a la línea 6.
       > No: Copie la línea 4 en la línea 9. Ya terminó.

    6. Patrón 2: Sueldo del año
       Anote la cantidad. . . . . . . . . . . . . . . . . .  6. [      96,400.50 ]

    7. Patrón 2: Parte exenta de la línea 6
       Anote la cantidad. . . . . . . . . . . . . . . . . .  7. [         400.00 ]

    8. Patrón 2: Sueldo gravado
       A la línea 6 réstele la línea 7. Si da menos de
       cero, anote 0. . . . . . . . . . . . . . . . . . . .  8. [      96,000.50 ]

    9. RESULTADO: Total de los patrones de la línea 1
       Sume las líneas 4 y 8. . . . . . . . . . . . . . . .  9. [     273,000.50 ]

    """
}

test "each item can mention the one line that they all share" with scenarios {
  formula = """
    title "Allowances"
    language english
    input unit "Daily unit": money
    input jobs "Jobs": whole to 2
    each jobs "Job"
      let cap "Cap" = unit * 30
      input bonus "Bonus (exempt up to line \{cap})": money
      let exempt = min(bonus, cap)
    end
    result total "Exempt in all" = sum(exempt)
    """
  completed = run_on(formula, "fill f unit=113.14 jobs=2 bonus.1=5,000 bonus.2=1,200.50")
  expect completed.exit_code == 0
  expect completed.stdout == """
    Allowances
    ==============================================================================
    Fill in the lines in order. Round only where a line says to.
    Use a calculator that shows at least 12 digits.
    The arrows (>) say how to go on. Leave the lines that you skip blank.

     1. Daily unit
        Enter the amount.  . . . . . . . . . . . . . . . .   1. [         113.14 ]

     2. Jobs
        Enter a whole number, from 0 to 2. . . . . . . . .   2. [              2 ]

     3. Is line 2 more than 0? . . . . . . . . . . . . . .   3. [ (X) Yes ( ) No ]
        > Yes: Go to line 4.
        > No: Enter 0 on line 10. You have finished.

     4. Cap
        Multiply line 1 by 30. Don't round.  . . . . . . .   4. [       3,394.20 ]

     5. Job 1: Bonus (exempt up to line 4)
        Enter the amount.  . . . . . . . . . . . . . . . .   5. [       5,000.00 ]

     6. Enter the smaller of lines 4 and 5.  . . . . . . .   6. [       3,394.20 ]

     7. Is line 2 more than 1? . . . . . . . . . . . . . .   7. [ (X) Yes ( ) No ]
        > Yes: Go to line 8.
        > No: Copy line 6 onto line 10. You have finished.

     8. Job 2: Bonus (exempt up to line 4)
        Enter the amount.  . . . . . . . . . . . . . . . .   8. [       1,200.50 ]

     9. Enter the smaller of lines 4 and 8.  . . . . . . .   9. [       1,200.50 ]

    10. RESULT: Exempt in all
        Add lines 6 and 9. . . . . . . . . . . . . . . . .  10. [       4,594.70 ]

    """
}

test "a division that two branches repeat is mentioned by its line in the reader's branch"
    with scenarios {
  formula = """
    title "Daily credits"
    language english
    input pay "Pay": money
    input days "Days": whole
    input first "First credit?": yes_no
    input second "Second credit?": yes_no
    let daily "Daily pay" = round(pay / days, cents)
    let twice "Twice line \{daily}" = daily * 2
    result r "Credits" = (if first then daily else 0) + (if second then twice else 0)
    """
  completed = run_on(formula, "fill f pay=1,000 days=3 first=no second=yes")
  expect completed.exit_code == 0
  expect completed.stdout == """
    Daily credits
    ==============================================================================
    Fill in the lines in order. Round only where a line says to.
    Use a calculator that shows at least 12 digits.
    The arrows (>) say how to go on. Leave the lines that you skip blank.

     1. Pay
        Enter the amount.  . . . . . . . . . . . . . . . .   1. [       1,000.00 ]

     2. Days
        Enter a whole number.  . . . . . . . . . . . . . .   2. [              3 ]

     3. First credit?
        Mark Yes or No.  . . . . . . . . . . . . . . . . .   3. [ ( ) Yes (X) No ]

     4. Second credit?
        Mark Yes or No.  . . . . . . . . . . . . . . . . .   4. [ (X) Yes ( ) No ]

     5. Did you mark Yes on line 3?  . . . . . . . . . . .   5. [ ( ) Yes (X) No ]
        > Yes: Go to line 6.
        > No: Enter 0 on line 7. Go to line 8.

     6. Daily pay
        Divide line 1 by line 2. Round to 2 decimals
        (exactly half goes up). If line 2 is zero, stop
        and ask for help.  . . . . . . . . . . . . . . . .   6. [________________]

     7. Copy line 6. . . . . . . . . . . . . . . . . . . .   7. [           0.00 ]

     8. Did you mark Yes on line 4?  . . . . . . . . . . .   8. [ (X) Yes ( ) No ]
        > Yes: Go to line 9.
        > No: Enter 0 on line 11. Go to line 12.

     9. Daily pay
        Divide line 1 by line 2. Round to 2 decimals
        (exactly half goes up). If line 2 is zero, stop
        and ask for help.  . . . . . . . . . . . . . . . .   9. [         333.33 ]

    10. Twice line 9
        Multiply line 9 by 2. Don't round. . . . . . . . .  10. [         666.66 ]

    11. Copy line 10.  . . . . . . . . . . . . . . . . . .  11. [         666.66 ]

    12. RESULT: Credits
        Add lines 7 and 11.  . . . . . . . . . . . . . . .  12. [         666.66 ]

    """
}

test "a label can have several mentions, and the title has none" with scenarios {
  formula = """
    title "Pago \{anual}"
    input impuesto_del_año "Impuesto del año": money
    input retención "Impuesto retenido": money
    result saldo "Saldo (líneas \{impuesto_del_año} y \{retención})" = max(impuesto_del_año - retención, 0)
    result mitad "Primer pago, la mitad de la línea \{saldo}" = round(saldo / 2, cents)
    """
  printed = run_on(formula, "fill f impuesto_del_año=1,000.01 retención=250")
  expect printed.exit_code == 0
  expect printed.stdout == """
    Pago \{anual}
    ==============================================================================
    Llene las líneas en orden. Redondee solo donde se indique.
    Use una calculadora que muestre al menos 12 dígitos.

    1. Impuesto del año
       Anote la cantidad. . . . . . . . . . . . . . . . . .  1. [       1,000.01 ]

    2. Impuesto retenido
       Anote la cantidad. . . . . . . . . . . . . . . . . .  2. [         250.00 ]

    3. RESULTADO: Saldo (líneas 1 y 2)
       A la línea 1 réstele la línea 2. Si da menos de
       cero, anote 0. . . . . . . . . . . . . . . . . . . .  3. [         750.01 ]

    4. RESULTADO: Primer pago, la mitad de la línea 3
       Divida la línea 3 entre 2. Redondee a 2 decimales
       (justo a la mitad, hacia arriba).  . . . . . . . . .  4. [         375.01 ]

    """
}

test "a label is wrapped after its mentions are replaced" with scenarios {
  name = "a_very_long_name".repeat(5)
  words = "Part of line MENTION that was spent on repairs, and not on anything else".repeat(2)
  formula = "title \"T\" input {name} \"A\": money result r \"{words}\" = {name} + 1"
  typed_by_hand = run_on(formula.replace("MENTION", "1"), "blank f")
  expect typed_by_hand.exit_code == 0
  expect run_on(formula.replace("MENTION", "\{{name}}"), "blank f") == typed_by_hand
}

test "a mention that won't do is placed by line and column, and nothing is printed" with scenarios {
  opening = "title \"Rent\"\nlanguage english\ninput rent \"Rent received\": money\n"
  for (rows, message) in [
    (
      `result tax "Tax on line {rnet}" = round(rent * 10%, cents)`,
      "f:4:25: can't mention `rnet`, since it isn't defined",
    ),
    (
      "let excess = max(rent - 500, 0)\n"
        + `result tax "Tax on line {excess}" = round(excess * 10%, cents)`,
      "f:5:25: can't mention `excess`, since it has no label",
    ),
    (
      "input deposit \"Deposit\": money\n"
        + `result tax "Tax, leaving out line {deposit}" = round(rent * 10%, cents)`,
      "f:4:7: `deposit` is never used",
    ),
    (
      `result tax "Tax on line {rent" = round(rent * 10%, cents)`,
      "f:4:25: `\{rent` isn't a mention, which is just a name between braces",
    ),
    (
      `input paid "Paid of line {due}": money result due "Due" = rent - paid`,
      "f:4:26: can't mention `due`, since its line, 3, comes after this label's, 2",
    ),
    (
      `let more "More" = rent + 1 result due "See {more}" = if rent > 9 then more else 0`,
      "f:4:44: can't mention `more`, since someone who fills in line 4 may have skipped its line",
    ),
  ] {
    expect run_on(opening + rows, "blank f") == refusal(message)
    expect run_on(opening + rows, "fill f rent=10") == refusal(message)
  }

  outside = """
    title "Tuition"
    language english
    input children "Children": whole to 2
    each children "Child"
      input paid "Tuition paid": money
    end
    result total "Total of line \{paid}" = sum(paid)
    """
  expect run_on(outside, "blank f")
    == refusal("f:7:29: can't mention `paid`, since this label is outside its group")
}

test "a result can't mention a value that only one of its branches needs" with scenarios {
  formula = """
    title "Net"
    language english
    input a "Pay": money
    input q "Deduct?": yes_no
    let d "Deduction" = round(a * 35%, cents)
    result r "Net of line \{d}" = if q then a - d else a
    """
  expect run_on(formula, "blank f") == refusal(
    "f:6:23: can't mention `d`, since someone who fills in line 4 may have skipped its line"
  )
}
