// Runs the whole command on mentions in labels.
import server/scenarios
import ../main { refusal, run_on }

test "a mention is printed as its line's number" with scenarios {
  formula = """
    title "Rent"
    language english
    input rent "Rent received": money
    input repairs "Part of line \{rent} spent on repairs": money
    let net "Net rent" = max(rent - repairs, 0)
    result tax "Tax (10% of line \{net})" = round(net * 10%, cents)
    """
  printed = run_on(formula, "blank f")
  expect printed.exit_code == 0
  expect printed.stdout == """
    Rent
    ==============================================================================
    Fill in the lines in order. Round only where a line says to.
    Use a calculator that shows at least 12 digits.

    1. Rent received
       Enter the amount.  . . . . . . . . . . . . . . . . .  1. [________________]

    2. Part of line 1 spent on repairs
       Enter the amount.  . . . . . . . . . . . . . . . . .  2. [________________]

    3. Net rent
       Subtract line 2 from line 1. If the answer is below
       zero, enter 0. . . . . . . . . . . . . . . . . . . .  3. [________________]

    4. RESULT: Tax (10% of line 3)
       Multiply line 3 by 0.10. Round to 2 decimals
       (exactly half goes up).  . . . . . . . . . . . . . .  4. [________________]

    """
}

test "in a group, a mention is of the same item's line" with scenarios {
  formula = """
    title "Sueldos"
    input patrones "Patrones que tuvo": whole from 1 to 2
    each patrones "Patrón"
      input sueldo "Sueldo del año": money
      input exento "Parte exenta de la línea \{sueldo}": money
      let gravado "Sueldo gravado" = max(sueldo - exento, 0)
    end
    result total "Total de los patrones de la línea \{patrones}" = sum(gravado)
    """
  printed = run_on(
    formula,
    "fill f patrones=2 sueldo.1=180,000 exento.1=3,000 sueldo.2=96,400.50 exento.2=400",
  )
  expect printed.exit_code == 0
  expect printed.stdout == """
    Sueldos
    ==============================================================================
    Llene las líneas en orden. Redondee solo donde se indique.
    Las flechas (>) indican cómo seguir. Deje en blanco las líneas que salte.

    1. Patrones que tuvo
       Anote un número entero, de 1 a 2.  . . . . . . . . .  1. [              2 ]

    2. Patrón 1: Sueldo del año
       Anote la cantidad. . . . . . . . . . . . . . . . . .  2. [     180,000.00 ]

    3. Patrón 1: Parte exenta de la línea 2
       Anote la cantidad. . . . . . . . . . . . . . . . . .  3. [       3,000.00 ]

    4. Patrón 1: Sueldo gravado
       A la línea 2 réstele la línea 3. Si da menos de
       cero, anote 0. . . . . . . . . . . . . . . . . . . .  4. [     177,000.00 ]

    5. ¿Es la línea 1 mayor que 1?  . . . . . . . . . . . .  5. [ (X) Sí  ( ) No ]
       > Sí: Pase a la línea 6.
       > No: Copie la línea 4 en la línea 9. Ya terminó.

    6. Patrón 2: Sueldo del año
       Anote la cantidad. . . . . . . . . . . . . . . . . .  6. [      96,400.50 ]

    7. Patrón 2: Parte exenta de la línea 6
       Anote la cantidad. . . . . . . . . . . . . . . . . .  7. [         400.00 ]

    8. Patrón 2: Sueldo gravado
       A la línea 6 réstele la línea 7. Si da menos de
       cero, anote 0. . . . . . . . . . . . . . . . . . . .  8. [      96,000.50 ]

    9. RESULTADO: Total de los patrones de la línea 1
       Sume las líneas 4 y 8. . . . . . . . . . . . . . . .  9. [     273,000.50 ]

    """
}

test "a label can have several mentions, and the title has none" with scenarios {
  formula = """
    title "Pago \{anual}"
    input impuesto_del_año "Impuesto del año": money
    input retención "Impuesto retenido": money
    result saldo "Saldo (líneas \{impuesto_del_año} y \{retención})" = max(impuesto_del_año - retención, 0)
    result mitad "Primer pago, la mitad de la línea \{saldo}" = round(saldo / 2, cents)
    """
  printed = run_on(formula, "fill f impuesto_del_año=1,000.01 retención=250")
  expect printed.exit_code == 0
  expect printed.stdout == """
    Pago \{anual}
    ==============================================================================
    Llene las líneas en orden. Redondee solo donde se indique.
    Use una calculadora que muestre al menos 12 dígitos.

    1. Impuesto del año
       Anote la cantidad. . . . . . . . . . . . . . . . . .  1. [       1,000.01 ]

    2. Impuesto retenido
       Anote la cantidad. . . . . . . . . . . . . . . . . .  2. [         250.00 ]

    3. RESULTADO: Saldo (líneas 1 y 2)
       A la línea 1 réstele la línea 2. Si da menos de
       cero, anote 0. . . . . . . . . . . . . . . . . . . .  3. [         750.01 ]

    4. RESULTADO: Primer pago, la mitad de la línea 3
       Divida la línea 3 entre 2. Redondee a 2 decimales
       (justo a la mitad, hacia arriba).  . . . . . . . . .  4. [         375.01 ]

    """
}

test "a label is wrapped after its mentions are replaced" with scenarios {
  name = "a_very_long_name".repeat(5)
  words = "Part of line MENTION that was spent on repairs, and not on anything else".repeat(2)
  formula = "title \"T\" input {name} \"A\": money result r \"{words}\" = {name} + 1"
  typed_by_hand = run_on(formula.replace("MENTION", "1"), "blank f")
  expect typed_by_hand.exit_code == 0
  expect run_on(formula.replace("MENTION", "\{{name}}"), "blank f") == typed_by_hand
}

test "a mention that won't do is placed by line and column, and nothing is printed" with scenarios {
  opening = "title \"Rent\"\nlanguage english\ninput rent \"Rent received\": money\n"
  for (rows, message) in [
    (
      `result tax "Tax on line {rnet}" = round(rent * 10%, cents)`,
      "f:4:25: can't mention `rnet`, since it isn't defined",
    ),
    (
      "let excess = max(rent - 500, 0)\n"
        + `result tax "Tax on line {excess}" = round(excess * 10%, cents)`,
      "f:5:25: can't mention `excess`, since it has no label",
    ),
    (
      "input deposit \"Deposit\": money\n"
        + `result tax "Tax, leaving out line {deposit}" = round(rent * 10%, cents)`,
      "f:4:7: `deposit` is never used",
    ),
    (
      `result tax "Tax on line {rent" = round(rent * 10%, cents)`,
      "f:4:25: `\{rent` isn't a mention, which is just a name between braces",
    ),
    (
      `input paid "Paid of line {due}": money result due "Due" = rent - paid`,
      "f:4:26: can't mention `due`, since its line, 3, comes after this label's, 2",
    ),
    (
      `let more "More" = rent + 1 result due "See {more}" = if rent > 9 then more else 0`,
      "f:4:44: can't mention `more`, since someone who fills in line 4 may have skipped its line",
    ),
  ] {
    expect run_on(opening + rows, "blank f") == refusal(message)
    expect run_on(opening + rows, "fill f rent=10") == refusal(message)
  }

  outside = """
    title "Tuition"
    language english
    input children "Children": whole to 2
    each children "Child"
      input paid "Tuition paid": money
    end
    result total "Total of line \{paid}" = sum(paid)
    """
  expect run_on(outside, "blank f")
    == refusal("f:7:29: can't mention `paid`, since this label is outside its group")
}
