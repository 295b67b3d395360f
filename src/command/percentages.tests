// Runs the whole command on percentages, in a taxpayer's figures and in a formula.
import server/scenarios
import ../main { refusal, run_on }

test "a percentage is refused for an amount" with scenarios {
  formula = `title "T" input pay "Pay": money input days "Days": whole result r "R" = pay * days`
  expect run_on(formula, "fill f pay=50% days=10") == refusal("pay: expected a number with no %")
  expect run_on(formula, "fill f pay=50 days=1,000%")
    == refusal("days: expected a number with no %")
}

test "just the inputs that are declared with `decimals` take a percentage" with scenarios {
  kind = each("money", "whole", "decimals 0", "decimals 2", "decimals 8")
  formula =
    `title "T" input x "X": ` + kind + each("", " from 1 to 5") + ` result r "R" = round(x, 0)`
  plain = run_on(formula, "fill f x=2")
  expect plain.exit_code == 0
  expect run_on(formula, "fill f x=200%")
    == if kind.starts_with("decimals") { plain } else { refusal("x: expected a number with no %") }
}

test "an input that may be a rate says how to write a percentage" with scenarios {
  formula = """
    title "Tasas"
    input tasa "Tasa": decimals 4 to 100%
    input puntos "Puntos": decimals 2 to 100
    input factor "Factor": decimals 4 from 1
    input horas "Horas": decimals 1
    result mayor "El mayor" = round(max(tasa, puntos, factor, horas), 4)
    """
  printed = run_on(formula, "blank f")
  expect printed.exit_code == 0
  expect printed.stdout == """
    Tasas
    ==============================================================================
    Llene las líneas en orden. Redondee solo donde se indique.

    1. Tasa
       Anote el número con hasta 4 decimales, de 0 a 1. Si
       es un porcentaje, anótelo como decimal: 16% es 0.16.  1. [________________]

    2. Puntos
       Anote el número con hasta 2 decimales, de 0 a 100. .  2. [________________]

    3. Factor
       Anote el número con hasta 4 decimales, de 1 en
       adelante.  . . . . . . . . . . . . . . . . . . . . .  3. [________________]

    4. Horas
       Anote el número con hasta 1 decimal. . . . . . . . .  4. [________________]

    5. RESULTADO: El mayor
       Compare las líneas 1, 2, 3 y 4. Anote la cantidad
       mayor. . . . . . . . . . . . . . . . . . . . . . . .  5. [________________]

    """
}

const added_to_money =
  "a percentage can't be added to money or taken from it, so multiply instead, "
    + "as in a * (1 - 10%)"

test "a percentage that's added to money, or taken from it, is refused" with scenarios {
  discount = """
    title "Discount"
    language english
    input a "Price": money
    result r "To pay" = round(a - 10%, cents)
    """
  vat = """
    title "VAT"
    language english
    input price "Price": money
    input refund "Refund": money
    let vat "VAT rate" = 16%
    let net = max(price - refund, 0)
    result total "Total" = round(net + vat, cents)
    """
  expect run_on(discount, "fill f a=1,000") == refusal("f:4:31: {added_to_money}")

  expect run_on(vat, "blank f") == refusal("f:7:36: {added_to_money}")
}

test "such a percentage is reported ahead of a name that isn't defined, even one above it"
    with scenarios {
  formula = """
    title "Discount"
    language english
    input a "Price": money
    let net = a - refnud
    result r "To pay" = round(net - 10%, cents)
    """
  expect run_on(formula, "blank f") == refusal("f:5:33: {added_to_money}")
}
