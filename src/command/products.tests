// Runs the whole command on products and quotients.
import server/scenarios
import ../main { refusal, results, run_on }

test "a sheet that multiplies asks for a calculator with enough digits" with scenarios {
  formula = """
    title "Surcharge"
    language english
    input a "Tax owed": money
    input rate "Yearly rate": decimals 2
    result r "Surcharge" = round(a * (1 - 10%) * (rate + 2%), cents)
    """
  completed = run_on(formula, "fill f a=1,000 rate=16%")
  expect completed.exit_code == 0
  expect completed.stdout == """
    Surcharge
    ==============================================================================
    Fill in the lines in order. Round only where a line says to.
    Use a calculator that shows at least 12 digits.

    1. Tax owed
       Enter the amount.  . . . . . . . . . . . . . . . . .  1. [       1,000.00 ]

    2. Yearly rate
       Enter the number with up to 2 decimals. If it's a
       percentage, write it as a decimal: 16% is 0.16.  . .  2. [           0.16 ]

    3. Add line 2 and the number 0.02.  . . . . . . . . . .  3. [           0.18 ]

    4. Multiply line 1 by 0.90. Don't round.  . . . . . . .  4. [         900.00 ]

    5. RESULT: Surcharge
       Multiply line 3 by line 4. Round to 2 decimals
       (exactly half goes up).  . . . . . . . . . . . . . .  5. [         162.00 ]

    """
}

const late_payment = """
  title "Late payment"
  language english
  input a "Tax owed": money
  let factor = 1.0423
  result r "Surcharge" = round(a * factor * 1.125%, cents)
  """

test "fixed numbers whose product is too long for a line are multiplied in turn" with scenarios {
  completed = run_on(late_payment, "fill f a=1,000.78")
  expect completed.exit_code == 0
  expect completed.stdout == """
    Late payment
    ==============================================================================
    Fill in the lines in order. Round only where a line says to.
    Use a calculator that shows at least 12 digits.

    1. Tax owed
       Enter the amount.  . . . . . . . . . . . . . . . . .  1. [       1,000.78 ]

    2. Multiply line 1 by 1.0423. Don't round.  . . . . . .  2. [   1,043.112994 ]

    3. RESULT: Surcharge
       Multiply line 2 by 0.01125. Round to 2 decimals
       (exactly half goes up).  . . . . . . . . . . . . . .  3. [          11.74 ]

    """
}

test "each part in parentheses is multiplied by itself if nothing else fits" with scenarios {
  formula = """
    title "Two factors"
    language english
    input a "First": money
    input b "Second": money
    result r "Product" = round(a * 1.04235 * (b * 1.125%), cents)
    """
  completed = run_on(formula, "fill f a=1,000.78 b=12.50")
  expect completed.exit_code == 0
  expect completed.stdout == """
    Two factors
    ==============================================================================
    Fill in the lines in order. Round only where a line says to.
    Use a calculator that shows at least 12 digits.

    1. First
       Enter the amount.  . . . . . . . . . . . . . . . . .  1. [       1,000.78 ]

    2. Second
       Enter the amount.  . . . . . . . . . . . . . . . . .  2. [          12.50 ]

    3. Multiply line 1 by 1.04235. Don't round. . . . . . .  3. [   1,043.163033 ]

    4. Multiply line 2 by 0.01125. Don't round. . . . . . .  4. [       0.140625 ]

    5. RESULT: Product
       Multiply line 3 by line 4. Round to 2 decimals
       (exactly half goes up).  . . . . . . . . . . . . . .  5. [         146.69 ]

    """
}

test "a product that starts with fixed numbers is refused if theirs is too long" with scenarios {
  formula = """
    title "Late payment"
    language english
    input a "Tax owed": money
    result r "Surcharge" = round(1.0423 * 1.125% * a, cents)
    """
  expect run_on(formula, "fill f a=1,000.78")
    == refusal("f:4:30: this can have more than 8 decimals, so round it or a part of it")
}

test "a product is still refused if it has to be written in full to be divided" with scenarios {
  formula =
    late_payment.replace("1.125%", "1.125% / m") + "\ninput m \"Months\": whole from 1 to 12"
  expect run_on(formula, "blank f")
    == refusal("f:5:30: this can have more than 8 decimals, so round it or a part of it")
}

test "taking VAT out of a price has no warning of zero" with scenarios {
  formula = """
    title "Price without VAT"
    language english
    input total "Total paid": money
    input rate "VAT rate": decimals 4
    result price "Price" = round(total / (1 + rate), cents)
    """
  expect run_on(formula, "fill f total=1,000 rate=16%").stdout == """
    Price without VAT
    ==============================================================================
    Fill in the lines in order. Round only where a line says to.
    Use a calculator that shows at least 12 digits.

    1. Total paid
       Enter the amount.  . . . . . . . . . . . . . . . . .  1. [       1,000.00 ]

    2. VAT rate
       Enter the number with up to 4 decimals. If it's a
       percentage, write it as a decimal: 16% is 0.16.  . .  2. [           0.16 ]

    3. Add line 2 and the number 1. . . . . . . . . . . . .  3. [           1.16 ]

    4. RESULT: Price
       Divide line 1 by line 3. Round to 2 decimals
       (exactly half goes up).  . . . . . . . . . . . . . .  4. [         862.07 ]

    """
}

const daily_pay = """
  title "Daily pay"
  language english
  input pay "Pay": money
  input days "Days": whole
  result bonus "Bonus" = if days > 0 and round(pay / days, cents) > 500 then 100 else 0
  """

test "a part of a condition protects a later division, and not an earlier one" with scenarios {
  expect results(daily_pay, "pay=1,000 days=0") == ["0"]
  expect results(daily_pay, "pay=1,000 days=1") == ["100"]
  expect results(daily_pay, "pay=1,000 days=2") == ["0"]

  swapped = daily_pay.replace("days > 0 and ", "").replace(" then", " and days > 0 then")
  expect run_on(swapped, "fill f pay=1,000 days=0")
    == refusal("with these figures, line 3 divides by zero")
}
