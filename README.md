# worksheet

Turns a tax formula into a numbered paper worksheet for someone with a pencil and a calculator. Each
line asks for one simple operation, repeated work is done once, and rate brackets become lookup
charts. Sheets are plain text, 78 columns wide, in Spanish or English.

Build it with `stet build`, which writes tmp/main. Then print a blank sheet or a completed copy:

    tmp/main blank examples/sueldos.formula
    tmp/main fill examples/rent.formula rent=18,000 costs=0 flat=yes

Part of that copy:

     4. Multiply line 1 by 0.35. Round to 2 decimals
        (exactly half goes up).  . . . . . . . . . . . . .   4. [       6,300.00 ]
        > Copy this amount onto line 5. Go to line 6.

     5. Deduction
        Enter the smaller of lines 1 and 2.  . . . . . . .   5. [       6,300.00 ]

It exits with 1 for a mistake in the formula or the figures, 2 for a wrong command line or a file
that can't be read, and 3 if output was lost. The examples' rates are only for illustration.

## Writing a formula

    title "Tax on rent"
    language english                # Leave this out for Spanish.

    input rent "Rent received": money
    input months "Months rented": whole from 1 to 12
    input flat "Do you take the flat deduction?": yes_no

    brackets scale "Monthly tax"
      from 0:     0%
      from 5,000: 10%

    let monthly = round(rent / months, cents)
    let deduction "Deduction" = if flat then min(round(monthly * 35%, cents), 8,000) else 0
    result tax "Tax to pay" = round(scale(monthly - deduction) * months, cents)

A label in quotes is printed on that value's line. It's optional after `let`. There can be several
results.

| To write | Use |
|-|-|
| An input | `money`, `whole` or `decimals 4`, each with an optional `from` and `to`, or `yes_no` |
| A number | `1234.5`, `1,234.50` or `16%` |
| Arithmetic | `+ - * /` and parentheses |
| A cap or a floor | `min(a, b, …)` and `max(a, b, …)`. For "if below zero, enter 0", `max(a - b, 0)` |
| A condition | `if … then … else …`, with `< <= = != >= >`, `and`, `or` and `not` |
| Rounding | `round(x, cents)`, `round(x, pesos)` or `round(x, 4)`, where exactly half goes up. `round_half_down`, `round_down` and `round_up` take the same |
| Marginal rates | `brackets`, with rows such as `from 5,000: 10%`. The fixed amounts are worked out for you |
| An official tariff | `brackets`, with rows such as `from 746.05: 14.32 + 6.40%` |
| One value for each range | `chart`, with rows such as `from 25,000.01: 1.1%` |

Use brackets or a chart by name, as in `scale(income)`.

Arithmetic is exact, and nothing is rounded unless you say so. So a formula is refused if a division
isn't rounded at once, as in `round(a / b * c, cents)`, if a line could have more than 8 decimals, or
if a result could have fractions of a cent that you didn't ask for. NOTES.md has the smaller rules.

## What's proved, and what's tested

A formula is first broken into simple steps, which are then laid out as lines. **On every run, the
lines are checked against the steps** before anything is printed. It's proved that lines which pass
have these properties, whatever the taxpayer's figures:

- Following them to the end gives exactly the value of the steps, for each result.
- The reader is never asked for a later line, or for one that they skipped.
- A subtraction only comes out below zero on a line that's marked to get the minus-sign warning.

It's also proved that each way of rounding goes the right way and by the right amount, and that every
amount falls in exactly one row of a chart. That an unrounded product loses no decimals is checked
on each multiplication.

These are only tested:

- Reading the formula and breaking it into steps, which includes expanding its brackets.
- That the layout always passes the check, and that a sheet only stops for a zero divisor where the
  formula itself divides by zero.
- The printed words, boxes and charts, in both languages.

For those, a simulated taxpayer reads just the printed page of 1,000 made-up formulas, and follows it
for six sets of figures. What they get is compared with an independent calculation in exact
fractions, and with the completed copy.
