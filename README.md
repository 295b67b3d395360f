# worksheet

Turns a tax formula into a numbered paper worksheet for someone with a pencil and a calculator. Each
line asks for one simple operation, earlier lines are reused, and rate brackets become lookup charts.
Sheets are plain text, 78 columns wide, in Spanish unless the formula asks for English.

A sheet assumes a calculator that shows every digit of each answer. If any line multiplies or divides,
it asks for one that shows at least 12, since an 8-digit one is a cent off for 919,200.05 times 0.1088.
Very long amounts can need more than 12, and nothing warns of that.

Build it with `stet build`, which writes tmp/main. Then print a blank sheet or a completed copy:

    tmp/main blank examples/sueldos.formula
    tmp/main fill examples/rent.formula rent=18,000 costs=0 flat=yes

Part of that copy:

     4. Multiply line 1 by 0.35. Round to 2 decimals
        (exactly half goes up).  . . . . . . . . . . . . .   4. [       6,300.00 ]
        > Copy this amount onto line 5. Go to line 6.

     5. Deduction
        Enter the smaller of lines 1 and 2.  . . . . . . .   5. [       6,300.00 ]

It exits with 1 for a mistake in the formula or the figures, 2 for a wrong command line or a file
that can't be read, and 3 if output was lost. The examples' rates are only for illustration.

## Writing a formula

    title "Tax on rent"
    language english                # Leave this out for Spanish.

    input rent "Rent received": money
    input months "Months rented": whole from 1 to 12
    input flat "Do you take the flat deduction?": yes_no

    brackets scale "Monthly tax"
      from 0:     0%
      from 5,000: 10%

    let monthly = round(rent / months, cents)
    let deduction "Deduction" = if flat then min(round(monthly * 35%, cents), 8,000) else 0
    result tax "Tax to pay" = round(scale(monthly - deduction) * months, cents)

A label in quotes is printed on that value's line. It's optional after `let`. There can be several
results.

| To write | Use |
|-|-|
| An input | `money`, `whole` or `decimals 4`, each with an optional `from` and `to`, or `yes_no` |
| A number | `1234.5`, `1,234.50` or `16%` |
| Arithmetic | `+ - * /` and parentheses |
| A cap or a floor | `min(a, b, …)` and `max(a, b, …)`. For "if below zero, enter 0", `max(a - b, 0)` |
| A condition | `if … then … else …`, with `< <= = != >= >`, `and`, `or` and `not` |
| Rounding | `round(x, cents)`, `round(x, pesos)` or `round(x, 4)`, where exactly half goes up. `round_half_down`, `round_down` and `round_up` take the same |
| Marginal rates | `brackets`, with rows such as `from 5,000: 10%`. The fixed amounts are worked out for you |
| An official tariff | `brackets`, with rows such as `from 746.05: 14.32 + 6.40%` |
| One value for each range | `chart`, with rows such as `from 25,000.01: 1.1%` |

Use brackets or a chart by name, as in `scale(income)`. A bracket's rate needs its `%` unless it's
zero, and its fixed amount can't have one. If any value in a `chart` has a `%`, every other needs one
too, unless it's zero.

`and` and `or` are read from left to right, as far as the part that settles the answer. So
`days > 0 and round(pay / days, cents) > 500` is No for someone with 0 days. With the parts in the
other order, the sheet tells them to stop and ask for help.

In `fill`, only a `decimals` input takes a percentage, as in `rate=16%`. `money` and `whole` refuse one.

On the sheet, a `decimals` input's line ends with "If it's a percentage, write it as a decimal: 16% is
0.16." That's left out if the input has fewer than 2 decimals, a `from` of 1 or more, or a `to` above 1.
Only the range tells a rate from another number, so if you want the taxpayer to write 16 for 16%,
declare it with `to 100`, and divide by 100 in the formula.

A percentage is just a number, so `a - 10%` would take off ten cents. A sum or a difference is refused
if it has both money and a number with `%` among its terms, even if either goes by a name. Multiply
instead, as in `a * (1 - 10%)` or `a + a * 16%`. Money is a `money` input, or what's made from money by
`+`, `-`, `*`, `min`, `max`, `sum`, rounding, `brackets`, a branch of `if`, or dividing by something that
isn't money. Nothing else is caught: `a - 0.10`, `1,000 - 10%`, `a - (10% + 5%)`, and money less a rate
from an input, a `chart` or an `if` are all taken as written.

Put a space after each comma between amounts. A call is refused if it has both a comma with no space
after it and a number with a comma, as `min(a,100,200)` and `min(a,5,000)` do. What's within inner
parentheses doesn't count.

Arithmetic is exact, and nothing is rounded unless you say so. So a formula is refused if a division
isn't rounded at once, as in `round(a / b * c, cents)`, if a line could have more than 8 decimals, or
if a result could have fractions of a cent and its outermost step isn't a rounding. So for a result with
4 decimals, write `round(if a > 1 then a / 7 else 0, 4)`. Rounding just the branch is refused, and the
message suggests cents.

A product is only refused for its decimals if, multiplied as written from left to right, it would need
a line with more than 8. So `round(a * 1.0423 * 1.125%, cents)` multiplies by 1.0423 without rounding,
and then by 0.01125. Dividing that by `m` is refused, since the whole product then needs a line.

NOTES.md has the smaller rules.

## Slips that aren't caught

These are taken as written, with no warning, so check a completed copy against a case that you know.

- A missing space joins two amounts. `min(a, 100,200)` caps at 100,200, and `min(a*2,500, 9000)`
  multiplies by 2,500.
- A stray space splits one. `min(a, 12, 900)` caps at 12, and `min(a, 5, 000)` at 0.
- A point is always a decimal point, even in money. `min(a, 12.900)` caps at 12.90, and `fill` takes
  `a=15.000` as 15.00.
- An official tariff's rows aren't checked against each other, so `1,432` for 14.32 or `640%` for 6.40%
  is accepted. So is a `chart` in which every value has lost its `%`.

## Repeating lines for each employer, child or month

Write an item once, in a group:

    input children "Children in school": whole to 3
    each children "Child"
      input paid "Tuition paid": money
      let allowed "Deductible" = min(paid, 12,900)
    end
    result deduction "Deduction" = sum(allowed)

`each` names the count, which is a `whole` input outside any group with a `to` from 1 to 60, and
gives a word for an item. A group holds only `input` and `let`. It can use names from outside,
including an earlier group's sums, and several groups can share a count. Below `end`, a group's names
can only be used as `sum(name)`, which adds that amount over the taxpayer's items, and is 0 for none.
`each`, `end` and `sum` can also be ordinary names.

The sheet has lines for each item, with labels such as "Child 2: Tuition paid". Ahead of any item that
the reader may not have, it asks about the count, and takes them past the rest of the group:

     6. Is line 2 more than 1? . . . . . . . . . . . . . .   6. [ (X) Yes ( ) No ]
        > Yes: Go to line 7.
        > No: Copy line 5 onto line 13. Go to line 14.

Every sum is worked out, even if only one branch needs it, so a zero divisor in an item stops even a
reader who takes the other branch. To protect a division in a group, put its condition in the group too.

`fill` takes the figures of just the items that the count gives, in any order, as in
`children=2 paid.1=15,000 paid.2=8,400.50`. examples/anual.formula is an annual return with employers
and children.

## Mentioning another line in a label

Write a name in braces in the label of an `input`, a `let` or a `result`, and the sheet shows the number
of its line:

    input rent "Rent received": money
    input repairs "Part of line {rent} spent on repairs": money

That prints "Part of line 1 spent on repairs". A label can have several mentions. Each names an input,
a result or a `let` that has a label, with nothing else between the braces, not even a space. Any other
brace in these labels is refused. In the sheet's title, a chart's title or the word for an item, braces
print as they are.

Within a group, one of the group's names means the same item's line, as in the exempt pay of
examples/anual.formula. Outside the group, its names can't be mentioned. Nor can a `let` that's the
same for every item mention one item's line.

A mention isn't a use. It doesn't move a line, and a name that's only mentioned is refused as never
used.

No line may refer to a later line, or to one that its reader may have skipped, so such a mention is
refused too. It's the order on the sheet that counts: the inputs, then the groups, and then the work
that no group needs. A value that only one branch of an `if` needs can only be mentioned from a line
that takes the same answer. So `result r "Net of line {d}" = if q then a - d else a` is refused if `d` is
a `let` that nothing else uses. So is a group's mention of a `let` above it that no group uses.

## What's proved, and what's tested

The command reads a formula, breaks it into simple steps, lays those out as lines, and puts the lines
into words. The proofs cover the steps and the lines, for every formula that's accepted and all the
figures that its inputs allow. Reading the formula and printing the words are only tested.
**On every run, the lines are checked against the steps** before anything is printed, and the rules
below are proved of any lines that pass.

Proved:

- Following the lines to the end gives each result exactly as the formula states it, in exact
  fractions that are rounded only where and how it says. That covers regrouped sums and products,
  rounding that's moved into a branch or a bracket, and the fixed amounts of marginal brackets.
  src/meaning.stet says what a formula means, and src/guarantee.stet has the claim.
- That includes groups: a sum counts each item that the taxpayer has exactly once, and no other.
- The reader never comes to a line that asks for a figure of an item that they don't have.
- Each way of rounding goes the right way and by the right amount. A product that isn't rounded loses
  no decimals, and every amount falls in exactly one row of a chart.
- The reader is never asked for a later line, or for one that they skipped.
- A mention points to a line that carries the named value's label, and never to another item's line.
  It never points to a later line, or to one that its reader skipped.
- Every subtraction that can come out below zero is picked for a warning, and so is every division
  that can meet a zero.
- Filling in a copy only stops at a line whose divisor is zero, or whose exact amount has more than
  15 digits before the point.
- `fill` only calculates with figures that are within their inputs' ranges and decimals. It refuses a
  percentage for an input that doesn't take one.

Only tested:

- Reading the formula's text, which includes refusing likely slips, such as a chart's missing `%` or a
  percentage that's added to money, and deciding which inputs take a percentage. Reading numbers, and
  matching figures to inputs by name and by item number.
- That `fill` refuses a figure that's out of range or has too many decimals, rather than changing it
  to fit.
- That a formula is refused only for a mistake or a stated limit, such as a product's decimals, and that
  the layout always passes the check. If it didn't, the command would stop with a panic and print no
  sheet.
- That a sheet stops for a zero divisor just when the formula, read from left to right, divides by
  zero. The proof of the results counts such a quotient as 0, so it wouldn't notice a sheet that went
  on with that, or one that stopped when it needn't. That an item which the taxpayer doesn't have
  never stops them is part of this.
- That a divisor such as `1 + rate` gets no warning of zero.
- That each label is on its own value's line, with its own item's number, and that repeated work is
  done once. The exception is a division that's warned of zero and that some readers don't need, which
  each branch repeats. Each group also asks its own questions, and each sum has its own running total.
- Finding the mentions in a label, refusing those of a group's names from outside it, and printing the
  number in place of the braces. That a mention shows its own value's line also rests on each label
  being on that line and having the right name and item.
- The order of a group's lines, and that each of the taxpayer's figures is asked for just once.
- That the command doesn't crash. The proofs are about runs that don't, though rounding is proved
  never to.
- The printed words, warnings, boxes and charts, in both languages, and that a completed copy is the
  blank sheet outside its boxes. That includes the advice on rates and on the calculator.

Most of that is tested by a simulated taxpayer, who reads just the printed page of 1,000 made-up
formulas and follows it for six sets of figures. Each formula has its own charts, labels, and inputs
with their decimals and ranges. What the taxpayer gets, for each result and each labeled line, is
compared with an independent calculation in exact fractions, and with the completed copy. Another 1,000
formulas have up to four groups of up to three items, and are followed for two sets of figures. Six
made-up mentions are tried in each of 600 formulas. A mention has to show the right line. It may only
be refused if it's outside its group, or if the printed sheet leaves some doubt that its reader has
filled in that line. The refusals are tried on 3,000 made-up sums and 6,000 made-up products.
