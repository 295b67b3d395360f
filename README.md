# worksheet

`worksheet` turns a tax formula into a numbered paper worksheet. Staff at a taxpayer center write the
formula, and the taxpayer follows the sheet with a pencil and a calculator. Each line asks for one simple
operation, earlier lines are reused, and rate brackets become lookup charts. Sheets are plain text, 78
columns wide, and they're in Spanish unless the formula asks for English.

This page starts with an example, and then shows how to write a formula. [Limits](#limits) says what's
refused and what isn't caught, and the last section says
[what's proved and what's only tested](#whats-proved-and-whats-tested).

## An example

This formula is in examples/rent.formula. Like the others in that folder, its rates are only for
illustration.

    # The figures are made up.
    title "Tax on rent"
    language english

    input rent "Rent received": money
    input costs "Costs that you have receipts for": money
    input flat "Do you take the flat 35% deduction?": yes_no

    brackets scale "Tax on rental profit"
      from 0:      0%
      from 5,000:  10%
      from 20,000: 21.36%

    let deduction "Deduction" =
      if flat then round(rent * 35%, cents) else min(costs, rent)
    result tax "Tax to pay" = round(scale(rent - deduction), cents)

Build the program, which writes tmp/main, and then ask for a copy that's completed with one taxpayer's
figures:

    stet build
    tmp/main fill examples/rent.formula rent=18,000 costs=0 flat=yes

It prints this:

    Tax on rent
    ==============================================================================
    Fill in the lines in order. Round only where a line says to.
    Use a calculator that shows at least 12 digits.
    The arrows (>) say how to go on. Leave the lines that you skip blank.
    If you write a minus sign (-), use it on the calculator too (the +/- key). A
    negative number is less than zero. To round one, round its digits and keep its
    sign.

     1. Rent received
        Enter the amount.  . . . . . . . . . . . . . . . .   1. [      18,000.00 ]

     2. Costs that you have receipts for
        Enter the amount.  . . . . . . . . . . . . . . . .   2. [           0.00 ]

     3. Do you take the flat 35% deduction?
        Mark Yes or No.  . . . . . . . . . . . . . . . . .   3. [ (X) Yes ( ) No ]
        > Yes: Go to line 4.
        > No: Go to line 5.

     4. Multiply line 1 by 0.35. Round to 2 decimals
        (exactly half goes up).  . . . . . . . . . . . . .   4. [       6,300.00 ]
        > Copy this amount onto line 5. Go to line 6.

     5. Deduction
        Enter the smaller of lines 1 and 2.  . . . . . . .   5. [       6,300.00 ]

     6. Subtract line 5 from line 1. If the answer is
        below zero, write it with a minus sign (-).  . . .   6. [      11,700.00 ]

     7. In chart 1, find the row for line 6. Enter the
        value in its "Lower limit" column. . . . . . . . .   7. [          5,000 ]

     8. Subtract line 7 from line 6. If the answer is
        below zero, enter 0. . . . . . . . . . . . . . . .   8. [       6,700.00 ]

     9. In chart 1, find the row for line 6. Enter the
        value in its "Rate" column.  . . . . . . . . . . .   9. [           0.10 ]

    10. Multiply line 8 by line 9. Round to 2 decimals
        (exactly half goes up).  . . . . . . . . . . . . .  10. [         670.00 ]

    11. In chart 1, find the row for line 6. Enter the
        value in its "Fixed amount" column.  . . . . . . .  11. [              0 ]

    12. RESULT: Tax to pay
        Add lines 10 and 11. . . . . . . . . . . . . . . .  12. [         670.00 ]

    Chart 1. Tax on rental profit
    +------------+---------------+-------------+--------+--------------+
    |   At least | But less than | Lower limit |   Rate | Fixed amount |
    +------------+---------------+-------------+--------+--------------+
    | no minimum |         5,000 |           0 | 0.0000 |            0 |
    |      5,000 |        20,000 |       5,000 | 0.1000 |            0 |
    |     20,000 |    no maximum |      20,000 | 0.2136 |        1,500 |
    +------------+---------------+-------------+--------+--------------+

To print the same sheet with empty boxes, ready to hand out, run `tmp/main blank examples/rent.formula`.

The command exits with 1 for a mistake in the formula or the figures, with 2 for a wrong command line or
a file that can't be read, and with 3 if output was lost.

## Writing a formula

A formula starts with its `title`. Add `language english` after that, or leave it out for Spanish. An
`input` asks the taxpayer for a figure, a `let` names a value, and a `result` is what the sheet works
out. There can be several results. A label in quotes is printed on that value's line, and it's optional
after `let`. A `#` starts a comment.

| To write | Use |
|-|-|
| An input | `money`, `whole` or `decimals 4`, each with an optional range, as in `whole from 1 to 12`, or `yes_no` |
| A number | `1234.5`, `1,234.50` or `16%` |
| Arithmetic | `+ - * /` and parentheses |
| A cap or a floor | `min(a, b, …)` and `max(a, b, …)`. For "if below zero, enter 0", `max(a - b, 0)` |
| A condition | `if … then … else …`, with `< <= = != >= >`, `and`, `or` and `not` |
| Rounding | `round(x, cents)`, `round(x, pesos)` or `round(x, 4)`, where exactly half goes up. `round_half_down`, `round_down` and `round_up` take the same |
| Marginal rates | `brackets`, with rows such as `from 5,000: 10%`. The fixed amounts are worked out for you |
| An official tariff | `brackets`, with rows such as `from 746.05: 14.32 + 6.40%` |
| One value for each range | `chart`, with rows such as `from 25,000.01: 1.1%` |

Use brackets or a chart by name, as in `scale(income)`. Put a space after each comma between amounts.

Arithmetic is exact, and nothing is rounded unless you say so. Round each division at once, as in
`round(a / b * c, cents)`, and round any result that could have fractions of a cent.

A percentage is just a number, so multiply by it, as in `a * (1 - 10%)` or `a + a * 16%`. To ask the
taxpayer for a rate, use an input such as `decimals 4`. Its line then ends with "If it's a percentage,
write it as a decimal: 16% is 0.16.", and `fill` takes `rate=16%` for it. If you want them to write 16
for 16%, declare it with `to 100`, and divide by 100 in the formula.

`and` and `or` are read from left to right, as far as the part that settles the answer. So
`days > 0 and round(pay / days, cents) > 500` is No for someone with 0 days. With the parts in the
other order, the sheet tells them to stop and ask for help.

### Repeating lines for each employer, child or month

Write an item once, in a group:

    title "Tuition"
    language english
    input children "Children in school": whole to 3
    each children "Child"
      input paid "Tuition paid": money
      let allowed "Deductible" = min(paid, 12,900)
    end
    result deduction "Deduction" = sum(allowed)

`each` names the input that counts the items, and gives a word for an item. A group holds `input` and
`let`. It can use names from outside, including an earlier group's sums, and several groups can share a
count. Below `end`, `sum(name)` adds one of the group's amounts over the taxpayer's items, and is 0 for
none. `each`, `end` and `sum` can also be ordinary names.

`fill` takes the figures of just the items that the count gives, in any order. For
`children=2 paid.1=15,000 paid.2=8,400.50`, these are lines 4 to 6 of that formula's sheet:

     4. Child 1: Deductible
        Enter the smaller of line 3 and the number 12,900.   4. [      12,900.00 ]

     5. Is line 1 more than 1? . . . . . . . . . . . . . .   5. [ (X) Yes ( ) No ]
        > Yes: Go to line 6.
        > No: Copy line 4 onto line 12. You have finished.

     6. Child 2: Tuition paid
        Enter the amount.  . . . . . . . . . . . . . . . .   6. [       8,400.50 ]

As line 5 shows, the sheet asks about the count ahead of any item that the reader may not have, and takes
them past the rest of the group. examples/anual.formula is an annual return with employers and children.

### Mentioning another line in a label

Write a name in braces in the label of an `input`, a `let` or a `result`, and the sheet shows the number
of its line:

    title "Repairs"
    language english
    input rent "Rent received": money
    input repairs "Part of line {rent} spent on repairs": money
    result net "Net rent" = max(rent - repairs, 0)

Line 2 of that sheet is labeled "Part of line 1 spent on repairs". A label can have several mentions.
Within a group, one of the group's names means the same item's line, as in the exempt pay of
examples/anual.formula. In the sheet's title, a chart's title or the word for an item, braces print as
they are.

## Limits

A formula that's refused gets a message, and no sheet is printed. NOTES.md has the finer points of these
rules, and says how a sheet's lines are laid out.

### Slips that aren't caught

These are taken as written, with no warning, so check a completed copy against a case that you know.

- A missing space joins two amounts. `min(a, 100,200)` caps at 100,200, and `min(a*2,500, 9000)`
  multiplies by 2,500.
- A stray space splits one. `min(a, 12, 900)` caps at 12, and `min(a, 5, 000)` at 0.
- A point is always a decimal point, even in money. `min(a, 12.900)` caps at 12.90, and `fill` takes
  `a=15.000` as 15.00.
- An official tariff's rows aren't checked against each other, so `1,432` for 14.32 or `640%` for 6.40%
  is accepted. So is a `chart` in which every value has lost its `%`.
- A rate can still be taken from money in some ways. `a - 0.10`, `1,000 - 10%`, `a - (10% + 5%)`, and
  money less a rate from an input, a `chart` or an `if` are all accepted.

### Rounding and decimals

- A formula is refused if a division isn't rounded at once, or if a line could have more than 8 decimals.
- A result that could have fractions of a cent is refused unless its outermost step is a rounding. So for
  a result with 4 decimals, write `round(if a > 1 then a / 7 else 0, 4)`. Rounding just the branch is
  refused, and the message suggests cents.
- A product is only refused for its decimals if, multiplied as written from left to right, it would need
  a line with more than 8. So `round(a * 1.0423 * 1.125%, cents)` multiplies by 1.0423 without rounding,
  and then by 0.01125. Dividing that product by `m` is refused, since all of it then needs a line.
- The order of the factors therefore matters, and `round(1.0423 * 1.125% * a, cents)` is refused. Putting
  `a` first makes it fit. The message suggests rounding a part, but that can change the result: for
  1,000.78 the whole product gives 11.74, and rounding `a * 1.0423` to cents first gives 11.73.

### Percentages and commas

- A sum or a difference is refused if it has both money and a number with `%` among its terms, even if
  either goes by a name, since `a - 10%` would take off ten cents. Money is a `money` input, or what's
  made from money by `+`, `-`, `*`, `min`, `max`, `sum`, rounding, `brackets`, a branch of `if`, or
  dividing by something that isn't money. Nothing else is caught.
- A bracket's rate needs its `%` unless it's zero, and its fixed amount can't have one. If any value in a
  `chart` has a `%`, every other needs one too, unless it's zero.
- In `fill`, only a `decimals` input takes a percentage. `money` and `whole` refuse one.
- Only its range tells a rate from another number. The sheet's advice on writing a percentage is left out
  if the input has fewer than 2 decimals, a `from` of 1 or more, or a `to` above 1.
- A call is refused if it has both a comma with no space after it and a number with a comma, as
  `min(a,100,200)` and `min(a,5,000)` do. What's within inner parentheses doesn't count.

### Names and groups

- A name that's never used is refused, since it's likely a forgotten part of the formula.
- A group's count has to be a `whole` input outside any group, with a `to` from 1 to 60.
- A group holds only `input` and `let`. Below `end`, its names can only be used as `sum(name)`.
- Every sum is worked out, even if only one branch needs it, so a zero divisor in an item stops even a
  reader who takes the other branch. To protect a division in a group, put its condition in the group too.

### Mentions

- A mention names an input, a result or a `let` that has a label, with nothing else between the braces,
  not even a space. Any other brace in the label of an `input`, a `let` or a `result` is refused.
- A group's names can't be mentioned from outside it. Nor can a `let` that's the same for every item
  mention one item's line.
- A mention isn't a use. It doesn't move a line, and a name that's only mentioned is refused as never
  used.
- A mention of a later line is refused. It's the order on the sheet that counts: the inputs, then the
  groups, and then the work that no group needs. So a group can't mention a `let` above it that no group
  uses.
- A mention of a line that the reader may have skipped is refused too. A value that only one branch of an
  `if` needs can only be mentioned from a line that takes the same answer. So
  `result r "Net of line {d}" = if q then a - d else a` is refused if `d` is a `let` that nothing else
  uses.

### Sizes and calculators

- An amount has at most 15 digits before the point, a sheet has at most 10,000 lines, and nesting goes
  about 200 deep. Anything more is refused.
- Branches may each repeat a division whose divisor could be zero, so a chain of conditions over one can
  double the sheet at each link. A dozen links can make it too long.
- An amount that's too long for its box widens that row of the completed copy, and is never cut. A very
  long word in a label, or a chart of very long numbers, goes past 78 columns too.
- A sheet assumes a calculator that shows every digit of each answer. If any line multiplies or divides,
  it asks for one that shows at least 12, since an 8-digit one is a cent off for 919,200.05 times 0.1088.
  Very long amounts can need more than 12, and nothing warns of that.

## What's proved, and what's tested

The command reads a formula, breaks it into simple steps, lays those out as lines, and puts the lines
into words. The proofs cover the steps and the lines, for every formula that's accepted and all the
figures that its inputs allow. Reading the formula and printing the words are only tested.
**On every run, the lines are checked against the steps** before anything is printed, and the rules
below are proved of any lines that pass.

These rules are proved:

- Following the lines to the end gives each result exactly as the formula states it, in exact
  fractions that are rounded only where and how it says. That covers regrouped sums and products,
  rounding that's moved into a branch or a bracket, and the fixed amounts of marginal brackets.
  src/meaning.stet says what a formula means, and src/guarantee.stet has the claim.
- That includes groups: a sum counts each item that the taxpayer has exactly once, and no other.
- The reader never comes to a line that asks for a figure of an item that they don't have.
- Each way of rounding goes the right way and by the right amount. A product that isn't rounded loses
  no decimals, and every amount falls in exactly one row of a chart.
- The reader is never asked for a later line, or for one that they skipped.
- A mention points to a line that carries the named value's label, and never to another item's line.
  It never points to a later line, or to one that its reader skipped.
- Every subtraction that can come out below zero is picked for a warning, and so is every division
  that can meet a zero.
- Filling in a copy only stops at a line whose divisor is zero, or whose exact amount has more than
  15 digits before the point.
- `fill` only calculates with figures that are within their inputs' ranges and decimals. It refuses a
  percentage for an input that doesn't take one.

These things are only tested:

- The formula's text is read correctly, and likely slips are refused, such as a chart's missing `%` or a
  percentage that's added to money. Numbers are read correctly, the right inputs take a percentage, and
  figures are matched to inputs by name and by item number.
- `fill` refuses a figure that's out of range or has too many decimals, rather than changing it to fit.
- A formula is refused only for a mistake or a stated limit, such as a product's decimals, and the layout
  always passes the check. If it didn't, the command would stop with a panic and print no sheet.
- A sheet stops for a zero divisor just when the formula, read from left to right, divides by zero, and
  an item that the taxpayer doesn't have never stops them. The proof of the results counts such a
  quotient as 0, so it wouldn't notice a sheet that went on with that, or one that stopped when it
  needn't.
- A divisor such as `1 + rate` gets no warning of zero.
- Each label is on its own value's line, with its own item's number.
- Repeated work is done once. The exception is a division that's warned of zero and that some readers
  don't need, which each branch repeats. Each group also asks its own questions, and each sum has its own
  running total.
- The mentions in a label are found, those of a group's names are refused from outside it, and the number
  is printed in place of the braces. That a mention shows its own value's line also rests on each label
  being on that line and having the right name and item.
- A group's lines come in the right order, and each of the taxpayer's figures is asked for just once.
- The command doesn't crash. The proofs are about runs that don't, though rounding is proved never to.
- The printed words, warnings, boxes and charts are right in both languages, including the advice on
  rates and on the calculator. A completed copy is the blank sheet outside its boxes.

Most of that is tested by a simulated taxpayer, who reads just the printed page of 1,000 made-up
formulas and follows it for six sets of figures. Each formula has its own charts, labels, and inputs
with their decimals and ranges. What the taxpayer gets, for each result and each labeled line, is
compared with an independent calculation in exact fractions, and with the completed copy. Another 1,000
formulas have up to four groups of up to three items, and are followed for two sets of figures. Six
made-up mentions are tried in each of 600 formulas. A mention has to show the right line. It may only
be refused if it's outside its group, or if the printed sheet leaves some doubt that its reader has
filled in that line. The refusals are tried on 3,000 made-up sums and 6,000 made-up products.

To check all of this, run `stet prove --thorough`, and then `stet test --thorough --scripts`.
