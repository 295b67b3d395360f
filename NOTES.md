# Notes

## Open questions about the spec
None.

## Rules that must always hold
1. If I follow the sheet, I get the formula's result to the cent.
2. No line asks me for a later line, or for one that I was told to skip. Nor does its label mention
   one.
3. Wherever a subtraction could go below zero, the sheet tells me what to do.
4. Nothing is rounded unless the formula says so, and then it's rounded the way that it says.
5. Each line asks me for one simple operation, and every amount falls in exactly one row of a chart.
6. The completed copy is the blank sheet, filled in as I would fill it in.
7. Wherever a divisor could be zero, the sheet tells me what to do.
8. A label is always on the line of its own value.
9. The sheet tells me to stop just when the formula, read from left to right, divides by zero. Every
   sum counts as read, for all of my items, even if only a branch that I don't take needs it.
10. I'm never asked for a figure of an item that I don't have, and each that I do have counts exactly
    once.
11. A mention always shows the number of that value's own line. In a group, that's the same item's.
12. Mentions change nothing but their own numbers.

## Other rules

### Formulas and figures
- The formula language and the messages for staff are in English, whatever the sheet's language is.
- Inputs are never negative. One can be used above its declaration, even as a count, and any other name
  only below.
- A comma with a digit right after it is part of the number that it follows.

### Arithmetic
- A plain `a - b` may be negative, and the sheet then says to write a minus sign. It leaves that out only
  for `a - min(a, …)` or `max(b, …) - b`, or if a comparison of the two amounts leads to it. So a few
  that can't go below zero are warned of anyway.
- Rounding ignores the sign: -2.5 rounds to -3, and rounds down to -2.
- Arithmetic on fixed numbers alone is done for the taxpayer, unless one has a label or it's negative.
  A comparison isn't: after `let year = 2026`, `if year >= 2025` is asked, and both branches are printed.
- A product's fixed numbers are multiplied together for the taxpayer, and the factor with the most
  decimals comes last. If that needs more than 8 decimals, the sheet takes the factors in the order
  written, and if that does too, it multiplies each part in parentheses by itself.
- A line that multiplies counts as having the decimals of both its amounts. Fixed numbers at the start
  of a product count as their own product, so `1.0424 * 1.125%` has 6.
- The limit of 15 digits applies to each line that the reader comes to. So `a / b * c` is refused if
  `a * c` has more, and so is a step that went ahead of two branches, even if the reader takes neither.
- A Spanish `min` or `max` says "Compare las líneas 1 y 4. Anote la cantidad menor.", so that a list of
  lines never reads as a range.

### Percentages and charts
- Rates are printed as decimals, 0.16 for 16%, ready for the calculator. A bracket's may be above 100%.
- `0%` counts as having a `%`, both in a chart and among the terms of a sum. A chart is refused at its
  first value that lacks one. A sum with money is refused at its first percentage, ahead of any mistake
  in names or rounding, and a result's name counts there as a `let`'s does.
- Whether a product is money is read from left to right. With three amounts of money, `a / b * c` is
  money and `a * c / b` isn't.
- A chart's first row starts from 0 or 0.01, and also takes every amount below that. A bracket's rate
  applies only to what's above its start, so 0 or a loss gets the first row's fixed amount: 50 for
  `from 0.01: 50 + 2%`.
- If a chart is named `sum`, then `sum(x)` looks x up in it, unless x is in a group that has ended.

### Branches, and divisors that may be zero
- An `if` skips the branch that isn't taken. A skip names the later line to go to, as in "Enter 0 on
  line 9. Go to line 10."
- Figures that lead to a zero divisor get no completed copy. Dividing by a fixed 0 that has no label is
  refused outright, even if nobody would come to it, as in `if days > 0 then round(a / days, cents) else 0`
  after `let days = 0`.
- A divisor is taken as one that may be zero unless it's a number above 0, an input whose range starts
  above 0, or a sum of inputs and fixed numbers that has one of those and subtracts nothing. So
  `1 + rate` can't be zero, but `1 + 2 * rate` may be, whether or not a `let` names it or its parts.
  Several divisors are multiplied into one, which may be zero unless they're all fixed numbers with no
  label. So `round(a / m / 30, cents)` warns of zero even if `m` is from 1.
- A step that two branches need goes ahead of both, unless it may divide by zero and some way through the
  conditions doesn't need it. Then each repeats it, so a division only stops a reader who needs its
  value, even if a `let` names it. An `if` protects its own division, and can go ahead, if it has just
  one divisor that may be zero and its whole condition is a comparison with a number that rules out
  zero, as in `if days > 0`.
- An `and` or an `or` only skips work if a later part has a division that may meet a zero, and that no
  `if` of its own protects. That part goes in a branch, which counts toward the limit on nesting, and the
  sheet says where to mark Yes or No when an earlier part has settled the answer. In
  `if days > 0 and daily > 500 then daily * 2 else 0`, the branch uses the quotient that the condition
  worked out. It may be repeated if the condition has a label, if there are other divisors that may be
  zero, or if the other branch divides too.

### Groups
- A count is declared as `whole`, so `decimals 0` is refused. In `fill`, an item's number has no leading
  zero, so `paid.01` is refused.
- Inputs are asked for in the order that they're declared, and a group's are each item's first lines.
- Work that's the same for every item comes just before the first item's inputs, so someone with no
  items skips it. If it's needed outside the group too, it goes ahead as for two branches. A labeled
  `let` that doesn't depend on the group's inputs is such work, and has one line, whose label names no
  item.
- A group's last lines are its sums, in the order that their names are declared. If the count's `to`
  is 1, each is a copy of the item's amount. With several sums, the direction for No has a sentence
  for each, as in "Copy line 5 onto line 20. Copy line 6 onto line 21. Go to line 22."

### Mentions
- A label can mention its own line. A labeled `let` that no way through the conditions needs has no
  line, and can't be mentioned.
- Only the same answers to the same questions show that a reader has filled in a line, so a line under
  `a > 9` can't mention one under `a > 5`. A line that a jump fills in counts as read, so the label of an
  `if` can't mention a line in one of its branches.
- If several branches repeat a labeled division, a mention shows the nearest of its lines that the
  reader is sure to have filled in. If there's none, as for a line below them all, it's refused.
- A mistake in a mention is placed at its opening brace. A name that's never used is reported ahead of
  a mention of it that won't do.
