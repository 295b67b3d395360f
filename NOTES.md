# Notes

## Open questions about the spec
None.

## Rules that must always hold
1. If I follow the sheet, I get the formula's result to the cent.
2. No line asks me for a later line, or for one that I was told to skip. Nor does its label mention
   one.
3. Wherever a subtraction could go below zero, the sheet tells me what to do.
4. Nothing is rounded unless the formula says so, and then it's rounded the way that it says.
5. Each line asks me for one simple operation, and every amount falls in exactly one row of a chart.
6. The completed copy is the blank sheet, filled in as I would fill it in.
7. Wherever a divisor could be zero, the sheet tells me what to do.
8. A label is always on the line of its own value.
9. The sheet tells me to stop just when the formula, read from left to right, divides by zero. Every
   sum counts as read, for all of my items, even if only a branch that I don't take needs it.
10. I'm never asked for a figure of an item that I don't have, and each that I do have counts exactly
    once.
11. A mention always shows the number of that value's own line. In a group, that's the same item's.
12. Mentions change nothing but their own numbers, so a formula with no braces in its labels prints as
    it would if there were no such thing.

## Other rules
- A line never uses what's written on a later one, but a skip names the line to go to, as in "Enter 0
  on line 9. Go to line 10."
- A plain `a - b` may be negative, and the sheet then says to write a minus sign.
- With a zero divisor the formula has no result, so the sheet says to stop and ask for help, and no
  completed copy is printed.
- The formula language and the messages for staff are in English, whatever the sheet's language is.
- Inputs are never negative. Those outside groups are the sheet's first lines, and a group's are each
  item's first lines, in the order that they're declared. So an input can be used above its
  declaration, even as a count, and any other name only below.
- Groups come right after the first inputs. Other work waits until after the last group, unless a
  group needs it.
- Work that's the same for every item comes just before the first item's inputs, so someone with no
  items skips it. If it's needed outside the group too, it goes ahead as for two branches.
- A labeled `let` in a group that doesn't depend on its inputs is such work. It has one line, whose
  label names no item.
- A group's last lines are its sums, in the order that their names are declared. If the count's `to`
  is 1, each is a copy of the item's amount. With several sums, the direction for No has a sentence
  for each, as in "Copy line 5 onto line 20. Copy line 6 onto line 21. Go to line 22."
- A count is declared as `whole`, so `decimals 0` is refused.
- If a chart is named `sum`, then `sum(x)` looks x up in it, unless x is in a group that has ended.
- In `fill`, an item's number has no leading zero, so `paid.01` is refused.
- A name that's never used is refused, since it's likely a forgotten part of the formula.
- A mention goes by the order of the sheet's lines, and not of the file. It never moves a line. A
  label can mention its own line.
- A line that a jump fills in counts as read. So the label of an `if` can't mention a line in one of
  its branches.
- A line that some readers skip can be mentioned from one that takes the same answers to the same
  questions. Nothing more is inferred, so a line under `a > 9` can't mention one under `a > 5`.
- If several branches repeat a labeled division, a mention shows the nearest of its lines that the
  reader is sure to have filled in. If there's none, it's refused.
- A labeled `let` that's the same for every item belongs to none of them, so it can't mention a name
  that has a line for each.
- A labeled `let` that no way through the conditions needs has no line, and can't be mentioned.
- A mistake in a mention is placed at its opening brace. A name that's never used is reported ahead of
  a mention of it that won't do.
- A chart's first row starts from 0 or 0.01, and also takes every amount below that. A bracket's rate
  applies only to what's above its start, so 0 or a loss gets the first row's fixed amount: 50 for
  `from 0.01: 50 + 2%`.
- A bracket's rate may be above 100%.
- A chart with `0%` in a row has a `%`, so its other values need one. It's refused at the first that
  lacks it.
- A sum of money and a percentage is refused at its first percentage, even `0%`, and ahead of any
  mistake in names or rounding. A result's name counts as a `let`'s does.
- Whether a product is money is read from left to right. With three amounts of money, `a / b * c` is
  money and `a * c / b` isn't.
- Rates are printed as decimals, 0.16 for 16%, ready for the calculator.
- A list of lines never reads as a range. So a Spanish `min` or `max` says "Compare las líneas 1 y 4.
  Anote la cantidad menor."
- Rounding ignores the sign: -2.5 rounds to -3, and rounds down to -2.
- A comma with a digit right after it is part of the number that it follows.
- Arithmetic on fixed numbers alone is done for the taxpayer, unless one has a label or it's negative.
  A comparison isn't: after `let year = 2026`, `if year >= 2025` is asked, and both branches are printed.
- Dividing by a fixed 0 that has no label is refused, even if nobody would come to it, as in
  `if days > 0 then round(a / days, cents) else 0` after `let days = 0`.
- A product's fixed numbers are multiplied together for the taxpayer, and the factor with the most
  decimals comes last. If that needs more than 8 decimals, the sheet takes the factors in the order
  written, and if that does too, it multiplies each part in parentheses by itself.
- A line that multiplies counts as having the decimals of both its amounts. Fixed numbers at the start
  of a product count as their own product, so `1.0424 * 1.125%` has 6, and `1.0423 * 1.125%` is refused.
- An `if` skips the branch that isn't taken. An `and` or an `or` only skips work if a later part has a
  division that may meet a zero: that part goes in a branch, and the sheet says where to mark Yes or
  No when an earlier part has settled the answer. A division that an `if` of its own protects, as
  below, doesn't count. Such branches count toward the limit on nesting.
- In `if days > 0 and daily > 500 then daily * 2 else 0`, the branch uses the quotient that the
  condition worked out. It may be repeated if the condition has a label, if there are other divisors
  that may be zero, or if the other branch divides too.
- A division that's named by `let` only stops a reader who needs its value.
- A step that two branches need goes ahead of both, unless it may divide by zero and some way
  through the conditions doesn't need it. Then each repeats it, and a chain of such choices can
  double the sheet at each link. A dozen links can make it too long, and it's then refused.
- A single divisor can't be zero if it's a number above 0, an input whose range starts above 0, or a sum of
  inputs and fixed numbers that has one of those and subtracts nothing, as `1 + rate` does. Naming it
  or its parts by `let` makes no difference. Any other is taken as one that may be zero, even
  `1 + 2 * rate`.
- Several divisors are multiplied into one, which is taken as one that may be zero unless they're all
  fixed numbers with no label. So `round(a / m / 30, cents)` warns of zero even if `m` is from 1. Branches
  may repeat it, and then a line below them can't mention it.
- A choice with just one divisor that may be zero can still go ahead, if its whole condition is a
  comparison with a number that rules out zero, as in `if days > 0`.
- A plain `a - b` has no warning only if it's `a - min(a, …)` or `max(b, …) - b`, or if a comparison of
  its two amounts leads to it. So a few that can't go below zero are warned of anyway.
- An amount has at most 15 digits before the point, a sheet at most 10,000 lines, and nesting goes
  about 200 deep. Anything more is refused with a message.
- The 15 digits apply to each line that the reader comes to. So `a / b * c` is refused if `a * c` has
  more, and so is a step that went ahead of two branches, even if the reader takes neither.
- An amount that's too long for its box widens that row of the completed copy, and is never cut. A
  very long word in a label, or a chart of very long numbers, goes past 78 columns too.
