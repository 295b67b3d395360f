# Reviews

## 2027-01-09, after mentions (579ba53)

I found no wrong amount, wrong mention, crash or slow run, and one minor bug.

### What I tried
- About 65,000 made-up formulas, rich in shared work, zero divisors, nested conditions and groups. A
  reader of my own followed each printed English sheet for 12 sets of figures. Its results, labeled
  lines and stops matched exact fractions, and so did two completed copies of each. About 180,000
  accepted mentions were checked wherever that reader met one. I only read the Spanish wording.
- Stray and doubled braces, odd Unicode in labels, `each`, `end` and `sum` as names, and malformed
  numbers in formulas and in `fill`.
- The annual return cut short at every byte, written twice, and with CRLF, a byte-order mark or
  decomposed accents. Files in Latin-1 and UTF-16, a folder, and a full disk.
- Sheets of 10,000 lines, 1,400 groups, nesting at and past the limit, 200,000 mentions in a label, and
  a chart of 20,000 rows used by 60 items. The slowest took 2 s.

### Bug
1. **Minor: the taxpayer is asked to compare two fixed numbers.**

       title "T" language english
       input a "A": money
       let year = 2026
       result r "R" = if year >= 2025 then a * 2 else a * 3

   NOTES.md says that "a step on fixed numbers alone is done for the taxpayer, unless one has a label
   or it's negative". Neither holds here, so the sheet shouldn't ask about `year`. But `blank` prints
   "2. Is 2,026 more than or equal to 2,025?", and then "Multiply line 1 by 3", which nobody should
   come to. The result is right for a reader who answers correctly.

### Known gaps that could hurt a user, for the owner to decide
README.md or NOTES.md names the rule behind each of these, and I tried each.
1. **The sheet doesn't say how to write a rate.** `input k "Rate": decimals 4` prints "Enter the number
   with up to 4 decimals", and `decimals 2` prints "Enter the amount". `fill` takes `k=16%`, but
   someone who writes 16 on paper gets 16,000.00 for `round(a * k, cents)` on 1,000, and not 160.00.
2. **A chart's row can lose its `%` unnoticed.** With rows of `1%`, `1.1` and `1.5%`, the tax on 30,000
   in the middle row is 33,000.00, and not 330.00. Brackets refuse that slip.
3. **A missing space can join two amounts.** `min(a, 100,200)` gives 5,000 for a=5,000, and not 100.
   `min(a*2,500, 9000)` multiplies by 2,500.
4. **An 8-digit calculator can be a cent off,** and the sheet doesn't warn of it. 919,200.05 times
   0.1088 rounds to 100,008.97, but a calculator that cuts it to 8 digits shows 100,008.96.
5. **A loss can be taxed.** With a first bracket of `from 0.01: 50 + 2%`, an amount of 0 or -500 gets 50.
6. **A sum can stop someone who doesn't need it.** With `let y = round(p / d, cents)` in a group and
   `if q then sum(y) else 0` below it, a reader with d=0 has to stop even if q is No.
7. **Some natural mentions are refused** (the open question in NOTES.md). One is
   `result r "Net of line {d}" = if q then a - d else a`, where `d` is a labeled `let` that nothing else
   uses. Another is a group's label that mentions a `let` above it, if no group uses that `let`.
8. **A chain of choices over a division can be too long to print.** After `let x0 = round(a / b, 2)`,
   take links like `let x1 = if a > 1 then x0 + 1 else if a > 1.5 then x0 * 2 else 0`. Eight make 1,278
   lines, and twelve are refused.

## 2027-01-09, a second look at the same code (9bdb92c)

I found no wrong amount, crash or slow run, and three minor bugs. The bug and the gaps above are still
open.

### What I tried
- About 19,500 made-up formulas as **Spanish** sheets, two thirds of them with charts or brackets. They
  had all four roundings, halves, negative amounts, amounts on a row's edge, and groups. A reader of my
  own followed each printed sheet for 8 sets of figures. Its results, labeled lines and stops matched
  exact fractions, and two completed copies of each matched it box by box. No row passed 78 columns.
- The same formulas in a build from before mentions (e083a2d). Sheets and messages were the same.
- The command line: links, pipes, a sheet piped back in, odd file names, closed output, and odd figures.
- Likely slips in a formula, signs pasted from a word processor, and a message's column after accents.
- 198 `else if`s, a condition with 2,000 divisions, 9,990 inputs, charts or results, a label of 2 MB,
  and a group 30 times too large to print. Each took less than a second.

### Bugs
Each input starts with `title "T" language english` and `input a "A": money`.

1. **Minor: a rounded product with two fixed rates is refused, and the advice can cost a cent.**

       let factor = 1.0423
       result r "R" = round(a * factor * 1.125%, cents)

   This should print, and give 11.74 for a=1,000.78. README.md refuses a formula if a line could have
   more than 8 decimals, but taken as written, no line has more than 6. With a label on `factor`, it
   does print. Instead, `blank` exits with 1: "this can have more than 8 decimals, so round it or a part
   of it". It's rounded already, and staff who round `a * factor` to cents as well get 11.73.

2. **Minor: two divisors that can't be zero are taken as ones that may be.**

       input m "Months": whole from 1 to 12
       input p "P": yes_no
       input q "Q": yes_no
       let d "Daily" = round(a / m / 30, cents)
       result r "R" = if p then d * 2 else if q then d * 3 else 0

   By NOTES.md, neither `m` nor 30 can be zero. So "Daily" should have one line and no warning, as it
   does for `a / m`. But it's on lines 7 and 10, and both say "If line 5 is zero, stop and ask for help",
   which can't happen. A mention of `{d}` in the result's label is refused too. The result is right.

3. **Minor: a protected division is refused if its divisor is set to 0.**

       let days = 0
       result r "R" = if days > 0 then round(a / days, cents) else 0

   The result should be 0, since the formula never comes to the division. With a label on `days`, it is.
   Instead, `blank` exits with 1: "this divides by zero".

### More gaps that could hurt a user, for the owner to decide
Each follows the stated rules, and I tried each. The first four put an amount far off with no warning.
1. **A percentage can be added to money.** `round(a - 10%, cents)` gives 999.90 for a=1,000. Staff who
   are used to a calculator's % key mean 900.00. Likewise, `a + 16%` gives 1,000.16.
2. **A stray space splits an amount.** `min(a, 12, 900)` caps at 12, and not at 12,900. Even
   `min(a, 5, 000)` is accepted, which staff could write when `min(a,5,000)` is refused with "put a space
   after each comma between amounts".
3. **A slip in an official tariff goes unnoticed.** After `from 0.01: 0 + 1.92%`, the row
   `from 746.05: 14.32 + 6.40%` taxes 1,000 at 30.57. With `1,432` for 14.32 that's 1,448.25, and with
   `640%` it's 1,639.60. Both are accepted.
4. **A point between thousands is read as a decimal point,** even for `money`, which has only two
   decimals. `fill` takes `a=15.000` as 15.00, and `min(a, 12.900)` caps at 12.90.
5. **A result that's rounded to 4 decimals is refused unless `round` is outermost.** For
   `if a > 1 then round(a / 7, 4) else 0`, the message suggests cents, which would lose two decimals.
