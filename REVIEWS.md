# Reviews

## 2027-01-09, after mentions (579ba53)

I found no wrong amount, wrong mention, crash or slow run, and one minor bug.

### What I tried
- About 65,000 made-up formulas, rich in shared work, zero divisors, nested conditions and groups. A
  reader of my own followed each printed English sheet for 12 sets of figures. Its results, labeled
  lines and stops matched exact fractions, and so did two completed copies of each. About 180,000
  accepted mentions were checked wherever that reader met one. I only read the Spanish wording.
- Stray and doubled braces, odd Unicode in labels, `each`, `end` and `sum` as names, and malformed
  numbers in formulas and in `fill`.
- The annual return cut short at every byte, written twice, and with CRLF, a byte-order mark or
  decomposed accents. Files in Latin-1 and UTF-16, a folder, and a full disk.
- Sheets of 10,000 lines, 1,400 groups, nesting at and past the limit, 200,000 mentions in a label, and
  a chart of 20,000 rows used by 60 items. The slowest took 2 s.

### Bug
1. **Minor: the taxpayer is asked to compare two fixed numbers.**

       title "T" language english
       input a "A": money
       let year = 2026
       result r "R" = if year >= 2025 then a * 2 else a * 3

   NOTES.md says that "a step on fixed numbers alone is done for the taxpayer, unless one has a label
   or it's negative". Neither holds here, so the sheet shouldn't ask about `year`. But `blank` prints
   "2. Is 2,026 more than or equal to 2,025?", and then "Multiply line 1 by 3", which nobody should
   come to. The result is right for a reader who answers correctly.

### Known gaps that could hurt a user, for the owner to decide
README.md or NOTES.md names the rule behind each of these, and I tried each.
1. **The sheet doesn't say how to write a rate.** `input k "Rate": decimals 4` prints "Enter the number
   with up to 4 decimals", and `decimals 2` prints "Enter the amount". `fill` takes `k=16%`, but
   someone who writes 16 on paper gets 16,000.00 for `round(a * k, cents)` on 1,000, and not 160.00.
2. **A chart's row can lose its `%` unnoticed.** With rows of `1%`, `1.1` and `1.5%`, the tax on 30,000
   in the middle row is 33,000.00, and not 330.00. Brackets refuse that slip.
3. **A missing space can join two amounts.** `min(a, 100,200)` gives 5,000 for a=5,000, and not 100.
   `min(a*2,500, 9000)` multiplies by 2,500.
4. **An 8-digit calculator can be a cent off,** and the sheet doesn't warn of it. 919,200.05 times
   0.1088 rounds to 100,008.97, but a calculator that cuts it to 8 digits shows 100,008.96.
5. **A loss can be taxed.** With a first bracket of `from 0.01: 50 + 2%`, an amount of 0 or -500 gets 50.
6. **A sum can stop someone who doesn't need it.** With `let y = round(p / d, cents)` in a group and
   `if q then sum(y) else 0` below it, a reader with d=0 has to stop even if q is No.
7. **Some natural mentions are refused** (the open question in NOTES.md). One is
   `result r "Net of line {d}" = if q then a - d else a`, where `d` is a labeled `let` that nothing else
   uses. Another is a group's label that mentions a `let` above it, if no group uses that `let`.
8. **A chain of choices over a division can be too long to print.** After `let x0 = round(a / b, 2)`,
   take links like `let x1 = if a > 1 then x0 + 1 else if a > 1.5 then x0 * 2 else 0`. Eight make 1,278
   lines, and twelve are refused.
