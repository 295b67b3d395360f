# Notes

## Open questions about the spec
- **May a line send the reader ahead?** "No line refers to a later line" is read as "no line uses
  what's written on a later line". A skip has to say where to go, so it does name a later line, as
  in "Enter 0 on line 9. Then go to line 10."
- **What does a plain `a - b` mean when b is larger?** Here it's negative, and the sheet says to
  write a minus sign. Staff who want "enter 0" write `max(a - b, 0)`.
- **What if a divisor is zero?** The formula has no result, so the sheet says to stop and ask for
  help, and no completed copy is printed.
- **How many digits does the calculator show?** The sheet assumes that it shows every digit that
  matters. An 8-digit one can lose cents on amounts of about 100,000 and more.
- **Which language?** Sheets are in Spanish unless the formula's file asks for English. The formula
  language and the messages for staff are in English.

## Rules that must always hold
1. If I follow the sheet, I get the formula's result to the cent.
2. No line asks me for a later line, or for one that I was told to skip.
3. Wherever a subtraction could go below zero, the sheet tells me what to do.
4. Nothing is rounded unless the formula says so, and then it's rounded the way that it says.
5. Each line asks me for one simple operation, and every amount falls in exactly one row of a chart.
6. The completed copy is the blank sheet, filled in as I would fill it in.
