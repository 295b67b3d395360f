#!/bin/sh
# Runs the longest sheet that the built program, $PROGRAM, makes, and one that's a line longer.
set -eu

# Each round takes four lines. With the input and three more, 2,499 rounds come to 10,000.
formula() {
  echo 'title "Long" language english input x0 "Start": money'
  awk 'BEGIN {
    for (n = 1; n <= 2499; n++) {
      printf "chart c%d \"Chart\" from 0: 1 from %d: 2\n", n, n
      printf "let x%d = if x%d > 5 then x%d + c%d(x%d) else x%d * 2\n", n, n-1, n-1, n, n-1, n-1
    }
  }'
  echo "result r \"End\" = $1"
}

formula 'min(max(x2499 + 1, 2), 9,999)' > longest
"$PROGRAM" blank longest | grep -q '^10000\. RESULT: End'

# 3 is doubled once, and then each of the other 2,498 rounds adds 2.
"$PROGRAM" fill longest x0=3 > out
grep -q '10000\. \[ *5,003\.00 \]' out

formula 'min(max(x2499 + 1, 2), 9,999) + 1' > too_long
if "$PROGRAM" blank too_long > out 2> err; then exit 1; fi
grep -q 'more than 10,000 lines' err
test ! -s out

# A condition that has 2,000 divisions. With a=2, it's settled just before the one by zero.
{
  echo 'title "Parts" language english input a "A": money input b "B": whole result r "End" = a > 0'
  awk 'BEGIN { for (n = 1; n <= 2000; n++) printf "and round(a / (b - %d), 4) != 2\n", n }'
} > parts
"$PROGRAM" fill parts a=2 b=2000 > out
tail -n 1 out | grep -q '(X) No'
if "$PROGRAM" fill parts a=3 b=2000 > out 2> err; then exit 1; fi
grep -q 'divides by zero' err
