#!/bin/sh
# Runs the built program, $PROGRAM, on six large loads: the longest sheet, a condition with many
# divisions, a group with every count of items, the most sums, the most mentions and the longest
# product. The longest sheet and the most sums are also tried just past the limit.
set -eu

# The longest sheet, and one that's a line longer. Each round takes four lines. With the input and
# three more, 2,499 rounds come to 10,000.
formula() {
  echo 'title "Long" language english input x0 "Start": money'
  awk 'BEGIN {
    for (n = 1; n <= 2499; n++) {
      printf "chart c%d \"Chart\" from 0: 1 from %d: 2\n", n, n
      printf "let x%d = if x%d > 5 then x%d + c%d(x%d) else x%d * 2\n", n, n-1, n-1, n, n-1, n-1
    }
  }'
  echo "result r \"End\" = $1"
}

formula 'min(max(x2499 + 1, 2), 9,999)' > longest
"$PROGRAM" blank longest | grep -q '^10000\. RESULT: End'

# 3 is doubled once, and then each of the other 2,498 rounds adds 2.
"$PROGRAM" fill longest x0=3 > out
grep -q '10000\. \[ *5,003\.00 \]' out

formula 'min(max(x2499 + 1, 2), 9,999) + 1' > too_long
if "$PROGRAM" blank too_long > out 2> err; then exit 1; fi
grep -q 'more than 10,000 lines' err
test ! -s out

# A condition that has 2,000 divisions. With a=2, it's settled just before the one by zero.
{
  echo 'title "Parts" language english input a "A": money input b "B": whole result r "End" = a > 0'
  awk 'BEGIN { for (n = 1; n <= 2000; n++) printf "and round(a / (b - %d), 4) != 2\n", n }'
} > parts
"$PROGRAM" fill parts a=2 b=2000 > out
tail -n 1 out | grep -q '(X) No'
if "$PROGRAM" fill parts a=3 b=2000 > out 2> err; then exit 1; fi
grep -q 'divides by zero' err

# Sixty items with three sums. Item n has a pay of 100n, and n days unless n is a multiple of 10.
cat > sixty <<'END'
title "Sixty" language english
input jobs "Jobs": whole to 60
each jobs "Job"
  input pay "Pay": money
  input days "Days": whole
  let daily = if days > 0 then round(pay / days, cents) else 0
end
result paid "All pay" = sum(pay)
result worked "All days" = sum(days)
result wage "All daily pay" = sum(daily)
END

for jobs in $(seq 0 60); do
  figures=$(awk -v last="$jobs" 'BEGIN {
    for (n = 1; n <= last; n++) printf "pay.%d=%d days.%d=%d ", n, 100 * n, n, n % 10 ? n : 0
  }')
  "$PROGRAM" fill sixty jobs="$jobs" $figures > out
  all=$((jobs * (jobs + 1) / 2))
  tens=$((jobs / 10))
  found=$(grep -A 1 RESULT out | sed -n 's/.*\[//p' | tr -d ' ,\n')
  test "$found" = "$((100 * all)).00]$((all - 5 * tens * (tens + 1)))]$((100 * (jobs - tens))).00]"
done

# The most sums that sixty items have room for, and one more.
many_sums() {
  awk -v last="$1" 'BEGIN {
    print "title \"Many\" language english input n \"N\": whole to 60 each n \"Item\""
    for (n = 1; n <= last; n++) printf "input x%d \"X\": whole\n", n
    print "end result r \"End\" = 0"
    for (n = 1; n <= last; n++) printf "+ sum(x%d)\n", n
  }'
}

many_sums 83 > widest
figures=$(awk 'BEGIN { for (x = 1; x <= 83; x++) for (n = 1; n <= 59; n++) printf "x%d.%d=1 ", x, n }')
"$PROGRAM" fill widest n=59 $figures > out
tail -n 1 out | grep -q '9939\. \[ *4,897 \]'

many_sums 84 > too_wide
if "$PROGRAM" blank too_wide > out 2> err; then exit 1; fi
grep -q 'more than 10,000 lines' err
test ! -s out

# Sixty items of 164 labeled lines, each of which mentions itself and all of its item's above it.
awk 'BEGIN {
  print "title \"Mentions\" language english input n \"N\": whole to 60 each n \"Item\""
  print "input x0 \"X\": whole"
  mentions = "{x0}"
  for (n = 1; n <= 163; n++) {
    mentions = mentions " {x" n "}"
    printf "let x%d \"%s\" = x%d + 1\n", n, mentions, n - 1
  }
  print "end result r \"End of {n}\" = sum(x163)"
}' > mentions
"$PROGRAM" fill mentions n=60 $(seq -f 'x0.%g=1' 60) > out
grep -q '^9796\. Item 60: X$' out
grep -q '^9797\. Item 60: 9796 9797$' out
grep -q '^9960\. RESULT: End of 1$' out
tail -n 1 out | grep -q '9960\. \[ *9,840 \]'

# A product that has to be multiplied as it's written, with a line for each of 9,999 factors.
awk 'BEGIN {
  print "title \"Product\" language english input a \"A\": money result r \"End\" = round(a"
  for (n = 1; n <= 9997; n++) print "* 1"
  print "* 1.0423 * 1.125%, cents)"
}' > product
"$PROGRAM" fill product a=1,000.78 > out
tail -n 1 out | grep -q '10000\. \[ *11\.74 \]'
