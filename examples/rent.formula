# The figures are made up.
title "Tax on rent"
language english

input rent "Rent received": money
input costs "Costs that you have receipts for": money
input flat "Do you take the flat 35% deduction?": yes_no

brackets scale "Tax on rental profit"
  from 0:      0%
  from 5,000:  10%
  from 20,000: 21.36%

let deduction "Deduction" =
  if flat then round(rent * 35%, cents) else min(costs, rent)
result tax "Tax to pay" = round(scale(rent - deduction), cents)
