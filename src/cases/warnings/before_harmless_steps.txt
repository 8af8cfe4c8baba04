Harmless steps below the chart get no warning.

--- rules.txt
title Harmless steps, and a minimum above the price
period month
chart $2,000.00 to $3,000.00
old schedule Now
  bracket from $0.00 copay $20.00
  bracket over $500.00 copay $10.00
  bracket from $1,000.00 copay $10.01
new schedule Proposed
  bracket from $0.00 copay $0
  cutoff over $1,000.00
  minimum fee $50.00
household Parent
  people 2
  children 1
  price $30.00
--- cliffs rules.txt --report --changes
Harmless steps, and a minimum above the price
Earnings from $2,000.00 to $3,000.00 a month

Parent
2 people, with 1 child in care at a full price of $30.00 a month

  Old: Now
    No raise on this chart loses money.

  New: Proposed
    No raise on this chart loses money.

  Change from old to new, at all earnings
    Family pays   From  Through  Largest at  Old payment  New payment   Change
    more         $0.00   no end     $500.01       $10.00       $30.00  +$20.00
