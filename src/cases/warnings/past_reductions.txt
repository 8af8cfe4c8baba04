Reductions get a warning only if they take more than a raise gives.

--- rules.txt
title Reductions past the chart
period month
chart $0.00 to $3,000.00
old schedule Now
  bracket from $0.00 copay $0
  cutoff over $6,000.00
  reduce by 100% of income over $4,000.00
new schedule Proposed
  bracket from $0.00 copay $0
  reduce by 130% of income over $4,000.00
household Parent
  people 2
  children 1
  price $1,200.00
--- cliffs rules.txt --report
Reductions past the chart
Earnings from $0.00 to $3,000.00 a month

Parent
2 people, with 1 child in care at a full price of $1,200.00 a month

  Old: Now
    No raise on this chart loses money.

  New: Proposed
    No raise on this chart loses money.
    Past this chart, a raise from $4,000.01 to $4,000.02 loses money.
