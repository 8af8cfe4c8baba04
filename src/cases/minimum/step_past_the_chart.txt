The warning skips a step that's under the minimum.

--- rules.txt
title A step past the chart vanishes
period month
chart $0.00 to $1,000.00
old schedule Now
  bracket from $0.00 copay $0
  bracket over $1,500.00 copay $20.00
  cutoff from $3,000.00
new schedule Proposed
  bracket from $0.00 copay $0
  bracket over $1,500.00 copay $20.00
  cutoff from $3,000.00
  minimum fee $20.00
household Parent
  people 2
  children 1
  price $1,200.00
--- cliffs rules.txt --report
A step past the chart vanishes
Earnings from $0.00 to $1,000.00 a month

Parent
2 people, with 1 child in care at a full price of $1,200.00 a month

  Old: Now
    No raise on this chart loses money.
    Past this chart, a raise from $1,500.00 to $1,500.01 loses money.

  New: Proposed
    No raise on this chart loses money.
    Past this chart, a raise from $2,999.99 to $3,000.00 loses money.
