The warning reaches the largest amount.

--- rules.txt
title The far end
period month
chart $0.00 to $3,000.00
old schedule Now
  bracket from $0.00 copay 7% of income
new schedule Proposed
  bracket from $0.00 copay $0
  cutoff from $999,999,999.99
household Parent
  people 2
  children 1
  price $1,200.00
--- cliffs rules.txt --report
The far end
Earnings from $0.00 to $3,000.00 a month

Parent
2 people, with 1 child in care at a full price of $1,200.00 a month

  Old: Now
    No raise on this chart loses money.

  New: Proposed
    No raise on this chart loses money.
    Past this chart, a raise from $999,999,999.98 to $999,999,999.99 loses money.
