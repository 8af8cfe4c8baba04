A threshold that costs nothing gets no warning.

--- rules.txt
title Thresholds that cost nothing
period month
chart $0.00 to $3,000.00
old schedule Now
  bracket from $0.00 copay $100.00
  bracket over $3,500.00 copay $50.00
new schedule Proposed
  bracket from $0.00 copay $100.00
  bracket over $3,500.00 copay $100.00
  bracket from $4,000.00 copay $150.00
  cutoff over $5,000.00
household Parent
  people 2
  children 1
  price $1,200.00
--- cliffs rules.txt --report
Thresholds that cost nothing
Earnings from $0.00 to $3,000.00 a month

Parent
2 people, with 1 child in care at a full price of $1,200.00 a month

  Old: Now
    No raise on this chart loses money.

  New: Proposed
    No raise on this chart loses money.
    Past this chart, a raise from $3,999.99 to $4,000.00 loses money.
