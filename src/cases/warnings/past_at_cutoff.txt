A chart that ends at the cutoff, or below it, gets a warning.

--- rules.txt
title A chart that ends at the cutoff
period month
chart $0.00 to $3,000.00
old schedule Now
  bracket from $0.00 copay 7% of income
  cutoff over $3,000.00
new schedule Proposed
  bracket from $0.00 copay 5% of income
  cutoff from $3,200.00
household Parent
  people 2
  children 1
  price $1,200.00
--- cliffs rules.txt --report
A chart that ends at the cutoff
Earnings from $0.00 to $3,000.00 a month

Parent
2 people, with 1 child in care at a full price of $1,200.00 a month

  Old: Now
    No raise on this chart loses money.
    Past this chart, a raise from $3,000.00 to $3,000.01 loses money.

    Jump                   Closed dot   Open dot    Change
    Cutoff over $3,000.00   $2,790.00  $1,800.00  -$990.00

  New: Proposed
    No raise on this chart loses money.
    Past this chart, a raise from $3,199.99 to $3,200.00 loses money.
