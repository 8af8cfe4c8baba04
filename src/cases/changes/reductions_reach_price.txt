Reductions are compared up to the price.

--- rules.txt
title Reductions that reach the price
period month
chart $0.00 to $2,500.00
old schedule Now
  bracket from $0.00 copay $100.00
  reduce by 50% of income over $3,000.00
new schedule Proposed
  bracket from $0.00 copay $100.00
  reduce by 25% of income over $2,500.00 up to $4,500.00
  reduce by 130% of income over $4,500.00
household Parent
  people 2
  children 1
  price $1,200.00
--- cliffs rules.txt --report --changes
Reductions that reach the price
Earnings from $0.00 to $2,500.00 a month

Parent
2 people, with 1 child in care at a full price of $1,200.00 a month

  Old: Now
    No raise on this chart loses money.

  New: Proposed
    No raise on this chart loses money.
    Past this chart, a raise from $4,500.01 to $4,500.02 loses money.

  Change from old to new, at all earnings
    Family pays       From    Through  Largest at  Old payment  New payment    Change
    more         $2,500.04  $3,499.96   $3,000.00      $100.00      $225.00  +$125.00
    less         $3,500.04  $4,812.48   $4,500.00      $850.00      $600.00  -$250.00
    more         $4,812.52  $5,199.98   $4,961.54    $1,080.77    $1,200.00  +$119.23
