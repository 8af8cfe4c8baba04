Reductions that overlap add up, and can lose money with no jump.

--- rules.txt
title Reductions that overlap
period month
chart $0.00 to $4,000.00
old schedule Now
  bracket from $0.00 copay $0
  reduce by 90% of income over $1,000.00 up to $1,200.00
  reduce by 90% of income over $1,200.00 up to $1,400.00
new schedule Proposed
  bracket from $0.00 copay $0
  reduce by 90% of income over $1,000.00 up to $1,400.00
  reduce by 90% of income over $1,200.00 up to $1,400.00
household Parent
  people 2
  children 1
  price $1,200.00
--- cliffs rules.txt --report
Reductions that overlap
Earnings from $0.00 to $4,000.00 a month

Parent
2 people, with 1 child in care at a full price of $1,200.00 a month

  Old: Now
    No raise on this chart loses money.

  New: Proposed
    Loss range  Starts at  Regained at  Earlier best  Worst loss   Worst at
    1           $1,200.01    $1,560.00     $1,020.00     $160.00  $1,400.00
