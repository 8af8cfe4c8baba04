A reduction that starts under the minimum loses money later.

--- rules.txt
title A reduction starts under the minimum
period month
chart $0.00 to $2,000.00
old schedule Now
  bracket from $0.00 copay $10.00
  reduce by 200% of income over $1,000.00 up to $1,200.00
new schedule Proposed
  bracket from $0.00 copay $10.00
  reduce by 200% of income over $1,000.00 up to $1,200.00
  minimum fee $40.00
household Parent
  people 2
  children 1
  price $1,200.00
--- cliffs rules.txt --report --changes
A reduction starts under the minimum
Earnings from $0.00 to $2,000.00 a month

Parent
2 people, with 1 child in care at a full price of $1,200.00 a month

  Old: Now
    Loss range  Starts at  Regained at  Earlier best  Worst loss   Worst at
    1           $1,000.01    $1,400.00       $990.00     $200.00  $1,200.00

  New: Proposed
    Loss range  Starts at  Regained at  Earlier best  Worst loss   Worst at
    1           $1,015.01    $1,385.00       $975.00     $185.00  $1,200.00

  Change from old to new, at all earnings
    Family pays   From    Through  Largest at  Old payment  New payment   Change
    more         $0.00  $1,014.99       $0.00       $10.00       $40.00  +$30.00
