The warning about the lowest range stands above the one past the chart.

--- rules.txt
title Both warnings
period month
chart $2,000.00 to $3,000.00
old schedule Now
  bracket from $0.00 copay $0
  bracket from $1,000.00 copay $40.00
  bracket over $1,500.00 copay $200.00
  bracket over $1,950.00 copay $300.00
  cutoff over $3,600.00
new schedule Proposed
  bracket from $0.00 copay $0
  cutoff from $4,000.00
  reduce by 200% of income over $1,000.00 up to $1,100.00
household Parent
  people 2
  children 1
  price $1,200.00
--- cliffs rules.txt --report --changes
Both warnings
Earnings from $2,000.00 to $3,000.00 a month

Parent
2 people, with 1 child in care at a full price of $1,200.00 a month

  Old: Now
    Loss range  Starts at  Regained at  Earlier best  Worst loss   Worst at
    1           $1,950.01    $2,050.00     $1,750.00      $99.99  $1,950.01
    Before this chart, a raise from $999.99 to $1,000.00 loses money.
    Past this chart, a raise from $3,600.00 to $3,600.01 loses money.

  New: Proposed
    No raise on this chart loses money.
    Before this chart, a raise from $1,000.00 to $1,000.01 loses money.
    Past this chart, a raise from $3,999.99 to $4,000.00 loses money.

  Change from old to new, at all earnings
    Family pays       From    Through  Largest at  Old payment  New payment      Change
    less         $1,000.00  $1,019.99   $1,000.00       $40.00        $0.00     -$40.00
    more         $1,020.01  $1,500.00   $1,100.00       $40.00      $200.00    +$160.00
    less         $1,950.01  $3,999.99   $3,600.01    $1,200.00      $200.00  -$1,000.00
