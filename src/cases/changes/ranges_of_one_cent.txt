The same amounts on the other side give ranges of one cent.

--- rules.txt
title The same amounts on the other side
period month
chart $0.00 to $2,500.00
old schedule Now
  bracket from $0.00 copay $0
  bracket from $2,000.00 copay $100.00
  cutoff over $3,000.00
new schedule Proposed
  bracket from $0.00 copay $0
  bracket over $2,000.00 copay $100.00
  cutoff from $3,000.00
household Parent
  people 2
  children 1
  price $1,200.00
--- cliffs rules.txt --report --changes
The same amounts on the other side
Earnings from $0.00 to $2,500.00 a month

Parent
2 people, with 1 child in care at a full price of $1,200.00 a month

  Old: Now
    Loss range  Starts at  Regained at  Earlier best  Worst loss   Worst at
    1           $2,000.00    $2,099.99     $1,999.99      $99.99  $2,000.00
    Past this chart, a raise from $3,000.00 to $3,000.01 loses money.

    Jump                    Closed dot   Open dot    Change
    Bracket from $2,000.00   $1,900.00  $2,000.00  -$100.00

  New: Proposed
    Loss range  Starts at  Regained at  Earlier best  Worst loss   Worst at
    1           $2,000.01    $2,100.00     $2,000.00      $99.99  $2,000.01
    Past this chart, a raise from $2,999.99 to $3,000.00 loses money.

    Jump                    Closed dot   Open dot    Change
    Bracket over $2,000.00   $2,000.00  $1,900.00  -$100.00

  Change from old to new, at all earnings
    Family pays       From    Through  Largest at  Old payment  New payment      Change
    less         $2,000.00  $2,000.00   $2,000.00      $100.00        $0.00    -$100.00
    more         $3,000.00  $3,000.00   $3,000.00      $100.00    $1,200.00  +$1,100.00
