A second cliff belongs to the same range, and a jump up can end one.

--- rules.txt
title Two cliffs in one range, and a jump up
period month
chart $0.00 to $3,000.00
old schedule Now
  bracket from $0.00 copay $0
  bracket over $1,000.00 copay $200.00
  cutoff over $1,100.00
new schedule Proposed
  bracket from $0.00 copay $0
  bracket over $1,000.00 copay $500.00
  bracket from $1,100.00 copay $50.00
household Parent
  people 2
  children 1
  price $1,200.00
--- cliffs rules.txt --report
Two cliffs in one range, and a jump up
Earnings from $0.00 to $3,000.00 a month

Parent
2 people, with 1 child in care at a full price of $1,200.00 a month

  Old: Now
    Loss range  Starts at  Regained at  Earlier best  Worst loss   Worst at
    1           $1,000.01    $2,200.00     $1,000.00   $1,099.99  $1,100.01

    Jump                    Closed dot  Open dot      Change
    Bracket over $1,000.00   $1,000.00   $800.00    -$200.00
    Cutoff over $1,100.00      $900.00  -$100.00  -$1,000.00

  New: Proposed
    Loss range  Starts at  Regained at  Earlier best  Worst loss   Worst at
    1           $1,000.01    $1,100.00     $1,000.00     $499.99  $1,000.01

    Jump                    Closed dot  Open dot    Change
    Bracket over $1,000.00   $1,000.00   $500.00  -$500.00
    Bracket from $1,100.00   $1,050.00   $600.00  +$450.00
