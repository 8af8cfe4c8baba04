A range that runs off the chart gets a warning only for a further drop.

--- rules.txt
title Ranges that run off the chart
period month
chart $0.00 to $3,000.00
old schedule Now
  bracket from $0.00 copay $100.00
  cutoff from $3,000.00
new schedule Proposed
  bracket from $0.00 copay $0
  bracket over $2,900.00 copay $300.00
  cutoff over $3,100.00
household Parent
  people 2
  children 1
  price $1,200.00
--- cliffs rules.txt --report
Ranges that run off the chart
Earnings from $0.00 to $3,000.00 a month

Parent
2 people, with 1 child in care at a full price of $1,200.00 a month

  Old: Now
    Loss range  Starts at    Regained at  Earlier best          Worst loss   Worst at
    1           $3,000.00  off the chart     $2,899.99  at least $1,099.99  $3,000.00

    Jump                   Closed dot   Open dot      Change
    Cutoff from $3,000.00   $1,800.00  $2,900.00  -$1,100.00

  New: Proposed
    Loss range  Starts at    Regained at  Earlier best        Worst loss   Worst at
    1           $2,900.01  off the chart     $2,900.00  at least $299.99  $2,900.01
    Past this chart, a raise from $3,100.00 to $3,100.01 loses money.

    Jump                    Closed dot   Open dot    Change
    Bracket over $2,900.00   $2,900.00  $2,600.00  -$300.00
